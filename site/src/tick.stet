import icons { Icon }

// Says whether the cutaway matches the model, in a lane or in a trial.
pub view Tick(is_matched: Bool) {
  <span
    role="img"
    aria-label={if is_matched { "matches" } else { "differs" }}
    class.matched={is_matched}
  >
    <Icon name={if is_matched { icons.check } else { icons.equal_not }}/>
  </span>
}
