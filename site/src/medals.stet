import ./clockwork { Medal }

// A medal on its ribbon, which swings in when it's earned or bettered, or the space for one.
pub view Prize(medal: Medal?) {
  <svg
    key={medal?.name else "none"}
    class="prize {medal?.name else "unearned"}"
    viewBox="0 0 60 72"
    role="img"
    aria-label={medal.map(it => "{it.title} medal") else "No medal"}
  >
    <path class="ribbon" d="M10 1h15l13 27-13 6z"/>
    <path class="ribbon front" d="M50 1H35L22 28l13 6z"/>
    <circle class="rim" cx="30" cy="47" r="23"/>
    <circle class="face" cx="30" cy="47" r="17.5"/>
    <path class="hands" d="M30 35v12l8 5"/>
    for (x, y) in [(6, 28), (55, 34), (52, 66)] key x {
      <path
        class="glint"
        d="M{x} {y}m0-6l1.5 4.5 4.5 1.5-4.5 1.5-1.5 4.5-1.5-4.5-4.5-1.5 4.5-1.5z"
      />
    }
  </svg>
}
