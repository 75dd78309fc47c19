// The dialog for choosing another model.
import widgets/dialog
import ./act
import ./dealer { Rank, Serial }
import ./playback
import ./session

// A win is followed by a harder model, while there is one.
fn suggested_rank() -> Rank {
  rank = session.current.model.rank
  if act.current.is_win_shown { Rank.all.get(Int(rank) + 1) else rank } else { rank }
}

// Until a win has been shown, a word about Clockwork would give it away.
fn warning() -> Text? {
  if not act.current.is_win_shown { return "This wipes your trials and your cutaway." }
  played = session.current.clockwork
  medal = played.medal else {
    return if played.cups.is_empty() { none } else { "This wipes your cups in Clockwork." }
  }

  "This wipes your {medal.name} medal{if played.cups.is_empty() { "" } else { " and your cups" }} in Clockwork."
}

pub view Picker(on.close) {
  var rank = suggested_rank()
  var serial: Serial? = Serial.of(1 + Random.below(999))

  fn start() {
    session.start(@rank, @serial else return)
    playback.start_over()
    on.close()
  }

  <dialog.Dialog aria-label="New geyser" on.close={on.close()}>
    <form on.submit={start()}>
      // With the focus in a field, one Enter too many would wipe the game.
      <h2 tabindex="-1" autofocus>"New geyser"</h2>
      if warning() is some(said) { <p>{said}</p> }
      <div class="ranks" role="radiogroup" aria-label="Rank">
        for choice in Rank.all {
          <label>
            <input
              type="radio"
              name="rank"
              aria-label={choice.title}
              checked={choice == @rank}
              on.change={@rank = choice}
            />
            <span><b>{choice.title}</b><small>{choice.clue}</small></span>
          </label>
        }
      </div>
      <label>
        "Model number"
        <input inputmode="numeric" aria-label="Model number" value={edit @serial}/>
        <small>
          "From 1 to 999. A friend who picks the same rank and number gets the same geyser."
        </small>
      </label>
      <footer>
        <button type="button" on.click={on.close()}>"Cancel"</button>
        <button class="primary" disabled={@serial is none}>"Set it on the table"</button>
      </footer>
    </form>
  </dialog.Dialog>
}
