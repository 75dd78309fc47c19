// The notebook's tabs, in a row that scrolls sideways once they no longer fit.
import browser
import icons { Icon }
import widgets/tabs
import ./notebook { trial_name }
import ./session
import ./tick { Tick }

// Whether the row has tabs out of sight at each end.
var has_earlier = false
var has_later = false

// Whether the tabs would overflow even if they had the arrows' room too.
var needs_arrows = false

fn row() -> Element { document.element(".trials [role=tablist]") }

fn edges(part: Str) -> DOMRect {
  document.element(".trials {part}").get_bounding_client_rect()
}

fn note_overflow() {
  room = edges("[role=tablist]")
  first = edges("[role=tab]:first-child")
  last = edges("[role=tab]:last-child")
  @has_earlier = first.left < room.left
  @has_later = last.right > room.right
  @needs_arrows = last.right - first.left > edges(".strip").width
}

// This scrolls only the row, where `scroll_into_view` could move the page too.
fn show_chosen() {
  room = edges("[role=tablist]")
  chosen = edges("[aria-selected=true]")
  if chosen.left < room.left {
    row().scroll_by(left: (chosen.left - room.left).floor())
  } else if chosen.right > room.right {
    row().scroll_by(left: (chosen.right - room.right).ceil())
  }

  note_overflow()
}

// Half a row at a time, so that no tab is skipped.
fn scroll_row(direction: Int) { row().scroll_by(left: direction * row().client_width / 2) }

pub view TrialTabs() {
  live numbers = session.current.notebook.trials.map(trial => trial.number)

  task follow_choice {
    // The arrows take some of the row's room when they appear.
    restart on session.trial, @numbers, @needs_arrows

    await next_draw()
    loop {
      show_chosen()
      await Window.wait_for(["resize"])
    }
  }

  <div class="trials">
    <div class="strip">
      if @needs_arrows {
        <button
          class="plain"
          aria-label="Earlier trials"
          disabled={not @has_earlier}
          on.click={scroll_row(-1)}
        >
          <Icon name={icons.chevron_left}/>
        </button>
      }
      <tabs.Tabs
        id="trials"
        aria-label="Trials"
        items={@numbers}
        selected={session.trial.number}
        on.select={session.choose_trial(value)}
        on.scroll={note_overflow()}
      >
        view label(number) {
          {trial_name(number)}
          <Tick is_matched={not session.unmatched_trials.has(number)}/>
        }
      </tabs.Tabs>
      if @needs_arrows {
        <button
          class="plain"
          aria-label="Later trials"
          disabled={not @has_later}
          on.click={scroll_row(1)}
        >
          <Icon name={icons.chevron_right}/>
        </button>
      }
    </div>
    <button class="ghost small" on.click={session.begin_trial()}>
      <Icon name={icons.plus}/>"New trial"
    </button>
  </div>
}
