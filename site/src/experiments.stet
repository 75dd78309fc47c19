// The controls for pouring water, and the list of the cups that are on the table.
import browser
import icons { Icon }
import ./act
import ./display
import ./layout
import ./notebook
import ./playback
import ./plumbing { Site }
import ./pours { Cup, Pour }
import ./session
import ./tray
import ./words { cup_name }

pub view VentPlates() {
  <div class="plates">
    for vent in plumbing.vents { <VentPlate vent={vent}/> }
  </div>
}

view VentPlate(vent: Site) {
  live x = layout.center_x(vent)
  live y = layout.ground_at(@x) + layout.crust / 2.0

  // Nothing happens before 10:01, so that's when a cup that's poured at the start goes in.
  fn pour(cup: Cup) {
    poured = Pour { minute: max(playback.minute, 1), vent, cup }
    if act.current is :clockwork { tray.pour(poured) } else { session.pour(poured) }
  }

  <div
    class="plate"
    style.left="{100.0 * @x / layout.width}%"
    style.top="{100.0 * @y / layout.height}%"
  >
    <span>{vent.label}</span>
    for cup in Cup.all {
      <button
        class="plain {cup.name}"
        aria-label="Pour {cup.name} water into {vent.label}"
        disabled={not act.current.can_pour}
        on.click={pour(cup)}
      >
        {cup.name}
      </button>
    }
  </div>
}

pub view Experiment() {
  <section class="step" tabindex="-1">
    <div class="row">
      <h2>"Experiment"</h2>
      if session.trial.number != notebook.untouched {
        <button class="link end" on.click={session.discard_trial()}>"Discard trial"</button>
      }
    </div>
    if display.cups.is_empty() {
      <p>
        "Pick a minute on the timeline, then pour " <b>"hot"</b> " or " <b>"cold"</b>
        " into a vent. Any other geyser that shifts is fed by that one."
      </p>
    } else {
      <Cups label="Cups in this trial" on.take_back={session.take_back(value.minute, value.vent)}/>
      <p class="muted">"Pink lines show how far each eruption moved."</p>
    }
  </section>
}

// This scrolls only the list, where `scroll_into_view` could move the page too.
fn show_cup(nth: Int) {
  list = document.element(".cups")
  room = list.get_bounding_client_rect()
  cup = document.element(".cups li:nth-child({nth + 1})").get_bounding_client_rect()
  list.scroll_by(top: min(cup.top - room.top, max(cup.bottom - room.bottom, 0.0)))
}

pub view Cups(label: Str, on.take_back: Pour) {
  var listed = List<Pour>()

  task follow_pouring {
    restart on display.cups

    await next_draw()
    if display.cups.find_where(pour => not @listed.has(pour)) is some(nth) { show_cup(nth) }
    @listed = display.cups
  }

  <ul class="cups" aria-label={label}>
    for pour in display.cups key cup_name(pour) {
      <li class={pour.cup.name}>
        {cup_name(pour)}
        <button class="plain" aria-label="Take back {cup_name(pour)}" on.click={on.take_back(pour)}>
          <Icon name={icons.x}/>
        </button>
      </li>
    }
  </ul>
}
