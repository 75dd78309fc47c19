// Clockwork's panel.
import icons { Icon }
import ./crowd { Outcomes }
import ./experiments { Cups }
import ./medals { Prize }
import ./par { Par }
import ./session
import ./tray
import ./undo_redo { UndoRedo }

pub view Punctual(par: Par) {
  live played = session.current.clockwork

  <section class="step clockwork" tabindex="-1">
    <div class="row">
      <h2 tabindex="-1" autofocus>"Clockwork"</h2>
      <button class="link end" on.click={session.leave_clockwork()}>"Back to the show"</button>
      <UndoRedo
        can_undo={tray.can_undo}
        can_redo={tray.can_redo}
        on.undo={tray.step_through_moves(:back)}
        on.redo={tray.step_through_moves(:forward)}
      />
    </div>
    <p>"Pour as few cups as you can to make Old Tardy's first eruptions keep this timetable."</p>
    <Outcomes marks={tray.marks}/>
    <Standing par={par.cups.size}/>
    <Tray par={par.cups.size} left={@played.cups_left(par)}/>
    if not tray.cups.is_empty() {
      <Cups label="Cups on the table" on.take_back={tray.take_back(value.minute, value.vent)}/>
    }
    <button class="ghost small" on.click={tray.offer_answer()}>
      <Icon name={icons.lightbulb}/>"Show me how"
    </button>
  </section>
}

view Standing(par: Int) {
  live medal = session.current.clockwork.medal
  live was_shown_how = session.current.clockwork.was_shown_how

  <div class="standing">
    <Prize medal={@medal}/>
    <p>
      <b>
        if @medal is some(medal) {
          "{medal.title} medal"
        } else if @was_shown_how {
          "No medal"
        } else {
          "No medal yet"
        }
      </b>
      if @was_shown_how {
        "You've been shown how, so no medal can be earned or bettered in this game."
      } else if @medal == :gold {
        "Like clockwork! Nobody could do it with fewer cups."
      } else {
        "Gold takes {par.with_noun("cup", "cups")}, silver {par + 1}, and bronze any more."
      }
    </p>
  </div>
}

view Tray(par: Int, left: Int) {
  <div class="tray">
    <b class="par">"Par {par}"</b>
    <span class="mugs" aria-hidden="true">
      for nth in 0..left + tray.cups.size {
        <span class.poured={nth >= left}><Icon name={icons.coffee}/></span>
      }
    </span>
    <b class="left" role="status">"{left.with_noun("cup", "cups")} left"</b>
  </div>
}
