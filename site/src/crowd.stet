// The panels for calling the crowd, posting the times and hearing how it went.
import icons { Icon }
import ./act
import ./display
import ./medals { Prize }
import ./pours { hour }
import ./session
import ./show { Posting, posting_minute }
import ./showtime
import ./words { clock, cup_name }

pub view CallCrowd() {
  <section class="step">
    <h2>"Post the schedule"</h2>
    <ul class="needs">
      <Need is_met={session.current.notebook.has_pours()}>"Pour a cup in at least one trial"</Need>
      <Need is_met={session.unmatched_trials.is_empty()}>"Match the model in every trial"</Need>
    </ul>
    <button
      class="primary"
      disabled={not session.current.can_call_crowd()}
      on.click={showtime.begin()}
    >
      <Icon name={icons.megaphone}/>"Call the crowd"
    </button>
  </section>
}

view Need(is_met: Bool, children: view()) {
  <li class.met={is_met}>
    <span role="img" aria-label={if is_met { "done" } else { "to do" }}>
      <Icon name={if is_met { icons.circle_check } else { icons.circle }}/>
    </span>
    children()
  </li>
}

pub view Show(on.next) {
  <section class="step show">
    if act.current is :waiting {
      <ScheduleForm/>
    } else if act.current is :playing {
      <h2>"All eyes on Old Tardy"</h2>
      <Outcomes marks={showtime.marks}/>
      <button on.click={showtime.skip_to_result()}>"Skip to the result"</button>
    } else if act.current is :won {
      <Triumph/>
      <button class="primary" on.click={session.enter_clockwork()}>
        <Icon name={icons.alarm_clock}/>"Make it punctual"
      </button>
      <button on.click={on.next()}>"Try another geyser"</button>
    } else if act.current is :lost {
      <h2 tabindex="-1" autofocus>"The crowd is not impressed"</h2>
      <Outcomes marks={showtime.marks}/>
      <p>
        "That costs a star, though never your last. The visitors' cups will go in your notebook "
        "as a new trial, so you can see what went wrong."
      </p>
      <button class="primary" on.click={showtime.end()}>"Back to the bench"</button>
    }
  </section>
}

view ScheduleForm() {
  <h2 tabindex="-1" autofocus>"The crowd is waiting"</h2>
  <p>"And some of them have been emptying their drinks down the vents:"</p>
  <ul class="pranks">
    for pour in display.cups key pour.minute { <li class={pour.cup.name}>{cup_name(pour)}</li> }
  </ul>
  <p>
    "Post " <b>"Old Tardy's next three eruptions after {clock(posting_minute)}"</b>
    ". Your cutaway's forecast is outlined on the timeline. Click there to plant a flag, "
    "or choose the times here."
  </p>
  <form on.submit={showtime.post()}>
    for nth, name in ["First", "Second", "Third"] key nth {
      <label>
        {name}
        <select
          value={showtime.picks[nth].map(minute => "{minute}") else ""}
          on.change={session.pick(nth, value.to_int())}
        >
          <option value="">"–"</option>
          for minute in posting_minute + 1..=hour {
            <option value="{minute}">{clock(minute)}</option>
          }
        </select>
      </label>
    }
    if showtime.times.size == 3 and showtime.schedule is none {
      <p role="alert" class="danger">"Choose three different times."</p>
    }
    <button class="primary" disabled={showtime.schedule is none}>"Post these times"</button>
  </form>
  <button class="ghost" on.click={showtime.end()}>"Send them away for now"</button>
}

pub view Outcomes(marks: [Posting]) {
  <ol class="outcomes" aria-live="polite">
    for row in marks key row.minute {
      <li class.met={row.outcome is :on_time}>
        <b>{clock(row.minute)}</b> " {words.outcome(row.outcome)}"
      </li>
    }
  </ol>
}

view Triumph() {
  live stars = session.current.stars()

  <h2 tabindex="-1" autofocus>"Right on time!"</h2>
  <div class="honors">
    <div class="stars" role="img" aria-label="{@stars} of 3 stars">{words.stars(@stars)}</div>
    if session.current.clockwork.medal is some(medal) {
      <Prize medal={medal}/>
      <b aria-hidden="true">"{medal.title} medal"</b>
    }
  </div>
  <Outcomes marks={showtime.marks}/>
  <h3>"Why the geyser was late"</h3>
  <p class="why">{words.why_late(session.current.model)}</p>
}
