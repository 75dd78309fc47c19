// The rules of the game, as the ranger would tell them.
import widgets/shortcuts
import ./keys

pub view Guide() {
  <p>
    "Old Tardy keeps missing its posted times, and the reason is hidden behind the chalkboard. "
    "Draw a cutaway that behaves just like the model, then use it to tell a crowd when to look."
  </p>
  <div class="guide">
    <section>
      <h3>"What every chamber does"</h3>
      <ol>
        <li>
          <b>"It fills"</b>
          " from its own spring, if it has one, and from channels further uphill. Every hour starts dry."
        </li>
        <li>
          <b>"It warms,"</b>
          " but only once it's full. Getting from 10° to 100° takes 9, 6 or 3 minutes, by its flame."
        </li>
        <li><b>"It spills"</b> " whatever doesn't fit, to one lower chamber or the drain."</li>
        <li>
          <b>"It erupts"</b>
          " at 100°, and loses all its water. Until it's full again, it passes nothing on."
        </li>
      </ol>
      <p>
        "A "
        <b>"pocket"</b>
        " has no vent, so it rumbles instead, and shoots its water down its channel."
      </p>
      <p>
        "A "
        <b>"cup"</b>
        " is 3 units. A hot one adds 30°, and a cold one takes 30° away, down to 10°."
      </p>
    </section>
    <section>
      <h3>"The ranger's tips"</h3>
      <ul>
        <li>"Work from the top of the hill down. Nothing below a chamber can affect it."</li>
        <li>"The number beside an eruption is how much its chamber holds."</li>
        <li>
          "To measure a flame, pour a cold cup a minute before an eruption. " "If that comes 3, 2 or 1 minutes late, the chamber boils in 9, 6 or 3."
        </li>
        <li>"To trace a channel, pour into a full chamber, and see what shifts."</li>
        <li>"You're done when every yellow outline hugs a solid bar, and no bar is left bare."</li>
      </ul>
    </section>
  </div>
  <section class="last-act">
    <h3>"Clockwork"</h3>
    <p>
      "Once you've won, choose "
      <b>"Make it punctual"</b>
      ", and pour into the real plumbing until Old Tardy keeps the "
      <b>"timetable"</b> ": its first untouched eruption, and then one after each shortest wait. "
      "Its first eruptions have to come at just those times, with no extra one among them."
    </p>
    <p>
      <b>"Par"</b> " is the fewest cups that can do it, and the tray holds three more. "
      "Keep the timetable at par for gold, at one over for silver, or with any more for bronze. "
      "Every cup on the table counts, and your best medal stays. "
      <b>"Show me how"</b>
      " pours an answer for you, but after that no medal can be earned or bettered."
    </p>
    <p>
      <b>"Undo"</b> " and " <b>"Redo"</b>
      " go back and forth through your moves, with the same keys as for the cutaway. "
      "They change only the cups, and never take back a medal or having been shown how."
    </p>
  </section>
  <details>
    <summary>"Keyboard shortcuts"</summary>
    <shortcuts.Sheet commands={keys.commands}/>
  </details>
}
