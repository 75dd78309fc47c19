// A puzzle about the plumbing under a park ranger's tabletop geyser.
import ./tabletop { Tabletop }
import ./timeline { Timeline }

view Page() {
  <main class="light">
    <header>
      <h1>"Why the Geyser Is Late"</h1>
    </header>
    <div class="bench">
      <Tabletop/>
      <Timeline/>
    </div>
  </main>
}
