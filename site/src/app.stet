// A puzzle about the plumbing under a park ranger's tabletop geyser.
import widgets/tabs
import widgets/toasts
import ./editor { Editor }
import ./experiments { Experiment, TrialTabs }
import ./tabletop { Tabletop }
import ./timeline { Timeline }

view Page() {
  <main class="light">
    <header>
      <h1>"Why the Geyser Is Late"</h1>
    </header>
    <div class="bench">
      <Tabletop/>
      <TrialTabs/>
      <tabs.Panel id="trials"><Timeline/></tabs.Panel>
    </div>
    <aside>
      <Experiment/>
      <Editor/>
    </aside>
    <toasts.ToastList/>
  </main>
}
