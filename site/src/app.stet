// A puzzle about the plumbing under a park ranger's tabletop geyser.
import widgets/tabs
import widgets/toasts
import ./crowd { CallCrowd, Show }
import ./editor { Editor }
import ./experiments { Experiment, TrialTabs }
import ./session
import ./tabletop { Tabletop }
import ./timeline { Timeline }

view Page() {
  <main class="light">
    <header>
      <h1>"Why the Geyser Is Late"</h1>
    </header>
    <div class="bench">
      <Tabletop/>
      <div class="caption">
        if session.is_studying { <TrialTabs/> } else { <b>"The show"</b> }
        <p class="legend">
          <span class="real">"the model"</span><span class="drawn">"your cutaway"</span>
        </p>
      </div>
      if session.is_studying {
        <tabs.Panel id="trials"><Timeline/></tabs.Panel>
      } else {
        <Timeline/>
      }
    </div>
    <aside tabindex="-1">
      if session.is_studying {
        <Experiment/>
        <Editor/>
        <CallCrowd/>
      } else {
        <Show/>
      }
    </aside>
    <toasts.ToastList/>
  </main>
}
