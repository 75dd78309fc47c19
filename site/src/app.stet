// A puzzle about the plumbing under a park ranger's tabletop geyser.
import icons { Icon }
import widgets/dialog
import widgets/tabs
import widgets/toasts
import ./crowd { CallCrowd, Show }
import ./editor { Editor }
import ./experiments { Experiment, TrialTabs }
import ./picker { Picker }
import ./session
import ./tabletop { Tabletop }
import ./timeline { Timeline }

view Page() {
  var is_picking = false

  live model = session.current.model

  <main class="light">
    <header>
      <h1>"Why the Geyser Is Late"</h1>
      <p class="model"><b>"{@model.rank.title} No. {@model.serial}."</b> " {@model.rank.clue}"</p>
      <button class="small" on.click={@is_picking = true}>
        <Icon name={icons.mountain}/>"New geyser"
      </button>
    </header>
    <div class="bench">
      <Tabletop/>
      <div class="caption">
        if session.is_studying { <TrialTabs/> } else { <b>"The show"</b> }
        <p class="legend">
          <span class="real">"the model"</span><span class="drawn">"your cutaway"</span>
        </p>
      </div>
      if session.is_studying {
        <tabs.Panel id="trials"><Timeline/></tabs.Panel>
      } else {
        <Timeline/>
      }
    </div>
    <aside tabindex="-1">
      if session.is_studying {
        <Experiment/>
        <Editor/>
        <CallCrowd/>
      } else {
        <Show on.next={@is_picking = true}/>
      }
    </aside>
    if @is_picking { <Picker on.close={@is_picking = false}/> }
    <dialog.ConfirmDialog/>
    <toasts.ToastList/>
  </main>
}
