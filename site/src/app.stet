// A puzzle about the plumbing under a park ranger's tabletop geyser.
import icons { Icon }
import widgets/dialog
import widgets/shortcuts
import widgets/tabs
import widgets/toasts
import ./act
import ./crowd { CallCrowd, Show }
import ./editor { Editor }
import ./experiments { Experiment }
import ./guide { Guide }
import ./keys
import ./logbook { Ledger, Logbook }
import ./picker { Picker }
import ./punctual { Punctual }
import ./session
import ./tabletop { Tabletop }
import ./timeline { Timeline }
import ./tray
import ./trials { TrialTabs }

type Popup = guide | logbook | picker

view Page() {
  var popup: Popup? = none
  var listener = shortcuts.Listener()

  live model = session.current.model

  <main
    class="light"
    on.keydown={if @listener.press(event, keys.commands) is some(chosen) { keys.perform(chosen) }}
  >
    <header>
      <h1>"Why the Geyser Is Late"</h1>
      <p class="model"><b>"{@model.rank.title} No. {@model.serial}."</b> " {@model.rank.clue}"</p>
      <button class="small" on.click={@popup = :guide}>
        <Icon name={icons.book_open}/>"How to play"
      </button>
      <button class="small" on.click={@popup = :logbook}>
        <Icon name={icons.notebook_text}/>"Logbook"
      </button>
      <button class="small" on.click={@popup = :picker}>
        <Icon name={icons.mountain}/>"New geyser"
      </button>
    </header>
    <Bench/>
    <aside tabindex="-1">
      match act.current {
        :bench => {
          <Experiment/>
          <Editor/>
          <CallCrowd/>
        }
        :waiting | :playing | :lost | :won => <Show on.next={@popup = :picker}/>
        :clockwork => <Punctual par={tray.par}/>
      }
      <Ledger/>
    </aside>
    if @popup is some(popup) {
      match popup {
        :guide => <Leaflet title="How to play" on.close={@popup = none}><Guide/></Leaflet>
        :picker => <Picker on.close={@popup = none}/>
        :logbook => <Leaflet title="Logbook" on.close={@popup = none}><Logbook/></Leaflet>
      }
    }
    <dialog.ConfirmDialog/>
    <toasts.ToastList/>
  </main>
}

view Bench() {
  <div class="bench">
    <Tabletop/>
    <div class="caption">
      match act.current {
        :bench => <TrialTabs/>
        :waiting | :playing | :lost | :won => <b>"The show"</b>
        :clockwork => <b>"Clockwork"</b>
      }
      <p class="legend">
        <span class="real">"the model"</span>
        if act.current.has_cutaway { <span class="drawn">"your cutaway"</span> }
      </p>
    </div>
    if act.current is :bench {
      <tabs.Panel id="trials"><Timeline/></tabs.Panel>
    } else {
      <Timeline/>
    }
  </div>
}

view Leaflet(title: Str, children: view(), on.close) {
  <dialog.Dialog class="leaflet" aria-label={title} on.close={on.close()}>
    <div class="row">
      <h2>{title}</h2>
      <button class="ghost icon end" aria-label="Close" on.click={on.close()}>
        <Icon name={icons.x}/>
      </button>
    </div>
    children()
  </dialog.Dialog>
}
