// The keyboard's shortcuts. Space and the arrows are left to whichever control has the focus.
import widgets/shortcuts { Command }
import ./act
import ./drafting
import ./moves { Way }
import ./playback
import ./tray

pub type Action = play | rewind | earlier | later | undo | redo

pub live commands: List<Command<Action>> = [
  Command { id: Action.play, label: "Play or pause", keys: "p" },
  Command { id: Action.rewind, label: "Rewind", keys: "r" },
  Command { id: Action.earlier, label: "A minute earlier", keys: "," },
  Command { id: Action.later, label: "A minute later", keys: "." },
  Command {
    id: Action.undo,
    label: "Undo a change to the cutaway, or a move in Clockwork",
    keys: "mod+z",
  },
  Command { id: Action.redo, label: "Redo it", keys: "mod+shift+z" },
]

pub fn perform(chosen: Action) {
  match chosen {
    :play => playback.toggle()
    :rewind => playback.seek(0)
    :earlier => playback.seek(playback.minute - 1)
    :later => playback.seek(playback.minute + 1)
    :undo => step(:back)
    :redo => step(:forward)
  }
}

// The bench and Clockwork each have their own Undo and Redo, and a show has none.
fn step(way: Way) {
  match act.current {
    :bench => if way is :back { drafting.step_back() } else { drafting.step_forward() }
    :waiting | :playing | :lost | :won => return
    :clockwork => tray.step_through_moves(way)
  }
}
