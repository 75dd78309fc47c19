// The pair of buttons that the cutaway's panel and Clockwork's both have.
import icons { Icon }

pub view UndoRedo(can_undo: Bool, can_redo: Bool, on.undo, on.redo) {
  <div class="pair">
    <button class="ghost icon small" aria-label="Undo" disabled={not can_undo} on.click={on.undo()}>
      <Icon name={icons.undo_2}/>
    </button>
    <button class="ghost icon small" aria-label="Redo" disabled={not can_redo} on.click={on.redo()}>
      <Icon name={icons.redo_2}/>
    </button>
  </div>
}
