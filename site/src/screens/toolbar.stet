// The controls above the drawing.
import icons { Icon }
import ../session

pub view Toolbar() {
  <div class="toolbar">
    <div class="history">
      <button
        class="icon ghost"
        aria-label="Undo"
        data-tip="Undo"
        disabled={not session.can_undo}
        on.click={session.undo_change()}
      >
        <Icon name={icons.undo_2}/>
      </button>
      <button
        class="icon ghost"
        aria-label="Redo"
        data-tip="Redo"
        disabled={not session.can_redo}
        on.click={session.redo_change()}
      >
        <Icon name={icons.redo_2}/>
      </button>
    </div>
  </div>
}
