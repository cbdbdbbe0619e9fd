// Hears the keys for Undo and Redo, which are about the whole lesson, even in a note.
import browser
import widgets/shortcuts { Command }
import ./session { Direction }

// This has to be the page's outermost element, which hears keys even when nothing has the focus.
pub view UndoKeys(are_on: Bool, children: view(), on.press: Direction, ...div) {
  var listener = shortcuts.Listener()

  fn hear_key(event: KeyEvent) {
    // The listener would leave these keys to a note.
    outside_note = KeyEvent { ..event, in_text_field: false }
    on.press(@listener.press(outside_note, commands(event.in_text_field)) else return)
  }

  // The browser has a history of its own for text, which knows nothing of the lesson's, and would
  // spoil a note. Its menus can still ask for it, and so can keys that the page doesn't hear.
  fn replace_text_history(handle: EventHandle) {
    event = browser.event_of(handle)?.as<InputEvent>() else return
    direction: Direction = match event.input_type {
      "historyUndo" => :undo
      "historyRedo" => :redo
      else => return
    }

    event.prevent_default()
    if document.query_selector("textarea:focus") is not none { on.press(direction) }
  }

  <div
    on.keydown={if are_on { hear_key(event) }}
    on.beforeinput={replace_text_history(event.handle)}
    ...
  >
    children()
  </div>
}

fn commands(is_in_note: Bool) -> List<Command<Direction>> {
  var all: List<Command<Direction>> = [
    Command { id: :undo, label: "Undo", keys: "mod+z" },
    Command { id: :redo, label: "Redo", keys: "mod+shift+z" },
  ]

  // A browser redoes text by this key too.
  if is_in_note {
    all.push(Command { id: :redo, label: "Redo", keys: "mod+y" })
  }

  all
}
