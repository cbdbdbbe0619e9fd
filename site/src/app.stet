// Where to Take Cuttings: plan how to divide a houseplant before anyone picks up the scissors.
import widgets/shortcuts { Command }
import widgets/toasts
import widgets/tooltips
import ./screens/marking { Marking }
import ./session

type Shortcut = undo | redo

view Page() {
  var listener = shortcuts.Listener()
  live commands = [
    Command { id: Shortcut.undo, label: "Undo", keys: "mod+z" },
    Command { id: Shortcut.redo, label: "Redo", keys: "mod+shift+z" },
  ]

  fn press(event: KeyEvent) {
    shortcut = @listener.press(event, @commands) else return
    match shortcut {
      :undo => session.undo_change()
      :redo => session.redo_change()
    }
  }

  <div class="app" on.keydown={press(event)}>
    <header class="masthead">
      <hgroup>
        <h1>"Where to Take Cuttings"</h1>
        <p>"Divide a stock plant before anyone picks up the scissors."</p>
      </hgroup>
    </header>
    <main><Marking/></main>
    <toasts.ToastList/>
    <tooltips.Tooltips/>
  </div>
}
