// Where to Take Cuttings: plan how to divide a houseplant before anyone picks up the scissors.
import widgets/shortcuts { Command }
import widgets/tabs
import widgets/toasts
import widgets/tooltips
import ./screens/marking { Marking }
import ./screens/practice_screen { Practice }
import ./screens/printout { Printout }
import ./screens/rehearsal { Rehearsal }
import ./screens/wipe_question { WipeQuestion }
import ./session
import ./sharing { LinkOpener }

// The lesson only changes by being saved, so nothing on Practice can change it.
claim never uses Storage.set except [Marking, WipeQuestion, LinkOpener, obey]

table Screen | label: Str {
  marking    | "Mark the cuts"
  rehearsal  | "Rehearse"
  practice   | "Practice"
  guide      | "Cutting guide"
}

type Shortcut = undo | redo

fn obey(shortcut: Shortcut) {
  match shortcut {
    :undo => session.undo_change()
    :redo => session.redo_change()
  }
}

view Page() {
  var screen = Screen.marking
  var listener = shortcuts.Listener()
  live commands = [
    Command { id: Shortcut.undo, label: "Undo", keys: "mod+z" },
    Command { id: Shortcut.redo, label: "Redo", keys: "mod+shift+z" },
  ]

  fn press(event: KeyEvent) {
    if @screen != :marking { return }
    obey(@listener.press(event, @commands) else return)
  }

  <div class="app" on.keydown={press(event)}>
    <header class="masthead">
      <hgroup>
        <h1>"Where to Take Cuttings"</h1>
        <p>"Divide a stock plant before anyone picks up the scissors."</p>
      </hgroup>
      <tabs.Tabs
        id="screens"
        aria-label="Screens"
        items={Screen.all}
        selected={@screen}
        on.select={@screen = value}
      >
        view label(screen) { {screen.label} }
      </tabs.Tabs>
    </header>
    // A practice link shows no cuts as it loads, or behind its question.
    <main class.veiled={sharing.arriving == :practice}>
      <tabs.Panel id="screens">
        if @screen == :marking { <Marking/> }
        // The key starts the rehearsal over when its cuts or their order change, so that none is
        // skipped.
        if @screen == :rehearsal {
          <Rehearsal
            key={(session.stock, session.cuts, session.guide.steps.map(step => step.cut))}
          />
        }
        if @screen == :practice { <Practice/> }
        // The guide is always drawn, so that the browser's own Print gives it from any screen.
        <div class.paper-only={@screen != :guide}><Printout/></div>
      </tabs.Panel>
    </main>
    <WipeQuestion/>
    <LinkOpener on.open={if value == :practice { @screen = :practice }}/>
    <toasts.ToastList/>
    <tooltips.Tooltips/>
  </div>
}
