// Where to Take Cuttings: plan how to divide a houseplant before anyone picks up the scissors.
import browser
import widgets/shortcuts { Command }
import widgets/tabs
import widgets/toasts
import widgets/tooltips
import ./screens/marking { Marking }
import ./screens/practice_screen { Practice }
import ./screens/printout { Printout }
import ./screens/rehearsal { Rehearsal }
import ./screens/wipe_question { WipeQuestion }
import ./session
import ./sharing { LinkOpener }

// The lesson only changes by being saved, so nothing on Practice can change it.
claim never uses Storage.set except [Marking, WipeQuestion, LinkOpener, obey, remember_screen]

table Screen | label: Str {
  marking    | "Mark the cuts"
  rehearsal  | "Rehearse"
  practice   | "Practice"
  guide      | "Cutting guide"
}

// Every screen but Practice shows the owner's answers, so a reload mustn't take staff off it.
fn opening_screen() -> Screen {
  if Storage.get(:tab, "screen") == Screen.practice.name { :practice } else { :marking }
}

fn remember_screen(screen: Screen) {
  // The lesson is in another area, so this can't change it.
  claim before Storage.set(area, _, _) { area == :tab }

  _ = Storage.set(:tab, "screen", screen.name)
}

fn obey(shortcut: session.Direction) { session.undo_or_redo(shortcut) }

// The browser has a history of its own for text, which knows nothing of the lesson's, and would
// spoil a note. Its menus can still ask for it, and so can keys that the page doesn't hear.
fn replace_text_history(handle: EventHandle) {
  event = browser.event_of(handle)?.as<InputEvent>() else return
  shortcut: session.Direction = match event.input_type {
    "historyUndo" => :undo
    "historyRedo" => :redo
    else => return
  }

  event.prevent_default()
  if document.query_selector("textarea:focus") is not none { obey(shortcut) }
}

view Page() {
  var screen = opening_screen()
  var listener = shortcuts.Listener()

  task keep_screen {
    restart on @screen

    remember_screen(@screen)
  }

  fn press(event: KeyEvent) {
    if @screen != :marking { return }

    var commands: List<Command<session.Direction>> = [
      Command { id: :undo, label: "Undo", keys: "mod+z" },
      Command { id: :redo, label: "Redo", keys: "mod+shift+z" },
    ]

    // A browser redoes text by this key too.
    if event.in_text_field {
      commands.push(Command { id: :redo, label: "Redo", keys: "mod+y" })
    }

    // The listener would leave these keys to a note.
    obey(@listener.press(KeyEvent { ..event, in_text_field: false }, commands) else return)
  }

  <div class="app" on.keydown={press(event)} on.beforeinput={replace_text_history(event.handle)}>
    <header class="masthead">
      <hgroup>
        <h1>"Where to Take Cuttings"</h1>
        <p>"Divide a stock plant before anyone picks up the scissors."</p>
      </hgroup>
      <tabs.Tabs
        id="screens"
        aria-label="Screens"
        items={Screen.all}
        selected={@screen}
        on.select={@screen = value}
      >
        view label(screen) { {screen.label} }
      </tabs.Tabs>
    </header>
    // A practice link shows no cuts as it loads, or behind its question.
    <main class.veiled={sharing.arriving == :practice}>
      <tabs.Panel id="screens">
        if @screen == :marking { <Marking/> }
        // The key starts the rehearsal over when its cuts or their order change, so that none is
        // skipped.
        if @screen == :rehearsal {
          <Rehearsal
            key={(session.stock, session.cuts, session.guide.steps.map(step => step.cut))}
          />
        }
        if @screen == :practice { <Practice/> }
        // The guide is always drawn, so that the browser's own Print gives it from any screen.
        <div class.paper-only={@screen != :guide}><Printout/></div>
      </tabs.Panel>
    </main>
    <WipeQuestion/>
    <LinkOpener on.open={if value == :practice { @screen = :practice }}/>
    <toasts.ToastList/>
    <tooltips.Tooltips/>
  </div>
}
