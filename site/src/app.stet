// Where to Take Cuttings: plan how to divide a houseplant before anyone picks up the scissors.
import widgets/tabs
import widgets/toasts
import widgets/tooltips
import ./navigation { Screen, remember_screen }
import ./screens/marking { Marking }
import ./screens/practice_screen { Practice }
import ./screens/printout { Printout }
import ./screens/rehearsal { Rehearsal }
import ./screens/wipe_question { WipeQuestion }
import ./session
import ./sharing { LinkOpener }
import ./undo_keys { UndoKeys }

// The lesson only changes by being saved, so nothing on Practice can change it.
claim never uses Storage.set except [
  Marking,
  WipeQuestion,
  LinkOpener,
  undo_or_redo_by_key,
  remember_screen,
]

// This is private, so that no screen can use it to get around the claim.
fn undo_or_redo_by_key(direction: session.Direction) { session.undo_or_redo(direction) }

view Page() {
  <UndoKeys
    class="app"
    are_on={navigation.screen == :marking}
    on.press={undo_or_redo_by_key(value)}
  >
    <header class="masthead">
      <hgroup>
        <h1>"Where to Take Cuttings"</h1>
        <p>"Divide a stock plant before anyone picks up the scissors."</p>
      </hgroup>
      <tabs.Tabs
        id="screens"
        aria-label="Screens"
        items={Screen.all}
        selected={navigation.screen}
        on.select={navigation.go_to(value)}
      >
        view label(screen) { {screen.label} }
      </tabs.Tabs>
    </header>
    // A practice link shows no cuts as it loads, or behind its question.
    <main class.veiled={sharing.arriving == :practice}>
      <tabs.Panel id="screens">
        if navigation.screen == :marking { <Marking/> }
        // The key starts the rehearsal over when its cuts or their order change, so that none is
        // skipped.
        if navigation.screen == :rehearsal {
          <Rehearsal key={(session.stock, session.cuts, session.guide.order())}/>
        }
        if navigation.screen == :practice { <Practice/> }
        // The guide is always drawn, so that the browser's own Print gives it from any screen.
        <div class.paper-only={navigation.screen != :guide}><Printout/></div>
      </tabs.Panel>
    </main>
    <WipeQuestion/>
    <LinkOpener on.open={if value == :practice { navigation.go_to(:practice) }}/>
    <toasts.ToastList/>
    <tooltips.Tooltips/>
  </UndoKeys>
}
