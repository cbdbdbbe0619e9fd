// Asks the owner before Clear or a new plant drops her notes.
import widgets/dialog
import ../session

pub view WipeQuestion() {
  question = session.question else return
  notes = question.about.notes_lost_to(question.wipe)

  <dialog.AlertDialog aria-labelledby="wipe" on.close={session.decline()}>
    <h2 id="wipe">"Drop {notes.with_noun("note", "notes")}?"</h2>
    <p>
      match question.wipe {
        :clear => "Clear removes every cut, with its note. "
        :replant(_) => "A new plant starts with no cuts and no notes. "
      }
      "Undo brings them back, but not after a reload."
    </p>
    <footer>
      <button on.click={session.decline()}>"Keep my notes"</button>
      <button class="danger" on.click={session.agree()}>"Drop my notes"</button>
    </footer>
  </dialog.AlertDialog>
}
