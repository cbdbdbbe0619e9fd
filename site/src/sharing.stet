// A link holds a whole lesson after its "#", so it needs no server.
import browser
import codec
import json
import router
import widgets/dialog
import widgets/toasts
import ./example { example_lesson }
import ./lesson { Lesson }
import ./session

const prefix = "lesson="

fn encode(shared: Lesson) -> Text { codec.base64_url(json.encode(shared)) }

fn decode(code: Str) -> Lesson? {
  bytes = try codec.from_base64_exact(code, codec.base64_url_safe)
  json.try_decode<Lesson>(try bytes.utf8())
}

pub action copy_link() {
  skip if running

  (path, _) = router.url.cut('#')
  if await Clipboard.write("{window.origin}{path}#{prefix}{encode(session.lesson)}") {
    toasts.show("Copied a link to this plant, with its cuts and notes.", kind: :success)
  } else {
    toasts.show("This browser wouldn't copy the link.", kind: :error)
  }
}

// This draws its own question. `dialog.confirm` would take a link that's pasted into an open tab
// for a press of Back, and decline it.
pub view LinkOpener() {
  var offered: Lesson? = none

  fn answer(is_accepted: Bool) {
    if is_accepted and @offered is some(shared) { session.open(shared) }
    @offered = none

    // Otherwise a reload would open the link again, over any changes made since.
    router.replace("#")
  }

  task read_link {
    restart on router.fragment()

    @offered = none
    fragment = router.fragment()
    @offered = decode(fragment.strip_prefix(prefix) else return)
    if @offered is none {
      toasts.show("That link is damaged, so nothing was opened.", kind: :error)
      answer(false)
    } else if @offered == session.lesson or session.lesson == example_lesson() {
      answer(true)
    }
  }

  if @offered is some(shared) {
    <dialog.AlertDialog aria-labelledby="offer" on.close={answer(false)}>
      <h2 id="offer">"Open the guide for {shared.stock.title()}?"</h2>
      <p>"It replaces the plant, the cuts and the notes that you have here."</p>
      <footer>
        <button on.click={answer(false)}>"Keep mine"</button>
        <button class="primary" on.click={answer(true)}>"Open it"</button>
      </footer>
    </dialog.AlertDialog>
  }
}
