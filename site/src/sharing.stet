// A link holds a whole lesson after its "#", so it needs no server.
import browser
import codec
import json
import router
import widgets/dialog
import widgets/toasts
import ./example { example_lesson }
import ./lesson { Lesson }
import ./session

// A practice link opens on the Practice screen, and any other leaves the screen as it is.
pub table LinkKind | prefix: Str | opens: Str     | copied: Str {
  lesson           | "lesson="   | "the guide"    | "Copied a link to this plant, with its cuts and notes."
  practice         | "practice=" | "the practice" | "Copied a link that opens this plant on Practice."
}

// The kind of the link that's in the address, until it has been opened or declined.
pub live arriving = LinkKind.all.first_where(kind => router.fragment().starts_with(kind.prefix))

fn encode(shared: Lesson) -> Text { codec.base64_url(json.encode(shared)) }

fn decode(code: Str) -> Lesson? {
  bytes = try codec.from_base64_exact(code, codec.base64_url_safe)
  json.try_decode<Lesson>(try bytes.utf8())
}

pub action copy_link(kind: LinkKind) {
  skip if running

  (path, _) = router.url.cut('#')
  if await Clipboard.write("{window.origin}{path}#{kind.prefix}{encode(session.lesson)}") {
    toasts.show(kind.copied, kind: :success)
  } else {
    toasts.show("This browser wouldn't copy the link.", kind: :error)
  }
}

// This draws its own question. `dialog.confirm` would take a link that's pasted into an open tab
// for a press of Back, and decline it.
pub view LinkOpener(on.open: LinkKind) {
  var offered: Lesson? = none

  fn answer(is_accepted: Bool) {
    if is_accepted and @offered is some(shared) and @arriving is some(kind) {
      session.open(shared)
      on.open(kind)
    }

    @offered = none

    // Otherwise a reload would open the link again, over any changes made since.
    router.replace("#")
  }

  task read_link {
    restart on router.fragment()

    @offered = none
    kind = @arriving else return
    await session.catch_up()
    @offered = decode(router.fragment()[kind.prefix.size..])
    if @offered is none {
      toasts.show("That link is damaged, so nothing was opened.", kind: :error)
      answer(false)
    } else if @offered == session.lesson or session.lesson == example_lesson() {
      answer(true)
    }
  }

  if @offered is some(shared) and @arriving is some(kind) {
    <dialog.AlertDialog aria-labelledby="offer" on.close={answer(false)}>
      <h2 id="offer">"Open {kind.opens} for {shared.stock.title()}?"</h2>
      <p>"It replaces the plant, the cuts and the notes that you have here."</p>
      <footer>
        <button on.click={answer(false)}>"Keep mine"</button>
        <button class="primary" on.click={answer(true)}>"Open it"</button>
      </footer>
    </dialog.AlertDialog>
  }
}
