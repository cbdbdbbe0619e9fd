# Where to Take Cuttings

A page for showing new staff how to divide a stock plant before anyone picks up the scissors. It grows a pothos, coleus, inch plant or jade plant. You mark cuts on it, and see which pieces could root, which are waste and what remains of the parent.

It runs in the browser, with no server. It's written in Stet, whose pages are experimental, and has only been tried in Chromium.

## Using it

- **Mark the cuts.** Point at a stem to see what would come off. Click to cut it, and again to mend it. Set your requirements, and write a note on any cut. *Suggest cuts* finds more cuttings on what's left of the parent, from the highest tips first, so it may not find the most. Each piece has a line around it, which is solid for a cutting and dashed for waste. The parent has none.
- **Rehearse.** Go through the cuts one at a time, and watch each piece go to its pot or to the compost. A cutting's lowest node is buried, and its roots grow from there. It starts over if a link or another tab changes the plant, its cuts or their order.
- **Practice.** Staff cut the plant themselves, toward a target, and can't mend a cut. They're told of each piece and each mistake only once the cut is made. After *Finish*, *Show me a way* steps through an attempt that would pass.
- **Cutting guide.** Print the numbered guide, which has the species' advice above its steps, or copy a link that holds the plant, the cuts and the notes. A practice link holds the same, and opens on Practice.

With a keyboard, Tab to the plant, move with the arrows and cut with Enter. On Practice, Enter picks, and after *Cut* the keyboard is back on the stump. On the first screen, Ctrl+Z does what the Undo button does, and Ctrl+Shift+Z what Redo does, even in a note. There Ctrl+Y redoes too, and the browser's own Undo is replaced by the page's. A run of typing in one note is one step. To zoom, pinch, double-click away from the stems or use the buttons. A zoomed picture follows the keyboard. A double click or tap on a stem does what a single one does.

A touch that scrolls the page changes nothing, wherever it starts, and nor does one that stops the page as it glides. A tap sets a slider as the finger lifts, and a sideways drag sets it as it goes. Each is one step to undo.

*Clear*, *Grow another* and a change of species or size ask first if they'd drop a note that isn't blank, and say how many. The question closes, and drops nothing, if a link or another tab changes the lesson.

The browser keeps one plant at a time, so copy its link if you want to come back to it after growing another. Undo goes back as far as the last reload, or the last change in another tab. If what's saved can't be read, the page opens with the example.

A link asks before it replaces your lesson, unless that's the example or the same as the link's. After a crash it asks a moment late, once the browser has got your lesson back.

### One stem at a time

- With this requirement ticked, each stem's cuts come one after another, from its highest to its lowest. A cut belongs to the stem that its name begins with.
- No cut is on a piece that has already come off, so a stem waits if one of its cuts would take off another stem that's still to be cut. Of the stems that needn't wait, the earliest letter is next.
- Every screen's numbers, the paper and *Show me a way* follow that order, and pots fill in it. The guide says "Finish each stem before you start the next." above its steps.
- It changes no piece, verdict, total, warning, suggestion or target. On Practice, staff still cut in any order, and changing stems is no mistake.
- It's saved, linked, undone and kept for a new plant like the other requirements. It's unticked on a first visit, and in older links and saved lessons.

### Practice

- The target is the number of cuttings in your guide, or the number that *Suggest cuts* gives on the uncut plant, whichever is smaller. If your guide has none, it's the second. If that's 0, nothing can be cut.
- A click, a tap or Enter picks a place, and *Cut* takes off all that's still attached above it. Cuts are numbered, and pots fill, in the order made. After *Cut*, that cut's outcome and mistakes are in view, even on a phone.
- A cut can make three mistakes: its piece is waste, it's just above the soil, or the parent has too few leaves after it. There's also advice, which is no mistake, if one more cut would have made two cuttings of the piece. Your note on the same cut of the same plant is shown once that cut is made.
- A finished attempt has passed just when it has at least the target's cuttings and no mistake.
- *Show me a way* takes its cuts from the top of the guide that *Suggest cuts* gives on the uncut plant, as many as the target. It makes them in the order of a guide that has just those.
- *Try another plant* gives another of the same species and size, with a target of its own and none of your notes.
- An attempt outlasts a visit to another screen, but not a reload. It starts over, on your plant, whenever your plant, cuts or requirements change, but not when a note does.
- A reload on Practice stays there, with a fresh attempt on your plant, and shows none of your cuts or notes on the way. It doesn't open a link again. A reload on any other screen, and a new tab with no link, open on the first screen.
- Practicing never changes your lesson, its guide, its links or what Undo would do.

## The rules

The proofs cover how the answers are worked out. Passing your lesson to that code, and showing or printing its answers, are only tested. Nothing proves that the page never stops with an error, or that growing a plant always ends.

These are proved for every plant, set of cuts and requirements, in site/src/rules/.

- Every node, with its leaves, is in exactly one piece or in the parent, and the counts add up to the whole plant's. A node goes with the nearest cut below it, or stays with the parent if there's none.
- A piece is a cutting just when it has enough nodes and enough leaves. Any other is waste, and is never given a pot. The reason given is true: too few nodes, or else too few leaves.
- No cut is on a piece that has already come off, and the same cuts get the same numbers, in whatever order they were marked. Both hold with *One stem at a time* or without it.
- Without it, the cuts are numbered from the tips inward: one with more nodes between it and the soil comes first. Of two at the same height, the one whose node grew first comes first.
- With it, the guide never comes back to a stem that it has left, and goes down each from its highest cut. An earlier letter is only passed over if one of its cuts would take off another stem that's still to be cut.
- Ticking it changes no piece, verdict, total or warning. Only the cuts' numbers, and which pot a cutting goes in, can change.
- The guide has a warning just when the parent keeps fewer leaves than you asked for.
- It has another just when the parent has no node, which is when every stem is cut at the soil. Your requirements make no difference to that.
- The number of pots is the fewest that hold the cuttings. Every cutting has a pot, and none is empty or overfull. They fill in cutting order, each before the next is begun.
- Suggestions keep your cuts, add one cutting for each new cut, and never leave the parent short of leaves. Those rules are checked on every call: each suggestion is tried against them before it's kept.
- Suggested cuts are all on the parent, and none is just above the soil. So each stem that you've left in the soil keeps its lowest node.
- A cut is suggested whenever the parent can spare a cutting without being cut at the soil. That's proved of the first suggestion. Finding more after it is only tested.

These are proved of Practice, in the same folder.

- A cut takes all that's still attached above it, and only what's left on the parent can be cut. Nothing can be once the attempt is finished, or if the target is 0. A cut changes nothing that was said of an earlier one.
- An attempt's pieces, verdicts and totals are those that the first screen gives for the same cuts, marked in any order. Its cuts are numbered, and its pots fill, in the order made.
- Each of the three mistakes is recorded just when it's made, and once. An attempt has passed just when it's finished, with at least the target's cuttings and no mistake. The order of a cut's mistakes, the advice and the two numbers after "Not yet" are only tested.
- The target follows its rule under *Practice* above, and can always be met: *Show me a way* takes that many cuttings, with no mistake. It makes them in the order that a guide with just those cuts gives, with *One stem at a time* or without it. It never counts as passed. Which cuts it makes is only tested.

These are proved too.

- Each cut that a picture marks has its number. Each number and letter gets a full-size space inside the picture, and no two of those spaces overlap (site/src/drawing/). That the text fits its space is only tested.
- Adding a cut, removing one or writing its note leaves the plant, the requirements and every other cut and note as they were. Another plant starts with no cuts, and keeps the requirements (site/src/lesson.stet).
- *Clear* and a new plant drop none of your notes unless you agree, and the count of notes that would go is right. Blank notes don't count, and with no others they go ahead (site/src/lesson.stet). Asking you, and passing on your answer, are only tested. This doesn't cover removing a cut, which drops its note without asking, or opening a link.

The compiler checks that only the first screen, its question about notes, a link and the shortcuts for Undo and Redo can change the saved lesson (site/src/app.stet). That those shortcuts do nothing on Practice is only tested.

Which of two cuts is higher rests on a small definition, `Plant.height`, which has its own test.

Three things are checked as the page runs: that the requirements and the seed in a saved lesson or a link are in range, that a trainee's cut is on a place that's left, and that a picture has at most 88 labels. A test shows that no plant can have more than 74.

These are only tested.

- The page shows and prints those figures, the notes, the warnings and the species' advice. Pointing at a stem says if its cut would take the parent's last node. The guide prints the same from dark mode as from light.
- A cut's name, such as "Stem B, between nodes 5 and 6", says where it is. The stems that *One stem at a time* finishes are the lettered ones in the picture.
- The drawing has the nodes and leaves that are counted, and its marks and pieces are in the right places.
- Each piece has a border of its own, which is marked as dashed just for waste. How plain they are in black and white was judged by eye.
- A potted cutting has its lowest node in the mix, with its roots, and every other node above it.
- Each stem that's still on the plant has its letter. On the first screen and the guide, labels stay near what they name, and in the rehearsal the next cut's number does.
- No label covers the middle of a node or of a cut.
- A click on a stem cuts that stem, even just above a fork. A double click or tap does the same, and doesn't zoom.
- A swipe from any control on the first screen or Practice changes no lesson, attempt, Undo or Redo. That's with Chromium's emulated touch, and not a real phone.
- Undo and Redo, by button or by key, in a note or out of one, step through just the lessons that you had.
- No one button or menu drops a note without asking, apart from removing its cut. Declining changes nothing, and the question closes when the lesson changes.
- The labels that the browser draws are whole, and clear of each other and the zoom buttons. That's measured on three plants, for a wide window, a phone and paper, in the fonts of the machine that runs the tests.
- A seed always grows the same branching plant. For 100 of the 10,000 seeds, in every species and size, a test pins each node's letter, place and leaves, and the node that it grows from. Another opens an old link, and reads its guide.
- Suggestions leave your own pieces with the nodes that they had.
- A rehearsal leaves no cut out.
- *Show me a way* makes the cuts that its rule under *Practice* gives, and fills the same pots as a guide with just those.
- *One stem at a time* changes no suggestion and no target. Each screen and the paper show its order, the guide has its sentence, and it's saved, linked and undone.
- After *Cut*, that cut's outcome and mistakes are inside the window, on a phone held either way and on a wide screen.
- Practice shows its target, outcomes and figures, tells nothing of a piece before its cut, and shows a note only after its cut, on your plant. It starts over when it should, and leaves your guide, links and Undo alone.
- A practice link opens on Practice, and shows no cut on the way, even behind its question. A reload on Practice stays there and shows none either, however the tab came to it.
- After the browser is killed, a link still asks, even on a slow disk. That rests on Stet's storage giving no file until it has put back what the crash took, which Stet doesn't promise, so site/test/open_a_link_after_a_crash.py checks it.
- Saving, a crash that empties the browser's local storage, Undo, links, two tabs at once, the keyboard, touch and the fit on a phone.

## Decisions

The brief leaves these open.

- A cut goes between two nodes, and never through one. A leaf goes with its node.
- A cutting needs at least one node, whatever the species, so leaf cuttings aren't covered.
- Pots are filled in cutting order, and one that's part full counts. Nothing is taken off for cuttings that fail to root.
- A parent that's short of leaves, or has no node left, gets a warning, but the cut is allowed, since a mistake can be worth showing.
- The leaves of a buried node are drawn standing up out of the mix. A cutting that's large, or hangs below its cut, is drawn with a longer first stem, so that no second node is buried.
- A label with no room in its usual place turns aside or moves further out, and is never dropped or shrunk. It may cover a leaf, a stem or the edge of a node. A letter that's nearer to another node than to its own has a line to its own.
- Practice lists the latest cut first, and sets out the target's pots from the start. After *Cut*, the page scrolls just far enough to show what's said of it. With a target of 0 it has no *Finish*, so nobody passes by doing nothing.
- A guide with no cuts has no steps, so it doesn't say to finish each stem.
- The demonstration marks each cut before making it, and shows your note on it afterward. *Back to my attempt* returns to the trainee's own result.
- A link with the same plant, cuts and requirements doesn't restart an attempt, even one on another plant.
- A practice link isn't a lock. The other screens still have your cuts.
- Each tab remembers that it's on Practice, so it opens there too if it leaves the site and comes back. A browser that lets the page store nothing can't remember that, or your lesson, and a reload there opens the example on the first screen.

## The code

    stet run --watch                  # serves the page
    stet prove --thorough
    stet test --thorough --scripts    # needs Chromium and Python 3
    stet release                      # writes the site to site/dist

| In site/src/ | |
|-|-|
| rules/ | The plant as a tree, its division, the order of the cuts, the guide, the suggestions, and a practice attempt and its target, with their claims |
| growing/ | The species, and how a seed grows into a shape |
| drawing/ | Where each part and label goes in the picture, and its SVG |
| screens/ | The four screens and their parts |
| lesson.stet, session.stet, sharing.stet | What's saved, how it's changed and undone, and links |
| practice.stet | The attempt that's under way, which isn't saved |

The scripts in site/test/ check what a page test can't, such as a crash.

A saved lesson holds a seed, and not a plant. So a change to how plants grow moves people's cuts to other stems, and the tests in growth.tests are there to catch one.

The page uses Stet's look, icons, tabs, dialog, toasts, tooltips, shortcuts, extra/zoomable, extra/gestures, extra/data_table and extra/undo. It leaves `dialog.confirm` for `dialog.AlertDialog`, since `confirm` declines by itself when a link is pasted into a tab that's already open. The question about notes is drawn in the same way, for as long as the lesson is the one that it asked about. The sliders are the browser's own, since widgets/range_slider has two thumbs.
