# Where to Take Cuttings

This page helps the owner of a plant shop show new staff how to divide a stock plant, before anyone picks up the scissors. It grows a pothos, coleus, inch plant or jade plant. You mark cuts on it, see which pieces could root, which are waste and what remains of the parent, and print a numbered guide.

It runs in the browser, with no server. It's written in Stet, whose pages are experimental, and has only been tried in Chromium.

## Make your first guide

Run this in the project's folder, and open the address that it prints.

    stet run --watch

A first visit opens on *Mark the cuts*, with an example: Golden pothos no. 12, which has five cuts. The figures beside it show 4 cuttings, 2 pots and 1 piece of waste, and the parent keeps 20 of its 30 leaves. The pale dots are nodes, the joints that new growth comes from. Each stem has a letter, and its nodes are counted from its base.

1. Find stem J, on the right, and point between its first and second nodes. The caption says "Cut here: 2 nodes, 2 leaves. Could root. The parent would keep 18 leaves."
2. Click there. The new cut is number 3 in the list. A second click would mend it.
3. Type "Cut just below the node." as the note on cut 3.
4. Cut 6 is waste, since its piece has only one node. Press its × to remove it. There are now 5 cuttings and no waste, and the parent keeps 19 leaves.
5. Under *Your requirements*, slide *Cuttings to a pot* from 3 to 2. The pots go up to 3.
6. Open *Cutting guide*, and press *Print*.

The guide says "Expect 3 pots". It gives the species' advice, and then these steps, with your notes under them.

| Cut | Where | Piece | Pot |
|-|-|-|-|
| 1 | Stem B, between nodes 5 and 6 | 2 nodes, 2 leaves | 1 |
| 2 | Stem C, between nodes 4 and 5 | 2 nodes, 2 leaves | 1 |
| 3 | Stem J, between nodes 1 and 2 | 2 nodes, 2 leaves | 2 |
| 4 | Stem F, between nodes 1 and 2 | 2 nodes, 2 leaves | 2 |
| 5 | Stem G, between nodes 1 and 2 | 3 nodes, 3 leaves | 3 |

Your plant, cuts, notes and requirements are called a lesson. Staff can watch it one cut at a time on *Rehearse*, and try cutting the plant themselves on *Practice*.

## What is proved, and what is only tested

The proofs cover how the pieces, pots, order and grades are worked out, for every plant, set of cuts and requirements. Passing your lesson to that code, and showing or printing its answers, are only tested. Nothing proves that the page never stops with an error, or that growing a plant always ends.

In each section below, the rules from **Proved** up to **Only tested** are proved, and no others are.

Three things are checked as the page runs. The requirements and the seed in a saved lesson or a link must be in range, a trainee's cut must be on a place that's left, and a picture may have at most 88 labels. A test shows that no plant can have more than 74.

### Pieces, pots and warnings

A cut goes between two nodes, never through one, and a leaf goes with its node. A cutting needs at least one node, whatever the species, so leaf cuttings aren't covered. No allowance is made for cuttings that fail to root. A cut that earns a warning is still allowed, since a mistake can be worth showing.

**Proved.** Every node, with its leaves, is in exactly one piece or in the parent, and the counts add up to the whole plant's. A node goes with the nearest cut below it, or stays with the parent if there's none.

A piece is a cutting just when it has enough nodes and enough leaves. Any other is waste, and is never given a pot. The reason given is true: too few nodes, or else too few leaves.

The number of pots is the fewest that hold the cuttings, so one that's part full counts. Every cutting has a pot, and none is empty or overfull. They fill in cutting order, each before the next is begun.

The guide warns just when the parent keeps fewer leaves than you asked for. It has a second warning just when the parent has no node, which is when every stem is cut at the soil, whatever your requirements.

**Only tested.** The page shows and prints those figures and warnings, your notes and the species' advice. It prints the same from dark mode as from light. A cut's name says where it is, and pointing at a stem says if its cut would take the parent's last node.

### The order of the cuts

**Proved.** In either of the two orders, no cut is on a piece that has already come off, and the same cuts get the same numbers, in whatever order they were marked.

Usually the cuts are numbered from the tips inward, so one with more nodes between it and the soil comes first. Of two at the same height, the one whose node grew first comes first. Which cut is higher rests on a small definition, `Plant.height`, which has its own test.

If you tick *One stem at a time*, the guide goes down each stem from its highest cut, and never comes back to a stem that it has left. A stem waits if one of its cuts would take off another stem that's still to be cut. Of the stems that needn't wait, the earliest letter is next. Ticking it changes no piece, verdict, total or warning, but only the cuts' numbers and which pot a cutting goes in.

**Only tested.** A cut belongs to the lettered stem that its name begins with. Every screen and the paper follow the order, and ticking the box changes no suggestion and no target. The guide then says "Finish each stem before you start the next." above its steps, unless it has none. The box is saved, linked, undone and kept for a new plant like the other requirements. It's unticked on a first visit, and in older links and saved lessons.

### Suggest cuts

*Suggest cuts* finds more cuttings on what's left of the parent. It takes the highest tips first, so it may not find the most.

**Proved.** Suggestions keep your cuts, add one cutting for each new cut, and never leave the parent short of leaves. Those rules are checked on every call, since each suggestion is tried against them before it's kept. New cuts are all on the parent, and none is just above the soil, so each stem that you've left in the soil keeps its lowest node. A first cut is suggested whenever the parent can spare a cutting without being cut at the soil.

**Only tested.** It finds more after the first, and leaves your own pieces with the nodes that they had.

### Rehearse

The rehearsal sends each piece in turn to its pot or to the compost. It starts over if a link or another tab changes the plant, its cuts or their order.

**Only tested.** It leaves no cut out. A potted cutting has its lowest node in the mix, with its roots growing from there, and every other node above it. The buried node's leaves stand up out of the mix. A cutting that's large, or hangs below its cut, is drawn with a longer first stem, so that no second node is buried.

### Practice

Staff cut the plant toward a target number of cuttings, and can't mend a cut. A click, a tap or Enter picks a place, and *Cut* makes the cut. They may cut in any order, and changing stems is never a mistake. The target's pots are set out from the start, and the latest cut is listed first.

After *Finish*, *Show me a way* steps through a good attempt, and *Back to my attempt* returns to the trainee's own result. *Try another plant* gives another of the same species and size, with a target of its own and none of your notes. With a target of 0 there's no *Finish*, so nobody passes by doing nothing.

**Proved.** The target is the number of cuttings in your guide, or the number that *Suggest cuts* gives on the uncut plant, whichever is smaller. If your guide has none, it's the second.

A cut takes all that's still attached above it, and changes nothing that was said of an earlier one. Only what's left on the parent can be cut, and nothing can be once the attempt is finished, or if the target is 0. Cuts are numbered, and pots fill, in the order made. The pieces, verdicts and totals are those that *Mark the cuts* gives for the same cuts, marked in any order.

A cut can make three mistakes: its piece is waste, it's just above the soil, or the parent has too few leaves after it. Each is recorded just when it's made, and once. An attempt has passed just when it's finished, with at least the target's cuttings and no mistake.

The target can always be met, since *Show me a way* takes that many cuttings with no mistake. It makes them in the order of a guide that has just those cuts, and never counts as passed.

**Only tested.** Staff are told of a piece and its mistakes only once it's cut, and then see your note on the same cut of the same plant. The page scrolls just far enough to show the outcome and mistakes, on a wide screen or a phone held either way. There's also advice, which is no mistake, if one more cut would have made two cuttings of the piece. The order of a cut's mistakes and the two numbers after "Not yet" are only tested too.

*Show me a way* takes its cuts from the top of the guide that *Suggest cuts* gives on the uncut plant, and fills the same pots as a guide with just those. It marks each cut before making it, and shows your note afterward.

An attempt outlasts a visit to another screen. It starts over, on your plant, whenever your plant, cuts or requirements change, but not when a note does. So a link with the same plant, cuts and requirements doesn't restart it, even on another plant. Practicing never changes your lesson, its guide, its links or what Undo would do.

A reload on Practice stays there, with a fresh attempt on your plant, and shows none of your cuts or notes on the way, however the tab came to it. Each tab remembers this for itself, even if it leaves the site and comes back. A reload on any other screen, and a new tab with no link, open on *Mark the cuts*.

### Changing a lesson, and Undo

**Proved.** Adding a cut, removing one or writing its note leaves the plant, the requirements and every other cut and note as they were. Another plant starts with no cuts, and keeps the requirements.

*Clear*, *Grow another* and a change of species or size drop none of your notes unless you agree, and the count of notes that would go is right. Blank notes don't count, and with no others the change goes ahead. This doesn't cover opening a link, or removing a cut, which drops its note without asking.

The compiler checks that only *Mark the cuts*, its question about notes, a link and the keys for Undo and Redo can change the saved lesson.

**Only tested.** The page asks before it drops your notes, says how many would go, and passes on your answer. No one button or menu drops a note unasked, apart from removing its cut. Declining changes nothing, and the question closes, dropping nothing, if a link or another tab changes the lesson.

Undo and Redo step through just the lessons that you had, as far back as the last reload or the last change in another tab. A run of typing in one note is one step, and so is each tap or drag of a slider. Ctrl+Z is Undo and Ctrl+Shift+Z is Redo, on *Mark the cuts* and on no other screen. They work even in a note, where Ctrl+Y redoes too, and the browser's own Undo is replaced by the page's.

### Saving and links

The browser keeps one lesson at a time, so copy its link if you want to come back to it after growing another plant. If what's saved can't be read, the page opens with the example. A browser that lets the page store nothing forgets both your lesson and the screen at a reload, and opens the example on *Mark the cuts*.

On *Cutting guide*, *Copy link* gives a link that holds the whole lesson. *Copy practice link* gives one that holds the same, and opens on Practice. It isn't a lock, since the other screens still have your cuts.

**Only tested.** A lesson is saved and shared by two tabs at once, and outlasts a crash that empties the browser's local storage. A link asks before it replaces your lesson, unless that's the example or the same as the link's, and a reload doesn't open it again. A practice link shows no cut on the way, even behind its question.

After a crash, a link asks a moment late, once the browser has got your lesson back, even on a slow disk. That rests on Stet's storage giving no file until then, which Stet doesn't promise, so site/test/open_a_link_after_a_crash.py checks it.

A lesson holds a seed, and the same seed always grows the same branching plant. For 100 of the 10,000 seeds, in every species and size, a test pins each node's letter, place and leaves, and the node that it grows from. Another opens an old link, and reads its guide.

### Keyboard, mouse and touch

The keyboard, touch and the fit on a phone are only tested. The tests use Chromium's emulated touch, and not a real phone.

With a keyboard, Tab to the plant, move with the arrows and cut with Enter. After Practice's *Cut*, the keyboard is back on the stump. To zoom, pinch, double-click away from the stems or use the buttons. A zoomed picture follows the keyboard. A click on a stem cuts that stem, even just above a fork. A double click or tap does the same as a single one, and doesn't zoom.

A touch that scrolls the page changes no lesson, attempt, Undo or Redo, wherever it starts, and nor does one that stops the page as it glides. A tap sets a slider as the finger lifts, and a sideways drag sets it as it goes.

### The picture

A label with no room in its usual place turns aside or moves further out, and is never dropped or shrunk. It may cover a leaf, a stem or the edge of a node. A letter that's nearer to another node than to its own has a line to its own.

**Proved.** Each cut that a picture marks has its number. Each number and letter gets a full-size space inside the picture, and no two of those spaces overlap.

**Only tested.** The drawing has the nodes and leaves that are counted, and its marks and pieces are in the right places. Each piece has a line around it, which is solid for a cutting and dashed for waste, and the parent has none. How plain those are in black and white was judged by eye.

Each stem that's still on the plant has its letter, and no label covers the middle of a node or of a cut. On *Mark the cuts* and the guide, labels stay near what they name, and in the rehearsal the next cut's number does. Labels fit their spaces, and are whole and clear of each other and the zoom buttons. That's measured on three plants, for a wide window, a phone and paper, in the fonts of the machine that runs the tests.

## Working on the code

    stet prove --thorough
    stet test --thorough --scripts    # needs Chromium and Python 3
    stet release                      # writes the site to site/dist

| In site/src/ | What it holds |
|-|-|
| app.stet, navigation.stet, undo_keys.stet | The page's frame and the claim about who may save, the current screen, and Undo's keys |
| rules/ | The plant, its division, the guide, suggestions and attempts, with their claims. For the order of the cuts, start at order_rules.stet |
| growing/ | The species, and how a seed grows into a shape |
| drawing/ | Where each part and label goes, with the claims about labels, and the SVG |
| screens/ | The four screens and their parts |
| lesson.stet, sharing.stet | A lesson, with the claims about changing it, and links |
| session.stet, session/ | The open lesson, and how it's saved, undone and cleared |
| practice.stet | The attempt that's under way, which isn't saved |
| test_helpers/ | What the tests share. Every other .tests file holds tests |

site/src/first_guide.tests follows the example above. The scripts in site/test/ check what a page test can't, such as a crash. A change to how plants grow would move people's saved cuts to other stems, and growth.tests is there to catch one.

The page uses Stet's look, icons, tabs, dialog, toasts, tooltips, shortcuts, extra/zoomable, extra/gestures, extra/data_table and extra/undo. It leaves `dialog.confirm` for `dialog.AlertDialog`, since `confirm` declines by itself when a link is pasted into a tab that's already open. The question about notes is drawn in the same way, for as long as the lesson is the one that it asked about. The sliders are the browser's own, since widgets/range_slider has two thumbs.
