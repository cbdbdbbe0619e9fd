# Where to Take Cuttings

A page for showing new staff how to divide a stock plant before anyone picks up the scissors. It grows a pothos, coleus, inch plant or jade plant. You mark cuts on it, and see which pieces could root, which are waste and what remains of the parent.

It runs in the browser, with no server. It's written in Stet, whose pages are experimental, and has only been tried in Chromium.

## Using it

- **Mark the cuts.** Point at a stem to see what would come off. Click to cut it, and again to mend it. Set your requirements, and write a note on any cut. *Suggest cuts* finds more cuttings on what's left of the parent.
- **Rehearse.** Go through the cuts one at a time, and watch each piece go to its pot or to the compost.
- **Cutting guide.** Print the numbered guide, or copy a link that holds the plant, the cuts and the notes.

With a keyboard, Tab to the plant, move with the arrows and cut with Enter. Ctrl+Z undoes, and Ctrl+Shift+Z redoes. To zoom, pinch, double-click or use the buttons.

The browser keeps one plant at a time, so copy its link if you want to come back to it after growing another. Undo goes back as far as the last reload.

## The rules

These are proved for every plant, set of cuts and requirements, in site/src/rules/.

- Every node, with its leaves, is in exactly one piece or in the parent, and the counts add up to the whole plant's. A node goes with the nearest cut below it, or stays with the parent if there's none.
- A piece is a cutting just when it has enough nodes and enough leaves. Any other is waste, and is never given a pot. The reason given is true: too few nodes, or else too few leaves.
- The cuts are numbered from the tips inward: one with more nodes between it and the soil comes first. No cut is on a piece that has already come off.
- Of two cuts at the same height, the one whose node grew first comes first. So the same cuts get the same numbers, in whatever order they were marked.
- The guide is flagged for a warning just when the parent keeps fewer leaves than you asked for.
- The number of pots is the fewest that hold the cuttings. Every cutting has a pot, and none is empty or overfull. They fill in cutting order, each before the next is begun.
- Suggestions keep your cuts, add one cutting for each new cut, and never leave the parent short of leaves. That holds because each one is tried against those rules before it's kept. They aren't always the most that the plant could give.

The rule about order rests on two small definitions, `Plant.height` and `Plant.carries`, which have their own tests. The proofs are about what those functions return. They don't show that the page never panics.

These are only tested.

- The page shows and prints those figures, the notes and the warning.
- The drawing has the nodes and leaves that are counted, and its marks and pieces are in the right places.
- A seed always grows the same branching plant.
- Suggestions are found when there's room for them, and leave your own pieces as they are.
- Saving, Undo, links, two tabs at once, the keyboard, touch and the fit on a phone.

## Decisions

The brief leaves these open.

- A cut goes between two nodes, and never through one. A leaf goes with its node.
- A cutting needs at least one node, whatever the species, so leaf cuttings aren't covered.
- Pots are filled in cutting order, and one that's part full counts. Nothing is taken off for cuttings that fail to root.
- A parent that's short of leaves gets a warning, but the cut is allowed, since a mistake can be worth showing.

## The code

    stet run --watch                  # serves the page
    stet prove --thorough
    stet test --thorough --scripts    # some tests need Chromium
    stet release                      # writes the site to site/dist

| In site/src/ | |
|-|-|
| rules/ | The plant as a tree, its division, the guide and the suggestions, with their claims |
| growing/ | The species, and how a seed grows into a shape |
| drawing/ | Where each part goes in the picture, and its SVG |
| screens/ | The three screens and their parts |
| lesson.stet, session.stet, sharing.stet | What's saved, how it's changed and undone, and links |

A saved lesson holds a seed, and not a plant. So a change to how plants grow moves people's cuts to other stems, and a test in growth.tests is there to catch one.

The page uses Stet's look, icons, tabs, dialog, toasts, tooltips, shortcuts, extra/zoomable, extra/data_table and extra/undo. It leaves `dialog.confirm` for `dialog.AlertDialog`, since `confirm` declines by itself when a link is pasted into a tab that's already open.
