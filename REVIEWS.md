# Reviews

Bugs 1 to 4 below have since been fixed, and the owner has answered the three questions. README.md says what holds today.

## 2027-01-08, at e02c773

Two small bugs. No count, verdict, pot, warning or printed guide was wrong, and neither bug loses a note.

"B 5–6" is short for "Stem B, between nodes 5 and 6".

### Bugs

**1. With *One stem at a time*, *Show me a way* passes over a stem that needn't wait.**

- Input: on a first visit, tick *One stem at a time*. Press *Clear*, *Drop my notes* and *Suggest cuts*, and remove cut 8 (C 2–3). On Practice, press *Finish* and *Show me a way*, and make all seven cuts.
- Right answer: B 5–6, B 4–5, B 2–3, **C 4–5**, F 1–2, G 2–3, J 1–2, which is the guide's order for these same seven cuts. README.md says that "of the stems that needn't wait, the earliest letter is next", and that *Show me a way* follows that order, as the ticket asks. C 4–5 takes off no other stem.
- What it did: B 5–6, B 4–5, B 2–3, F 1–2, G 2–3, J 1–2, **C 4–5**. So staff are shown one order and handed another. The attempt that's shown would still pass.
- It's seen with fewer cuts too. On overgrown coleus no. 0, with A 6–7, H 1–2 and J 1–2 marked, the guide goes A, H, J, and the demonstration H, J, A.

**2. After a crash, a link can be ignored without a word, and Practice opens on the wrong plant.**

- Input: in a new browser profile, write a note on the example's cut 2. Kill the browser two seconds later. Start it again on a practice link to young jade no. 1.
- Right answer: the question "Open the practice for Jade plant no. 1?", since the link would replace a note. It does ask that if the kill comes 20 seconds after the note.
- What it did: Practice opened on Golden pothos no. 12, with "Take 4 cuttings". There was no question and no message, and the link was gone from the address. That happened in both of two tries, and an ordinary link was ignored in the same way. The note was kept.
- It should be rare. With an older change already saved, the same crash led to the question.

### For the owner to decide

README.md names each of these gaps. Each was tried, and could hurt someone.

- **Should mending a cut ask before it drops a note?** One click on the example's D 2–3 drops its note, with only a passing message. After a reload, Undo can't bring it back. On a phone, two taps on a cut's ×, 0.4 seconds apart, remove the next cut as well.
- **Should a reload stay on Practice?** A trainee who opens a practice link and reloads loses the attempt, and lands on *Mark the cuts*, with your answers showing.
- **Should the page say when it can't read what's saved?** With the saved text cut short by hand, it opens the example and says nothing. No ordinary use was found that damages it.

### What was tried

All of it was on the built site, in Chromium.

- 120 random lessons on 60 plants, of every species and size, ticked and unticked, with up to 50 cuts. The order, pieces, verdicts, pots, totals, warnings and notes were compared with a separate model, as were Practice's mistakes, grade and demonstration. Only bug 1 differed.
- 424 practice cuts, in seven windows from 320×568 to 1366×600, some with long notes. Each outcome and mistake was in view after *Cut*.
- Doing things twice: double clicks and taps on *Cut*, *Clear*, *Grow another*, *Keep my notes*, a cut's × and *Show me a way*.
- Replacing work and getting it back: a new plant, a link, Undo, Redo, Back and Forward.
- Two tabs, with one frozen, brought back by Back, or in a demonstration. A killed browser, and full storage.
- Links that are cut short, or have repeated cuts or numbers out of range. Notes with markup, emoji, line breaks and composed text.
- Printing to PDF, up to 50 cuts and a note that nearly fills a page. On that largest plant, *Suggest cuts*, opening Practice and each step of the demonstration took under 0.3 seconds.
- In a scratch copy, having Practice change the lesson. The compiler refused it, as README.md says.

## 2027-01-08, at f18ad06

A second look at the same code, where the first didn't go. Two more small bugs, numbered on from those above. Each changes the saved lesson by accident, and the Undo button takes it back until a reload. Every figure that was looked at was right for the requirements shown.

### Bugs

**3. On a phone, scrolling past the requirements can change one.**

- Input: a first visit, on a touch screen 390 wide and 664 high. Scroll until *Your requirements* shows. To go on to the cuts, put a finger down three quarters of the way along *Nodes a cutting needs*, well clear of its knob, and swipe straight up.
- Right answer: the page scrolls, and the lesson stays as it was. The finger never moved sideways, and the sliders lie across the way from the picture to the notes.
- What it did: the page scrolled, and the requirement went from 2 to 6, with no message. That was saved, so after a reload the guide said "Expect 0 pots" in place of 2, with all five pieces as waste.
- All four sliders do it, and the other changes are easier to miss. A swipe from the left end of *Leaves the parent needs* took it from 12 to 0 and changed no total, so the parent could no longer be warned of as short. One from *Cuttings to a pot* took it from 3 to 5, and the pots from 2 to 1.
- This was Chromium's emulated touch, and not a real phone. A bare slider on an empty page does the same there.

**4. After the Undo button, Ctrl+Z in a note can double a note, or erase the wrong one.**

- Input: on a first visit, select all of cut 1's note and press Backspace. Press the Undo button, which brings it back. Click in that note, or in cut 2's, and press Ctrl+Z.
- Right answer: nothing changes, since the only change has already been undone. README.md says that Ctrl+Z undoes on the first screen.
- What it did: cut 1's note became "Young tips root fastest. Leave a finger's width of stem below the node.Young tips root fastest. Leave a finger's width of stem below the node." That was saved, and was on the guide.
- It can erase too. Type "first" on cut 2 and "second" on cut 3, and press the Undo and Redo buttons. Click in cut 3's note, and press Ctrl+Z twice. "second" should go first, as it does if the buttons aren't used. But the first press did nothing, and the next erased "first". No number of presses took back "second".

### For the owner to decide

Nothing new. The three questions above are still open.

### What was tried

The first item ran as native code in a scratch copy, and the rest on the built site, in Chromium.

- All 120,000 plants, with *Suggest cuts* and the usual requirements. Each finished growing, had its full size and a different name for every cut, and fitted the first screen's picture and the finished bench. On the first screen its labels stayed near what they name.
- What's under the pointer at nine points along each of 14,400 stems, on 432 plants, uncut or after *Suggest cuts*, some on a phone. It was never another stem. On a crowded plant a number can cover part of a stem, as README.md allows.
- Whether staff can count the leaves on Practice. On 200 mature and overgrown plants, at least 45% of each leaf showed.
- Lessons and links made by three earlier versions (53303af, c1c201e and a3b8032). They opened with the same cuts, order and notes. A tab that's still on the last of those can't save once a newer one has, and says so.
- Twelve runs of 150 random clicks and keys, then Undo to the start, Redo to the end and a reload. Each came back to the same guide, with no error.
- The keyboard on the first three screens, held keys, swipes on the picture, high contrast, and a processor slowed six times. Practice's text for a screen reader gave away no note or verdict.
- Fast typing with three tabs open, a reload straight after typing, and a browser that blocks storage, where the page works and says that it can't save.
- Printing from a phone to A5, with a note three pages long, which came out whole. While the question about notes is open, the browser's Print gives the question, and not the guide.
