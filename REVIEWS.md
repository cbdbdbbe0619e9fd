# Reviews

## 2027-01-08, at e02c773

Two small bugs. No count, verdict, pot, warning or printed guide was wrong, and neither bug loses a note.

"B 5–6" is short for "Stem B, between nodes 5 and 6".

### Bugs

**1. With *One stem at a time*, *Show me a way* passes over a stem that needn't wait.**

- Input: on a first visit, tick *One stem at a time*. Press *Clear*, *Drop my notes* and *Suggest cuts*, and remove cut 8 (C 2–3). On Practice, press *Finish* and *Show me a way*, and make all seven cuts.
- Right answer: B 5–6, B 4–5, B 2–3, **C 4–5**, F 1–2, G 2–3, J 1–2, which is the guide's order for these same seven cuts. README.md says that "of the stems that needn't wait, the earliest letter is next", and that *Show me a way* follows that order, as the ticket asks. C 4–5 takes off no other stem.
- What it did: B 5–6, B 4–5, B 2–3, F 1–2, G 2–3, J 1–2, **C 4–5**. So staff are shown one order and handed another. The attempt that's shown would still pass.
- It's seen with fewer cuts too. On overgrown coleus no. 0, with A 6–7, H 1–2 and J 1–2 marked, the guide goes A, H, J, and the demonstration H, J, A.

**2. After a crash, a link can be ignored without a word, and Practice opens on the wrong plant.**

- Input: in a new browser profile, write a note on the example's cut 2. Kill the browser two seconds later. Start it again on a practice link to young jade no. 1.
- Right answer: the question "Open the practice for Jade plant no. 1?", since the link would replace a note. It does ask that if the kill comes 20 seconds after the note.
- What it did: Practice opened on Golden pothos no. 12, with "Take 4 cuttings". There was no question and no message, and the link was gone from the address. That happened in both of two tries, and an ordinary link was ignored in the same way. The note was kept.
- It should be rare. With an older change already saved, the same crash led to the question.

### For the owner to decide

README.md names each of these gaps. Each was tried, and could hurt someone.

- **Should mending a cut ask before it drops a note?** One click on the example's D 2–3 drops its note, with only a passing message. After a reload, Undo can't bring it back. On a phone, two taps on a cut's ×, 0.4 seconds apart, remove the next cut as well.
- **Should a reload stay on Practice?** A trainee who opens a practice link and reloads loses the attempt, and lands on *Mark the cuts*, with your answers showing.
- **Should the page say when it can't read what's saved?** With the saved text cut short by hand, it opens the example and says nothing. No ordinary use was found that damages it.

### What was tried

All of it was on the built site, in Chromium.

- 120 random lessons on 60 plants, of every species and size, ticked and unticked, with up to 50 cuts. The order, pieces, verdicts, pots, totals, warnings and notes were compared with a separate model, as were Practice's mistakes, grade and demonstration. Only bug 1 differed.
- 424 practice cuts, in seven windows from 320×568 to 1366×600, some with long notes. Each outcome and mistake was in view after *Cut*.
- Doing things twice: double clicks and taps on *Cut*, *Clear*, *Grow another*, *Keep my notes*, a cut's × and *Show me a way*.
- Replacing work and getting it back: a new plant, a link, Undo, Redo, Back and Forward.
- Two tabs, with one frozen, brought back by Back, or in a demonstration. A killed browser, and full storage.
- Links that are cut short, or have repeated cuts or numbers out of range. Notes with markup, emoji, line breaks and composed text.
- Printing to PDF, up to 50 cuts and a note that nearly fills a page. On that largest plant, *Suggest cuts*, opening Practice and each step of the demonstration took under 0.3 seconds.
- In a scratch copy, having Practice change the lesson. The compiler refused it, as README.md says.
