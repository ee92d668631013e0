# Reviews

## 2027-01-09, at a2f152a

**No bug was found.**

### What was tried

All of it was on the built page, in Chromium. Touch was emulated, and no real phone was used.

- 180 games through the page's buttons, with every stranger, pattern and ending: 1,182 replies and 741 presses of "Swap first and last". A separate model, written for this review, agreed on each draft, Hint, note about their hope, moonbow, ending, glossary and lesson.
- Double clicks and taps on a phrase, a phrase in the draft, the swap, "Leave it under the stone" and the book's "Close". Swapping, taking back, clearing and reading the book from the keyboard, and leaving a poem in one tab while another asks "Start over?".
- Four full katauta drafts of up to eleven phrases, on every tab, at 390 by 700 and at 1366 by 768 with the Hint open. Sideways scrolling at four other sizes, down to 320 wide, a glossary of all ten images, and the links in four downloaded books.
- A browser killed from 0.1 to 3 seconds after a reply, with up to 600 books, which lost nothing. A shelf of 1,342 books, full storage, a save cut short, and a damaged book among sound ones.

### For the owner to decide

None of these breaks a stated rule, but each could cost a player something.

1. **"Clear" can't be undone, and is right beside the swap.** At 390 by 700, both are 13 px tall, and they are 16 px apart. A tap on "Clear" empties a full draft without asking.
2. **On a phone, "Leave it under the stone" can appear under your finger.** At 390 by 700, with the draft at the top of the screen, fill its last line with "ink blurred by the mist". The button is then pinned where that phrase was. A quick double tap is ignored, but a second tap half a second later leaves the poem for good.
3. **A finished katauta can't be swapped, and the page doesn't say why.** With "a heron stands still / let me carry half of it / a fox curled beneath the ledge", the button is only dimmed. This is README.md's open question.
4. **The caption can list needs for a meeting that can't come,** as README.md allows. On the eighth night, with the moonbow set to 11 and no image for longing or promise, it says "you still need the whole bow, an image for longing and an image for promise". Only a reply with no plain feeling can add 4, and that makes no image, while the stranger's answer makes at most one.
5. **Once storage is full, play goes on unsaved.** The page says "Your changes couldn't be saved on this device.", and a reload goes back to the last good save. No book can be removed to make room. That took over 1,300 books here.
6. **A damaged save can hide books.** Cutting the last 400 characters off a save with three books left the shelf empty, though the text was kept and the first screen said so. If one book is damaged while an exchange is under way, the night opens with no notice.

## 2027-01-09, a second review, at e6e9a8b

**No bug was found.**

### What was tried

This review looked where the first didn't. It too used the built page in Chromium, with touch emulated.

- **The stranger's side,** in 180 games with every stranger, pattern and ending. In 1,196 answers, a separate model agreed on the pattern, the feeling answered and the note about it, and on when they say parting or promise. It agreed on the place and hour of 110 meetings, 41 of which name the poem that proposed them.
- **Real upgrades.** One browser played builds of f2e610a, 89acf1a, 876cdb5 and this commit in turn. Every page of the 26 earlier books read as before, and a full draft carried over each time.
- **Two tabs** beginning, replying and shelving at the same moment, a frozen tab, and one brought back by the Back button.
- **Storage.** Five kills in a row, with up to three tabs reopened, and "Lift the stone" pressed before a killed browser's save had come back. Nothing was lost. With storage blocked, the page plays and says that it can't save. It also saves without IndexedDB, and from a subfolder over plain HTTP.
- **The controls.** Double presses on ten buttons that change the screen or open or close a dialog, a held Enter on "Start over", and the focus through the glossary's links and a book opened over the shelf.
- **Other screens.** Ten window sizes, high contrast and a wider typeface. With 600 books, a press takes about 40 ms, or 200 ms with the processor slowed four times.

### For the owner to decide

These are in addition to the six above.

7. **A tab left open from an early version loses its book without warning.** Begin an exchange in a build of 89acf1a, and leave that tab open. Add a phrase in a new tab on today's page, and then finish and shelve the exchange in the old tab. The book shows on its shelf, but a reload goes back to the second night, with no book. README.md says that an earlier save is copied at the first change, but not that later play in it is ignored.
8. **Following the caption can move the meeting that they proposed.** The baker asks with the pine and the fox, while the moth also means longing. The caption still says "To ask, put the moth and the fox in one poem", and that draft's note is "This says yes." The ending is "They never asked, not in words. But the moth was longing…", at the moth's hour, though their invitation had no moth. README.md gives the latest invitation the place and the hour, but nothing tells the player that this yes changes them.
9. **On a phone held sideways, the poems are out of sight.** At 844 by 390 and 667 by 375, the draft scrolls away before the last phrases are reached, and after each reply their answer is wholly below the screen. README.md says that "on a phone your three lines stay in sight while you pick", though the ticket asked for that only at 390 by 700.
10. **"Leave it under the stone" can cover the button that has the focus.** With a full draft, Tab from the top of the page. At 667 by 375, "Swap first and last" and "Clear" take the focus while hidden behind it. At 360 by 640, "Hint" is covered too.
11. **In high contrast, the drops never fill.** With forced colors on, a full line's drops look the same as an empty line's, so the syllables have to be counted by hand.
