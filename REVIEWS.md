# Reviews

## 2027-01-09, at a2f152a

**No bug was found.**

### What was tried

All of it was on the built page, in Chromium. Touch was emulated, and no real phone was used.

- 180 games through the page's buttons, with every stranger, pattern and ending: 1,182 replies and 741 presses of "Swap first and last". A separate model, written for this review, agreed on each draft, Hint, note about their hope, moonbow, ending, glossary and lesson.
- Double clicks and taps on a phrase, a phrase in the draft, the swap, "Leave it under the stone" and the book's "Close". Swapping, taking back, clearing and reading the book from the keyboard, and leaving a poem in one tab while another asks "Start over?".
- Four full katauta drafts of up to eleven phrases, on every tab, at 390 by 700 and at 1366 by 768 with the Hint open. Sideways scrolling at four other sizes, down to 320 wide, a glossary of all ten images, and the links in four downloaded books.
- A browser killed from 0.1 to 3 seconds after a reply, with up to 600 books, which lost nothing. A shelf of 1,342 books, full storage, a save cut short, and a damaged book among sound ones.

### For the owner to decide

None of these breaks a stated rule, but each could cost a player something.

1. **"Clear" can't be undone, and is right beside the swap.** At 390 by 700, both are 13 px tall, and they are 16 px apart. A tap on "Clear" empties a full draft without asking.
2. **On a phone, "Leave it under the stone" can appear under your finger.** At 390 by 700, with the draft at the top of the screen, fill its last line with "ink blurred by the mist". The button is then pinned where that phrase was. A quick double tap is ignored, but a second tap half a second later leaves the poem for good.
3. **A finished katauta can't be swapped, and the page doesn't say why.** With "a heron stands still / let me carry half of it / a fox curled beneath the ledge", the button is only dimmed. This is README.md's open question.
4. **The caption can list needs for a meeting that can't come,** as README.md allows. On the eighth night, with the moonbow set to 11 and no image for longing or promise, it says "you still need the whole bow, an image for longing and an image for promise". Only a reply with no plain feeling can add 4, and that makes no image, while the stranger's answer makes at most one.
5. **Once storage is full, play goes on unsaved.** The page says "Your changes couldn't be saved on this device.", and a reload goes back to the last good save. No book can be removed to make room. That took over 1,300 books here.
6. **A damaged save can hide books.** Cutting the last 400 characters off a save with three books left the shelf empty, though the text was kept and the first screen said so. If one book is damaged while an exchange is under way, the night opens with no notice.
