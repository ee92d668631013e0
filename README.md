# Poems Left at the Waterfall

In this game you court a stranger through three-line poems left under a stone. Their images gather private meanings, so later poems say more with less. Within nine nights, one of you may propose a meeting without ever saying so.

It is a web page of HTML and SVG, written in Stet. To start it, run this in the project's folder, and open http://127.0.0.1:8080.

    stet run --watch

That needs Node 22.15 or later. Stet's pages are experimental, and this one has been tried only in Chromium.

## How to play

Choose a pattern of syllables, and press "Lift the stone" to find the stranger's poem. Pick phrases from the tray until each line of your reply has its syllables, and press one in your poem to take it back. The notes under your poem say how it will be read.

A phrase shows an image, such as a heron, or says a feeling plainly, such as comfort, or only sets the scene. An image means nothing at first. Put a plain feeling after it, and it has that meaning for you both until one of you gives it another. You can echo one of their images by using it, turn it by giving it a new feeling, or ignore it.

The stranger answers the feeling that your poem ends on. They also hope for a certain feeling in return, which you have to learn, and "Hint" gives you a clue. The moonbow in the picture grows when you give it, and faster if you also use their images.

### A first reply

Leave the pattern on Haiku, and lift the stone. The poem that you find is drawn at random, but until you have shelved a book it always ends on sorrow, and its writer hopes for comfort. Pick these three phrases, in this order.

| Open this tab | Pick this phrase |
|-|-|
| heron | a heron stands still |
| comfort | let me carry half of it |
| and, but… | ink blurred by the mist |

The last note says "It ends on comfort, so that is what they will answer." Press "Leave it under the stone". On the second night, the words under their new poem begin "They read your heron as comfort, and answered with gladness." The moonbow has grown from 4 to 5, or to 7 if their first poem had a heron too. You can now say comfort with a heron alone.

### How it ends

To meet, you need the whole moonbow, an image that means longing and an image that means promise. Put those two images in a poem with no plain feeling, and you have asked. If you hold back, the stranger may ask first. The caption under the picture says what you still need.

You part if you say goodbye with an image, if the moonbow goes out, or if nine nights pass. Whether you meet or part, the poems are bound as a small book with a private glossary.

## What is proved, and what is only tested

Stet proves these things for every game that could be played. [The rules](#the-rules) give each one exactly.

- Every poem keeps the chosen pattern, by the counts stored with its phrases.
- The stranger reads your images by their history, and their poem says the answer to that meaning.
- Each glossary entry points to the poem that established it.
- The moonbow moves, and meetings and farewells come, just as the rules say.
- What you have learned is true of the replies that taught it, and the Hint keeps any other hope to a clue unless they are asking.
- No index or sum goes out of range in rules/ or notes/, whatever exchange was loaded. Simple counters are checked as the page runs instead.

These things are only tested.

- The buttons use those rules, and the screen shows their answers. That includes the wording, the layout, saving and the download.
- The stored counts match the words, by a separate count of their spelling.
- The stranger always finds words to answer with. Tests also cover which images they pick, what they add, and whether and when they ask.
- A player who echoes them and gives every hope reaches a meeting, with each stranger and pattern.
- Five tables have the right entries: how much moonbow makes a stranger wary, warm or close, which answer goes with which feeling in each mood, what each stranger hopes for, their clues, and what stings. The proofs trust those tables, apart from the few facts that the rules mark as proved. No test can say whether the clues are fair.

The tests play generated games, and fixed ones that reach every ending. They compare each night with a plain model of the rules, and what the notes foretold with what happened. Touch and forced colors are emulated, and sizes are measured in the typeface that the tests' Chromium has. A finger's double tap in the draft, and the gap between phrases in a download, have been tried only by hand.

## The rules

A rule is proved only if it begins with **Proved**, and the rest are tested.

### The draft

- **Proved.** Every poem keeps the chosen pattern, the stranger's too, and no line of a draft runs over. A draft or a reply has at most one plain feeling.
- **Proved.** While the exchange lasts, any phrase that fits can be added, except a second plain feeling, and a finished draft can be sent. A reply is refused only if it has two plain feelings, breaks the pattern or comes after the end.
- **Proved.** A reply changes no earlier poem. Work on a draft, a swap included, changes no poem and nothing that you have learned.
- **Proved.** A swap makes a draft's first and last lines change places, even if it is unfinished or one of them is empty. No phrase is added, lost or altered, each line keeps its order, and swapping again brings back the same draft. If any line has room, you are then working on the first that has.
- **Proved.** A swap is refused, and changes nothing, exactly when the two lines are the same or a katauta's last line has more than five syllables. So a finished katauta, 5–7–7, never swaps.
- "Swap first and last" is shown beside "Clear", and is dimmed if it would be refused. A swapped draft is read as if you had written it in that order.
- "Clear" empties the draft. Neither that nor leaving a poem asks you first.

### Meanings and answers

- **Proved.** A plain feeling settles on the nearest image before it, or else on the first one after it, however the phrases fall into lines. The stranger's goodbye may have two plain feelings, and then only the first settles.
- **Proved.** An image means the feeling that either of you most lately set beside it in this exchange.
- **Proved.** The glossary has one entry for each poem that gave an image a meaning that it didn't have just before, and the entry points to that poem. An image's entries are in order, and its latest is how it will be read.
- **Proved.** Unless your poem is an invitation or a goodbye, the stranger hears the feeling that it ends on, and no other. Their poem says the answer to what was heard, though it may say more and end on something else. If that answer already has an image, they never say it in plain words.
- **Proved.** No answer is parting, and sorrow and apology are comforted. A wary stranger never answers with longing or promise, and only one who is close answers an invitation with promise.
- They answer more warmly as the moonbow grows. When an image says their answer, they may add something of their own.

### Hopes and the moonbow

- **Proved.** A poem of theirs that ends on a feeling, and doesn't say parting, has a hope. An invitation's is promise, and any other depends on the stranger and that feeling. No hope is parting, and none stings. The table is `hope_after`, in site/src/rules/closeness.stet, and it spoils the game.
- **Proved.** A reply gives their hope exactly when it ends on that feeling and doesn't say parting.
- **Proved.** The moonbow starts at 4 of 15. Echoing or turning an image adds 1, and ignoring them all costs 1. Giving their hope adds 2, or 3 with no plain feeling. A reply that doesn't give it costs 2 if it stings, and otherwise 1. A meeting makes it whole, and otherwise only giving their hope makes it grow.
- Some feelings sting, such as gladness at their sorrow. Giving their hope forgives every sting but parting, which always stings.

### Learning

- **Proved.** You learn a hope by replying to a poem that ends on its feeling, whether you give it or not. Three kinds of reply teach nothing: one to an invitation, one that brings a meeting, and one from before each stranger had their own hopes. So a farewell teaches, and so does an invitation of yours that comes too soon. Each exchange starts with nothing learned.
- **Proved.** There is one lesson for each hope that you have learned, in the order learned. It names this stranger's hope, and points to the first reply that gave it, or if none did, to the first that missed it. That reply is judged by what its images meant then.
- **Proved.** Unless they are asking, the Hint names their hope if you have learned it, and is otherwise this stranger's clue. The note "This is what they hope for." comes exactly when you have learned the hope and the draft gives it, and never for their invitation.
- After any reply that doesn't give their hope, the caption names it. Invitations aside, the page never tells you a hope that you haven't learned in this exchange, or whether a draft gives it. The 24 clues all differ, and name no feeling or trade.
- Once you have learned anything, "What you learned of them" is the page after the glossary, and has no button of its own. It has a line for each lesson, which links to that reply. A shelved book shows what you learned in it, even during a night with the same stranger.

### A meeting

- **Proved.** An invitation is a poem with no plain feeling, whose images say longing and promise, and not parting. The image for longing is the hour, and the one for promise is the place.
- **Proved.** A meeting comes in just two ways. Your invitation is accepted exactly when the moonbow is whole. The stranger never asks before it is whole, and is accepted exactly when your reply is an invitation too, or ends on promise. A reply that says parting, plainly or by an image, is never a yes. If it has a plain feeling, it is otherwise read as any other poem.
- **Proved.** The place and the hour are those of the latest invitation, so one of yours with other images moves their meeting. Any other yes keeps them, even if it turns the image of either. The stranger accepts your invitation by saying it back, and their last poem never proposes another place or hour, or changes what either image means.
- **Proved.** While they are asking, a finished draft's last note is "This says yes." exactly when leaving it brings the meeting that they proposed. The note ends "but at another hour", "but at another place" or "but at another place and hour" exactly when the meeting would move in that way.
- While they are asking, the caption names their own two images, longing first.
- **Proved.** The closing words name a poem that proposed the meeting exactly when the image of the place or the hour has another meaning by the end. In that poem, they meant promise and longing. This leaves out a save that was edited to have a meeting that no poem proposed.
- If they asked more than once, that poem is the latest invitation. Books that were already shelved name it too.
- **Proved.** A meeting is out of reach when the moonbow, plus 4 for each reply still to be left before the ninth, is under 15, and such a meeting never comes. Before the ninth night, the caption gives up exactly then. On the ninth, it says "too late" only if you lack the whole bow, an image for longing or one for promise, and no meeting comes without all three.
- A caption that has given up lists no needs, though before the ninth night it still warns that a moonbow below 4 may go out. Only the moonbow is counted, so the caption may go on listing needs when there is no time left to make the images.

### A farewell

- **Proved.** A farewell comes exactly when a reply with no plain feeling has an image that means parting, the moonbow goes out, or your ninth reply brings no meeting. If several apply, the first of those is the one told. Such a goodbye is a farewell even if it ends on promise.
- **Proved.** The stranger's poem says parting if it is a farewell, and never otherwise. In a farewell, an answer that would have been promise is sorrow, and their poem never says promise, plainly or by an image. One in an older book may.

### The shelf and saves

- There are three strangers, and each book that you shelve brings the next. No book can be removed, and any can be downloaded as one HTML file.
- The shelf is on the first screen. Whenever it has a book, each night offers "Your shelf", which leaves the night and your draft as they are.
- The exchange, your draft and your shelf are kept in this browser, even if it is killed, and its tabs share them. There is room for about 600 books, and the page says if a save fails.
- Each saved book, and the exchange under way with its draft, is checked every time that it is loaded. It is refused if a poem breaks its pattern, a draft runs over, a draft or reply has two plain feelings, the number of poems is impossible, there is an answer but no reply, or the stranger is asking before the moonbow is whole. Other edits, such as to the moonbow, aren't noticed, and a phrase's words may differ from today's.
- What is refused is set aside, the first screen says so, and the rest is loaded. Its text stays in the save, and comes back if a later version can read it. A save that isn't JSON at all is set aside whole.
- A save that loaded before still loads, with the same poems, glossary and outcome, even if today's rules wouldn't end it that way. A save from an earlier version is copied at the first change, and the original still takes up its room.
- An exchange that ended before each stranger had their own hopes has no page of what you learned. One that was under way keeps its moonbow and draft, and takes up these rules from its next reply. Until then, the caption has the first night's sentence.

### Stray presses

- A double click in the draft takes back only the phrase that it was aimed at, and two separate presses take back two.
- A tap within 16 px of the swap's words never clears the draft. The swap and "Clear" each take taps over a height of at least 24 px.
- For a second and a half after you pick a phrase, "Leave it under the stone" and "Start over" ignore a tap or a click within 32 px of that spot, since they may have just appeared there. Any other press counts at once.

### The screen

- Phrases that share a line are parted by at least two word spaces.
- On a phone, upright or sideways, your three lines stay in sight while you pick. In a window under 270 px high, or one under 450 px high and 540 px wide, the draft scrolls away to leave room for the phrases.
- After a reply, their answer is in sight without a scroll, though the picture and its caption may need one.
- "Leave it under the stone" is pinned to the foot of a wide window, and of a narrow one once the draft is full. At 1366 by 768, all of it is in sight on every tab, though long notes may leave the last phrases to scroll for.
- At 390 by 700, the draft and the tray fit together, though a wider typeface may need some scrolling. The draft's label and buttons share a row there, and the glossary's entries are evenly spaced.
- The shelf's labels line up.
- With forced colors on, the drops that count a line's syllables are plain to see, and filled ones can be told from empty ones, in light and dark schemes.

## Known limits

- Play in a tab left open from an early version isn't carried over once today's page has saved.
- On a small screen, something pinned can cover the button that has the focus. At 390 by 700 with a full draft, the footer can cover "The book so far", and the draft can cover the footer.

## The code

    stet test --scripts    # some of the tests need Chromium
    stet prove
    stet release           # writes the site to site/dist

| In site/src | What it has |
|-|-|
| rules/ | The phrases, the glossary, reading, the moonbow, the stranger's choices, the endings, the exchange, its draft and its lessons, with no vars or views |
| app.stet, walk.stet, reader.stet | The page and its state: what is saved, and which book is open |
| notes/ | The words under their poem, the notes on your draft, and the moonbow's caption |
| prose.stet, clues.stet, epilogue.stet | The other words around the poems |
| binding.stet, printing.stet | What goes in a book, and the file that is downloaded |
| views/ | The screens and the picture, each with its styles. stray_presses.stet has the guards against a stray press, and site/style.css lists the layouts |

In the code, a *place* is where the two of you meet, and a *position* is where a poem comes in the exchange, counting from 0.

Since old saves must load, rules about endings are claims on `Exchange.reply`, and not on the saved type. The check on loading reads the stranger's last poem, so a change to how poems are read is a change to the saved types, and `stet check` will ask you to confirm it.

A module's tests are beside it, in a file of the same name, so the draft's buttons are in views/draft.tests and the footer's in views/night.tests. These test files have no module.

| In site/src | What it has |
|-|-|
| rules/samples.tests, saves.tests, games.tests | Helpers that make poems, exchanges and whole games |
| playing.tests, views/measuring.tests | Helpers that open, play and measure the page |
| rules/model.tests | The plain model, which stays apart from the code that it checks |
| notes/forecasts.tests | What the notes foretold, against what happened |
| views/layout.tests | What is in sight during a night, at each size |

The two scripts in test/ force the colors and kill the browser, which a page test can't do.

The page uses Stet's look, tabs, dialogs and icons. It leaves out these parts:

- extra/sortable, since a line holds only a few phrases, and most drags between lines would break the pattern.
- extra/data_table, since the glossary and what you learned are pages of a book, with at most ten entries and nothing to sort.
- Tooltips and toasts, since meanings and warnings have to stay in sight while you write.
