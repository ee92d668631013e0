# Poems Left at the Waterfall

Court a stranger through three-line poems left under a stone. An image that is set beside a feeling comes to mean that feeling between you, so later poems say more with less. Each stranger hopes for different things, which you have to learn. Within nine nights, one of you may propose a meeting without ever saying so. Either way, the exchange is bound as a small book with a private glossary.

It is a page of HTML and SVG, written in Stet. Stet's pages are experimental, and this one has been tried only in Chromium.

    stet run --watch    # serves it at http://127.0.0.1:8080, and needs Node 22.15 or later
    stet test           # some of the tests need Chromium
    stet prove
    stet release        # writes the site to site/dist

## How to play

Choose a pattern and lift the stone. Pick phrases from the tray until each line has its syllables, and press a phrase in your poem to take it back. A double click takes back only the one that it was aimed at. The notes under your poem say how it will be read. Phrases that share a line are parted by at least two word spaces, and on a phone, upright or sideways, your three lines stay in sight while you pick. After a reply, their answer is in sight without a scroll, though the picture and its caption may need one.

- **Swapping.** "Swap first and last" is shown beside "Clear", and makes those two lines of your draft change places, even if it is unfinished or one of them is empty. You are then working on the first line that has room. The button is dimmed, and a press changes nothing, if the two lines are the same, as when both are empty, or if one wouldn't fit in the other's place. That happens only in a katauta, 5–7–7, once its last line has more than five syllables.
- **Clearing.** "Clear" empties your draft, and asks nothing. A tap within 16 px of the swap's words never clears, and each of the two buttons takes taps over a height of at least 24 px.
- **A second tap.** For a second and a half after you pick a phrase, "Leave it under the stone" and "Start over" ignore a tap or a click within 32 px of that spot, since they may have just appeared there. Any other press counts at once, and leaving a poem asks nothing.
- **Meanings.** A plain feeling settles on the nearest image before it, or else on the first one after it. The image keeps that meaning until either of you sets another feeling beside it. A reply may say only one feeling plainly.
- **Their images.** Echo one by using it, turn it by giving it a new feeling, or ignore it.
- **Their answer.** The stranger answers the feeling that your poem ends on, more warmly as the moonbow grows. If that answer already has an image, they use the image alone, and may add something of their own. In a farewell, an answer that would have been promise is sorrow.
- **Their hope.** Each stranger hopes for one feeling of their own, which depends on the one that their poem ends on, or for promise if they are asking to meet. A reply gives it only if it ends on that feeling and doesn't say parting. The table is `hope_after`, in site/src/rules/closeness.stet, and it spoils the game.
- **Learning.** Until you have learned a hope, the Hint is only a clue about the person. You learn it by replying to a poem that ends on its feeling, whether you give it or not. From then on the Hint names it, and a note says when your draft gives it. After any reply that doesn't give their hope, the caption names it. A reply to their invitation, or one that brings a meeting, teaches nothing, and their invitation never brings that note. Each exchange starts with nothing learned.
- **The moonbow** starts at 4 of 15. Echoing or turning an image adds 1, and ignoring them all costs 1. Giving what they hope for adds 2, or 3 with no plain feeling. A feeling that stings, such as gladness at their sorrow, costs 2, unless the poem also gives what they hope for. Parting always stings, and nothing makes up for it. A reply that neither gives their hope nor stings costs 1.
- **A meeting.** A poem with no plain feeling, whose images mean longing and promise, is an invitation. It is accepted if the moonbow is whole. If you hold back, the stranger may ask, and a reply that ends on promise says yes, as does an invitation of your own. A reply that says parting, plainly or by an image, is never a yes. If it has a plain feeling, it is otherwise read as any other poem.
- **Saying yes.** While they are asking, the caption names their own two images, longing first. The latest invitation decides the meeting, so one of your own with other images moves it. Its note then ends "but at another hour", "but at another place" or "but at another place and hour". Any other yes has "This says yes."
- **The place and the hour.** Your yes may turn the image of either, and the meeting is still where and when it was proposed. If either image ends with another meaning, the ending names the poem that proposed them, which is the latest if they asked more than once. That goes for books already shelved too.
- **Out of reach.** A meeting is out of reach when the moonbow, plus 4 for each reply still to be left before the ninth, is under 15. Before the ninth night, the caption then says so and lists no needs, and below 4 it still warns that the moonbow may go out. Only the moonbow is counted, so the caption may go on listing needs when there is no time left to make the images too.
- **A farewell** comes if a poem with no plain feeling has an image that means parting, if the moonbow goes out, or if your ninth reply brings no meeting. If several apply, the first of those is the one told. Such a goodbye is a farewell even if it also ends on promise.
- **What you learned of them** is the page after the glossary, once you have learned anything. It has a line for each hope, in the order learned. The line links to the first reply that gave it, or if none did, to the first that missed it.
- **Earlier saves.** An exchange that ended before each stranger had their own hopes has no such page. One that was under way keeps its moonbow and draft, and takes up these rules from its next reply. Its earlier replies teach nothing, and until then the caption has the first night's sentence.

The exchange, your draft and your shelf of books are kept in this browser, even if it is killed. There is room for about 600 books, and the page says if a save fails. A save from an earlier version is copied at the first change, and the original still takes up its room. Any book can be downloaded as one HTML file. The shelf is on the first screen, and whenever it has a book, each night offers "Your shelf", which leaves the night and your draft as they are. There are three strangers, and each book that you shelve brings the next.

## The rules that it keeps

### Settled

These are meant to be as they are:

- No book can be removed.
- A save isn't refused because a phrase's words differ from today's.
- A wordless reply that says parting is a goodbye, even if it ends on promise.
- Farewells keep their order, and giving what was hoped for forgives every sting but parting.
- Invitations aside, the page never tells you a hope that you haven't learned in this exchange, or whether a draft gives it. A shelved book still shows what you learned in that book, even during a night with the same stranger.
- A farewell teaches, and so does an invitation of yours that comes too soon. The page of what you learned has no button of its own.
- A finished katauta doesn't swap, and its button stays dimmed.
- A swap never adds, loses or alters a phrase, and swapping again brings back the same draft. A swapped draft is read as if you had written it in that order. No poem that has been left changes, and nothing that you have learned.
- Each line of "What you learned of them" is true of the poem that it points to, as that poem was read then.
- A save that loaded before still loads, with the same poems, glossary and outcome, even if today's rules wouldn't end it that way. So rules about endings are claims on `Exchange.reply`, and not on the saved type.

### Known limits

- Play in a tab left open from an early version isn't carried over once today's page has saved.
- On a small screen, something pinned can cover the button that has the focus. At 390 by 700 with a full draft, the footer can cover "The book so far", and the draft can cover the footer.

### Proved

These are proved of the game's rules. That the buttons use those rules, and that the screen shows their answers, is only tested. The proofs also don't promise that the stranger always finds words to answer with, which tests cover.

- **Every poem keeps the chosen pattern,** by the counts stored with its phrases. That covers the stranger's poems too. No line of a draft runs over.
- **A draft or a reply has at most one plain feeling.** A reply is refused only if it has more, if it breaks the pattern, or if the exchange has ended. While the exchange lasts, any phrase that fits can be added, except a second plain feeling, and a finished draft can be sent.
- **A swap** makes the first and last lines change places, each with its phrases in order, and leaves the middle one. No phrase is added, lost or altered, and swapping again brings back the same draft. If any line has room, you are then on the first that has. It is refused, and changes nothing, exactly when the two lines are the same or a katauta's last line has more than five syllables. Comparing a swapped draft with one written in that order is only tested.
- **A plain feeling settles on the nearest image before it, or else on the first one after it,** however the phrases fall into lines. The stranger's goodbye may have two plain feelings, and then only the first settles.
- **The stranger reads images by their history, and answers that meaning.** An image means the feeling most lately set beside it in this exchange. Unless your poem is an invitation or a goodbye, they hear the feeling that it ends on, and no other. Their poem says the answer to what was heard, though it may say more and end on something else. If that answer already has an image, they never say it in plain words.
- **Each glossary entry points to the poem that established it.** That poem gave the image a meaning that it didn't have just before. No such poem is left out or listed twice, an image's entries are in order, and its latest is how it will be read.
- **The moonbow** starts at 4, and moves as "How to play" says. A meeting makes it whole, and otherwise only a reply that gives their hope makes it grow.
- **What you have learned** has one lesson for each feeling that you have replied to, in the order learned. Three kinds of reply teach nothing: one to an invitation, one that brings a meeting, and one from before each stranger had their own hopes. Each lesson names this stranger's hope, and points to the first reply that gave it, or if none did, to the first that missed it. That reply is judged by what its images meant then.
- **The Hint and the note.** Unless they are asking to meet, the Hint names the hope if you have learned it, and is otherwise this stranger's clue. "This is what they hope for." comes exactly when you have learned the hope and the draft gives it, and never for their invitation. That the clues, the other notes and the caption give nothing more away is only tested.
- **A meeting** comes in just two ways. Your invitation is accepted exactly when the moonbow is whole. The stranger's is accepted exactly when your reply is an invitation too, or ends on promise. Either way, a reply that says parting brings no meeting. They never ask before the moonbow is whole. That they ever ask is only tested.
- **The place and the hour** are those of the latest invitation. The stranger accepts yours by saying it back, and their last poem never proposes another place or hour, or changes what either image means.
- **The note on a yes.** While they are asking, a finished draft's last note is "This says yes." exactly when leaving it brings the meeting that they proposed, at their place and hour. Each of the other three comes exactly when the meeting would move as it says. That the caption names their images is only tested.
- **A meeting's closing words name the poem that proposed it** exactly when the image of the place or the hour has changed its meaning by the end. In that poem, they meant promise and longing. This leaves out a save that was edited to have a meeting that no poem proposed.
- **A meeting that is out of reach never comes.** Before the ninth night, the caption gives up exactly when the moonbow couldn't be whole by then, even at 4 a reply. On the ninth, it says "too late" only if you lack the whole bow, an image for longing or one for promise, and no meeting comes without all three. A caption that hasn't given up doesn't mean that you can still meet.
- **Each of the three farewells** comes exactly when "How to play" says, so an exchange ends by your ninth reply. The stranger's poem says parting if it is a farewell, and never otherwise. Their farewell never says promise, plainly or by an image, though one in an older book may.
- Neither a reply nor work on a draft changes an earlier poem. Work on a draft, a swap included, changes nothing in the exchange, and so nothing that you have learned.
- No index or sum goes out of range in rules/ or notes.stet, whatever exchange was loaded. Simple counters are checked as the page runs instead.

### Where the proofs stop

The proofs trust five tables, so a wrong entry is left for the tests to catch: how much moonbow makes a stranger wary, warm or close, which answer goes with which feeling in each of those moods, what each stranger hopes for, their clues, and what stings. Only this much is proved of what's in them:

- **Hopes.** A poem that ends on a feeling and doesn't say parting has a hope, and an invitation's is promise. No hope is parting, and none stings.
- **Answers.** None is parting, and sorrow and apology are comforted. A wary stranger never answers with longing or promise, and only one who is close answers an invitation with promise.

Outside rules/, the only claims are about the book's list of glossary entries, the Hint, the notes about their hope and about a yes, when the caption gives up on a meeting, and which poem an ending names. The sentences' wording is only tested, and so is naming the latest of several invitations.

### Checked at run time

Each saved book, and the exchange under way with its draft, is checked as it is loaded. It is refused if a poem breaks its pattern, a draft runs over, a draft or reply has two plain feelings, the number of poems is impossible, there is an answer but no reply, or the stranger is asking before the moonbow is whole. Other edits by hand, such as to a phrase's words or the moonbow, aren't noticed.

What is refused is set aside, the first screen says so, and the rest is loaded. Its text stays in the save, and comes back if a later version can read it. A save that isn't JSON at all is set aside whole. Setting aside is only tested.

The check reads the stranger's last poem, so a change to how poems are read is a change to the saved types, and `stet check` will ask you to confirm it.

### Only tested

- The stored counts match the words, by a separate count of their spelling, and there is always a phrase and an image for the stranger to use.
- Which images the stranger picks, what they add of their own, the night on which they ask, and that a player who echoes them and gives every hope reaches a meeting, with each stranger and pattern from 100 beginnings.
- That the 24 clues differ, and name no feeling or trade. No test can say whether they are fair.
- All that the page shows, including the notes, the book, its links and the download. The page tests play a whole game, share a draft between two tabs, load damaged and earlier saves, read the shelf during a night, and follow the glossary's links on small screens.
- That books which ended under earlier rules open as they were, by the four in old_shelf.json, and that an exchange under way carries on, by old_desk.json.
- The gap between phrases, and that the poem and the tray fit a phone together, both in the typeface that the tests' Chromium has. A wider one may need some scrolling, and your lines still stay in sight. The download's gap was measured only by hand.
- That your lines stay in sight with each tab's phrases on four phones held sideways, and that their answer is in sight at seven sizes. In a window under 270 px high, or one under 450 px high and 540 px wide, the draft scrolls away, to leave room for the phrases.
- That all of "Leave it under the stone" is in sight at 1366 by 768, on every tab. It is pinned to the foot of a wide window, and of a narrow one once the draft is full. Long notes may leave the last phrases to scroll for.
- That the draft's label and buttons share a row at 390 by 700, that the glossary's entries are evenly spaced there, and that the shelf's labels line up.
- That those two buttons are 24 px tall, and that a tap beside the swap doesn't clear, at five sizes.
- That a double click takes back one phrase, and two separate presses take back two. A finger's double tap has only been tried by hand.
- That a second tap where a phrase was picked doesn't leave the poem, at five sizes, and that other presses do. Touch is emulated.
- That with forced colors on, filled and empty drops are plain to see and to tell apart on every line, in light and dark schemes. test/high_contrast.py reads them from a picture of the screen.
- That poems outlast a killed browser, by test/killed_browser.py. `stet test --scripts` runs both scripts.

The tests also play generated games, and 180 fixed ones that reach every ending, with several phrases to a line. They compare each night with a plain model of "How to play", in rules/model.tests. In the fixed games, they compare what the notes foretold with what happened, and follow each link in the downloaded glossary and in what you learned.

## The code

| In site/src | What it has |
|-|-|
| rules/ | The phrases, the glossary, reading, the stranger, the exchange and its lessons, with no vars or views |
| walk.stet, reader.stet | The state: what is saved, and which book is open |
| prose.stet, notes.stet, clues.stet, epilogue.stet | The words around the poems |
| binding.stet, printing.stet | What goes in a book, and the file that is downloaded |
| views/ | The screens and the picture, each with its styles |

The page uses Stet's look, tabs, dialogs and icons. It leaves out these parts:

- extra/sortable, since a line holds only a few phrases, and most drags between lines would break the pattern.
- extra/data_table, since the glossary and what you learned are pages of a book, with at most ten entries and nothing to sort.
- Tooltips and toasts, since meanings and warnings have to stay in sight while you write.
