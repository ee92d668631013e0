# Poems Left at the Waterfall

Court a stranger through three-line poems left under a stone. An image that is set beside a feeling comes to mean that feeling between you, so later poems say more with less. Within nine nights, one of you may propose a meeting without ever saying so. Either way, the exchange is bound as a small book with a private glossary.

It is a page of HTML and SVG, written in Stet. Stet's pages are experimental, and this one has been tried only in Chromium.

    stet run --watch    # serves it at http://127.0.0.1:8080, and needs Node 22.15 or later
    stet test           # some of the tests need Chromium
    stet prove
    stet release        # writes the site to site/dist

## How to play

Choose a pattern and lift the stone. Pick phrases from the tray until each line has its syllables, and press a phrase in your poem to take it back. The notes under your poem say how it will be read.

- **Meanings.** A plain feeling settles on the nearest image before it, or else on the first one after it. The image keeps that meaning until either of you sets another feeling beside it. A reply may say only one feeling plainly.
- **Their images.** Echo one by using it, turn it by giving it a new feeling, or ignore it.
- **Their answer.** The stranger answers the feeling that your poem ends on, more warmly as the moonbow grows. If that answer already has an image, they use the image alone, and may add something of their own.
- **The moonbow** starts at 4 of 15. Echoing or turning an image adds 1, and ignoring them all costs 1. Giving what they hope for (see Hint) adds 2, or 3 with no plain feeling. A feeling that stings, such as gladness at their sorrow, costs 2.
- **A meeting.** A poem with no plain feeling, whose images mean longing and promise, is an invitation. It is accepted if the moonbow is whole. If you hold back, the stranger may ask, and a reply that ends on promise says yes.
- **A farewell** comes if a poem with no plain feeling has an image that means parting, if the moonbow goes out, or if your ninth reply brings no meeting.

The exchange, your draft and your shelf of books are kept in this browser. Any book can be downloaded as one HTML file. There are three strangers, and each book that you shelve brings the next.

## The rules that it keeps

These are proved, for every call that returns:

- **Every poem keeps the chosen pattern,** by the counts stored with its phrases. That covers the stranger's poems too. A reply is refused only if it breaks the pattern or the exchange has ended, and no line of a draft runs over.
- **The stranger reads images by their history, and answers that meaning.** An image means the feeling most lately set beside it in this exchange. The stranger never hears a feeling that your poem didn't say, never misses all that it did say, and writes back a poem that says the answer to what was heard. That they pick the last of several feelings, and most of which answer goes with which feeling, are only tested.
- **Each glossary entry points to the poem that established it.** That poem gave the image a meaning that it didn't have just before. No such poem is left out, and an image's latest entry is how it will be read.
- Nobody meets unless one of the last two poems before the stranger's answer was an invitation, with no plain feeling in it. Your invitation is accepted exactly when the moonbow is whole.
- An exchange ends by your ninth reply, and if it ends in a farewell, the stranger's last poem says parting. A reply never changes an earlier poem.

The second and third rules both rest on which image a feeling settles on. It's proved to be one of the poem's own images, and the one just before the feeling if there is one there. The other cases are only tested.

These are only tested too:

- The stored counts match the words, by a separate count of their spelling, and there is always a phrase for the stranger to use.
- The moonbow's sums, that the stranger never invites or says goodbye by accident, and that a thoughtful player reaches a meeting.
- All that the page shows, including the notes, the book, its links and the download. The page tests play a whole game, share a draft between two tabs, and check that a saved poem that breaks its pattern isn't loaded.

## The code

| In site/src | What it has |
|-|-|
| rules/ | The phrases, the glossary, reading, the stranger and the exchange, with no vars or views |
| walk.stet, reader.stet | The state: what is saved, and which book is open |
| prose.stet, notes.stet, epilogue.stet | The words around the poems |
| binding.stet, printing.stet | What goes in a book, and the file that is downloaded |
| views/ | The screens and the picture, each with its styles |

The page uses Stet's look, tabs, dialogs and icons. It leaves out these parts:

- extra/sortable, since a line holds only a few phrases, and most drags between lines would break the pattern.
- extra/data_table, since the glossary is a page of a book, with at most ten images and nothing to sort.
- Tooltips and toasts, since meanings and warnings have to stay in sight while you write.
