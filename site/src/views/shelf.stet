// The books of the exchanges that have ended, the latest first.
import widgets/dialog
import ../binding { book_title }
import ../epilogue { ending_title }
import ../reader
import ../rules/exchange { Exchange }

pub view Shelf(books: List<Exchange>) {
  <section class="shelf" aria-label="Your books">
    <h2>"Your books"</h2>
    <ul>
      for at, book in books.reversed() key at {
        ending = book.ending else continue
        <li>
          <button class="plain" on.click={reader.open(book)}>
            <span>{book_title(book)}</span>
            <small>"{ending_title(ending)}, in {book.poems.size} poems"</small>
          </button>
        </li>
      }
    </ul>
  </section>
}

// The shelf is drawn over the night, which stays as it is, and a book opens over them both.
pub view ShelfDialog(books: List<Exchange>, on.close) {
  <dialog.Dialog class="bookcase" aria-label="The shelf" on.close={on.close()}>
    <nav aria-label="Shelf">
      <button on.click={on.close()}>"Back to your poem"</button>
    </nav>
    <Shelf books={books}/>
  </dialog.Dialog>
}
