// The books of the exchanges that have ended, the latest first.
import ../binding { book_title }
import ../epilogue { ending_title }
import ../reader
import ../rules/exchange { Exchange }

pub view Shelf(books: List<Exchange>) {
  <section class="shelf" aria-label="Your books">
    <h2>"Your books"</h2>
    <ul>
      for at, book in books.reversed() key at {
        ending = book.ending else continue
        <li>
          <button class="plain" on.click={reader.open(book)}>
            <span>{book_title(book)}</span>
            <small>"{ending_title(ending)}, in {book.poems.size} poems"</small>
          </button>
        </li>
      }
    </ul>
  </section>
}
