// An exchange bound as a small book, with a page for each poem and a glossary at the back.
import icons { Icon }
import widgets/dialog
import ../binding {
  Headword, book_title, footnote, headwords, lesson_text, lessons_title, plain_words, poem_label,
}
import ../epilogue { ending_title, epilogue }
import ../prose { beats_text, night_title }
import ../reader { Reading, glossary_spread, last_spread }
import ../rules/exchange { Exchange }
import ../rules/lessons { lessons }
import ../rules/poem { Poem }
import ./glyph { Glyph }
import ./verse { Verse }

pub view Book(reading: Reading) {
  live exchange = reading.exchange
  live glossary = glossary_spread(@exchange)
  live last = last_spread(@exchange)

  // On a small screen the book scrolls, and would otherwise stay where the last page left it.
  task show_page {
    restart on reading.spread

    await next_draw()
    Window.scroll("book", 0, 0)
    if reading.marked is some(position) { Window.scroll_into_view("poem-{position}") }
  }

  <dialog.Dialog
    id="book"
    class="book"
    aria-label="The book"
    on.close={reader.close()}
    on.keydown.left={reader.turn_to(reading.spread - 1)}
    on.keydown.right={reader.turn_to(reading.spread + 1)}
  >
    <div class="pages" tabindex="-1" aria-live="polite">
      if reading.spread == 0 {
        <Cover exchange={@exchange}/>
      } else if reading.spread == @glossary {
        <Glossary poems={@exchange.poems}/>
      } else if reading.spread > @glossary {
        <Lessons exchange={@exchange}/>
      } else {
        <NightSpread key={reading.spread} reading={reading}/>
      }
    </div>
    <nav aria-label="Pages">
      <button
        class="icon"
        aria-label="Previous page"
        aria-disabled={reading.spread == 0}
        on.click={reader.turn_to(reading.spread - 1)}
      >
        <Icon name={icons.chevron_left}/>
      </button>
      <button
        class="icon"
        aria-label="Next page"
        aria-disabled={reading.spread == @last}
        autofocus
        on.click={reader.turn_to(reading.spread + 1)}
      >
        <Icon name={icons.chevron_right}/>
      </button>
      <button class="ghost" on.click={reader.turn_to(@glossary)}>"Glossary"</button>
      <button class="ghost" on.click={reader.download(@exchange)}>"Download"</button>
      <button class="ghost end" on.click={reader.close()}>"Close"</button>
    </nav>
  </dialog.Dialog>
}

view Cover(exchange: Exchange) {
  <div class="cover">
    <div class="label">
      <h2>{book_title(exchange)}</h2>
      <p>"{exchange.poems.size.with_noun("poem", "poems")} in {beats_text(exchange.pattern)}"</p>
      <p>"left at the waterfall"</p>
    </div>
    <div class="emblems">
      for word in headwords(exchange.poems) { <Glyph image={word.image}/> }
    </div>
  </div>
}

view NightSpread(reading: Reading) {
  exchange = reading.exchange
  theirs = (reading.spread - 1) * 2

  <div class="spread light">
    <PoemPage reading={reading} position={theirs} heading={night_title(reading.spread)}/>
    if theirs + 1 < exchange.poems.size {
      <PoemPage reading={reading} position={theirs + 1} heading=""/>
    } else if exchange.ending is some(ending) {
      <div class="page afterword">
        <h2>{ending_title(ending)}</h2>
        for paragraph in epilogue(exchange, ending) { <p>{paragraph}</p> }
      </div>
    } else {
      <div class="page"><p class="blank">"This page is waiting for your reply."</p></div>
    }
  </div>
}

view PoemPage(reading: Reading, position: Int, heading: Str) {
  <div id="poem-{position}" class="page poem" class.marked={reading.marked == position}>
    if not heading.is_empty() { <h2>{heading}</h2> }
    <Verse poem={reading.exchange.poems[position]}/>
    <footer>
      <p class="footnote">{footnote(reading.exchange.poems, position)}</p>
      <p class="folio">{poem_label(position)}</p>
    </footer>
  </div>
}

view Glossary(poems: List<Poem>) {
  words = headwords(poems)
  half = words.size.ceil_div(2)

  <div class="spread light">
    <div class="page">
      <h2>"A private glossary"</h2>
      for word in words[..half] { <Definition word={word} poems={poems}/> }
    </div>
    <div class="page continued">
      for word in words[half..] { <Definition word={word} poems={poems}/> }
    </div>
  </div>
}

view Definition(word: Headword, poems: List<Poem>) {
  <div class="definition">
    <Glyph image={word.image}/>
    <div>
      <h3>{word.image.name}</h3>
      for at, entry in word.entries key entry.poem {
        <p class.former={at > 0}>
          if at > 0 { "once " }
          <i>{entry.meaning.name}</i>
          ", from "
          <PoemLink position={entry.poem}/>
        </p>
        if at == 0 { <q>{plain_words(poems[entry.poem])}</q> }
      }
    </div>
  </div>
}

view Lessons(exchange: Exchange) {
  <div class="spread light">
    <div class="page lessons">
      <h2>{lessons_title}</h2>
      for lesson in lessons(exchange) {
        <p>"{lesson_text(lesson)} " <PoemLink position={lesson.poem}/> "."</p>
      }
    </div>
  </div>
}

view PoemLink(position: Int) {
  <button class="link" on.click={reader.show_poem(position)}>"poem {position + 1}"</button>
}
