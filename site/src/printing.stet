// The book as one file of HTML, to keep, print or send to a friend.
import markup
import ./binding {
  Headword, book_title, footnote, headwords, lesson_text, lessons_title, poem_label,
}
import ./epilogue { ending_title, epilogue }
import ./prose { beats_text }
import ./rules/exchange { Exchange, author }
import ./rules/lessons { lessons }
import ./rules/phrase { Phrase }

const style: Html = embed "printing.html"

pub fn file_name(exchange: Exchange) -> Text {
  "{book_title(exchange).lower_ascii().replace(" ", "-")}.html"
}

pub fn printed_book(exchange: Exchange) -> Html {
  title = book_title(exchange)
  pages = List.filled_by(exchange.poems.size, position => poem_page(exchange, position))
  definitions = headwords(exchange.poems).map(word => definition(word))
  """
    <!doctype html>
    <html lang="en">
    <meta charset="utf-8">
    <meta name="viewport" content="width=device-width, initial-scale=1">
    <title>{title}</title>
    {style}
    <header><h1>{title}</h1><p>Poems in {beats_text(exchange.pattern)}, left at the waterfall</p></header>
    {pages}
    {afterword(exchange)}
    <section><h2>A private glossary</h2><dl>{definitions}</dl></section>
    {lessons_page(exchange)}
    </html>
    """
}

fn poem_page(exchange: Exchange, position: Int) -> Html {
  poem = exchange.poems[position]
  """
    <article id="poem-{position + 1}" class="by-{author(position).name}">
    <h2>{poem_label(position)}</h2>
    <p>{printed_line(poem.lines[0])}<br>{printed_line(poem.lines[1])}<br>{printed_line(poem.lines[2])}</p>
    <small>{footnote(exchange.poems, position)}</small>
    </article>
    """
}

fn printed_line(line: [Phrase]) -> Html {
  var pieces = List<Html>()
  for at, phrase in line {
    if at > 0 { pieces.push(`<span class="pause"> </span>`) }
    pieces.push("{phrase.text}")
  }

  "{pieces}"
}

fn afterword(exchange: Exchange) -> Html {
  ending = exchange.ending else return ""
  var paragraphs = List<Html>()
  for paragraph in epilogue(exchange, ending) { paragraphs.push("<p>{paragraph}</p>") }
  "<section><h2>{ending_title(ending)}</h2>{paragraphs}</section>"
}

fn definition(word: Headword) -> Html {
  var meanings = List<Html>()
  for at, entry in word.entries {
    tense = if at > 0 { "once " } else { "" }
    meanings.push("<dd>{tense}<i>{entry.meaning.name}</i>, from {poem_link(entry.poem)}</dd>")
  }

  "<dt>{word.image.name}</dt>{meanings}"
}

fn lessons_page(exchange: Exchange) -> Html {
  var lines = List<Html>()
  for lesson in lessons(exchange) {
    lines.push("<p>{lesson_text(lesson)} {poem_link(lesson.poem)}.</p>")
  }

  if lines.is_empty() { "" } else { "<section><h2>{lessons_title}</h2>{lines}</section>" }
}

fn poem_link(position: Int) -> Html { "<a href=\"#poem-{position + 1}\">poem {position + 1}</a>" }
