import ./rules/games { sample_games }
import ./rules/glossary { entries }
import ./rules/phrase { Image }

// Returns what follows `start` in a text, up to the next `end`.
fn part(text: Str, start: Str, end: Str) -> Text? { (try text.cut_text(start).1).cut_text(end).0 }

test "each link in a downloaded glossary leads to the poem that established its meaning" {
  for desks in sample_games() {
    exchange = desks[desks.size - 1].exchange
    book = printed_book(exchange).text()
    for image in Image.all {
      definition = part(book.replace("</dl>", "<dt>"), "<dt>{image.name}</dt>", "<dt>") else ""
      meanings = definition.split_text("<dd>").list()[1..]
      established = entries(exchange.poems, image).reversed()
      expect meanings.size == established.size
      for at, entry in established {
        expect part(meanings[at], "<i>", "</i>") == entry.meaning.name
        id = part(meanings[at], `href="#`, `"`) else panic("a meaning has no link")
        page = part(book, `<article id="` + id + `"`, "</article>") else panic("a link is broken")
        lines = exchange.poems[entry.poem].lines.map(line => line.map(it => it.text).join(" "))
        expect page.contains("Poem {entry.poem + 1} ")
        expect page.contains("{image.name}: {entry.meaning.name}")
        expect page.replace("&#39;", "'").contains("<p>{lines.join("<br>")}</p>")
      }
    }
  }
}
