import test_tabs
import ./playing { open_at_meeting }
import ./rules/games { sample_games }
import ./rules/glossary { entries, images_for }
import ./rules/lessons { lessons }
import ./rules/phrase { Feeling, Image }
import ./rules/samples { poem_on }

const pause = `<span class="pause"> </span>`

// Returns what follows `start` in a text, up to the next `end`.
fn part(text: Str, start: Str, end: Str) -> Text? { (try text.cut_text(start).1).cut_text(end).0 }

test "the downloaded book has the poems, the ending, and a glossary that links to them"
    with test_tabs {
  tab = open_at_meeting()
  tab.click("Open the book")
  tab.click("Download")
  [file] = tab.downloads() else panic("one file should have been downloaded")
  book = file.text()

  expect file.name == "the-bell-and-the-pine.html"
  expect book.split_text("<article").list().size == 6
  expect book.contains(
    "<article id=\"poem-4\" class=\"by-you\">\n<h2>Poem 4 · Yours</h2>\n<p>after the last bell<br>one pine clinging to the cliff<br>the water goes on</p>"
  )
  expect book.contains("you go up to the bent pine.")
  expect book.contains(
    `<dt>pine</dt><dd><i>promise</i>, from <a href="#poem-3">poem 3</a></dd><dd>once <i>doubt</i>, from <a href="#poem-2">poem 2</a></dd>`
  )
}

test "each link in a downloaded glossary leads to the poem that established its meaning" {
  for desks in sample_games() {
    exchange = desks[desks.size - 1].exchange
    book = printed_book(exchange).text()
    for image in Image.all {
      definition = part(book.replace("</dl>", "<dt>"), "<dt>{image.name}</dt>", "<dt>") else ""
      meanings = definition.split_text("<dd>").list()[1..]
      established = entries(exchange.poems, image).reversed()
      expect meanings.size == established.size
      for at, entry in established {
        expect part(meanings[at], "<i>", "</i>") == entry.meaning.name
        id = part(meanings[at], `href="#`, `"`) else panic("a meaning has no link")
        page = part(book, `<article id="` + id + `"`, "</article>") else panic("a link is broken")
        lines = exchange.poems[entry.poem].lines.map(line => line.map(it => it.text).join(pause))
        expect page.contains("Poem {entry.poem + 1} ")
        expect page.contains("{image.name}: {entry.meaning.name}")
        expect page.replace("&#39;", "'").contains("<p>{lines.join("<br>")}</p>")
      }
    }
  }
}

test "a download ends with what you learned, and each line links to its reply" {
  for desks in sample_games() {
    exchange = desks[desks.size - 1].exchange
    book = printed_book(exchange).text()
    page = part(book, "</dl></section>\n<section><h2>What you learned of them</h2>", "</section>")
    lines = lessons(exchange).map(it => {
      (outcome, number) = (if it.is_given { "gave" } else { "missed" }, it.poem + 1)
      expect book.contains("<article id=\"poem-{number}\" class=\"by-you\">\n<h2>Poem {number} ")
      "<p>After {it.after.name}, they hoped for {it.hope.name}. You {outcome} it in <a href=\"#poem-{number}\">poem {number}</a>.</p>"
    })

    expect page == lines.join("")
  }
}

test "whatever a yes turns, the ending agrees with the glossary, or names the poem that asked" {
  asked = sample_games()
    .flat_map(desks => desks[..desks.size - 1])
    .filter(desk => desk.exchange.latest_message() is :invitation(_, _))
  var seen = Set<(Bool, Bool)>()
  for desk in asked {
    for image in Image.all {
      for feeling in [Feeling.promise, :longing, :doubt] {
        for last in images_for(desk.exchange.poems, :promise) {
          var exchange = copy desk.exchange
          exchange.reply(
            poem_on([:image(image), :feeling(feeling), :image(last)], exchange.pattern)
          )
          some(:meeting(meeting)) = exchange.ending else continue
          book = printed_book(exchange).text()
          has_hour = book.contains("<dt>{meeting.hour.name}</dt><dd><i>longing</i>")
          has_place = book.contains("<dt>{meeting.place.name}</dt><dd><i>promise</i>")
          when = if has_hour and has_place { "" } else { " in poem {desk.exchange.poems.size}" }
          expect book.contains(
            "But{when} the {meeting.hour.name} was longing and the {meeting.place.name} was a promise"
          )
          seen.add((has_hour, has_place))
        }
      }
    }
  }

  expect seen.keys().sorted() == [(false, true), (true, false), (true, true)]
}
