import test_tabs { BrowserTab, css }
import ../playing {
  draft_lines, learned_lines, open_earlier_save, open_midway, send, set_window, write,
}
import ../rules/stranger { Stranger }
import ./measuring { foot_of, is_in_sight, top_of }

with test_tabs

// The heron is turned in poem 4, and poem 5 only repeats the meaning that the fox has.
const history: [Str] = [
  "moth heron doubt",
  "fox - wonder",
  "heron bell longing",
  "heron - promise",
  "moth fox wonder",
]

// Nothing has been learned in this save, so the glossary is the book's last page.
fn open_glossary() -> BrowserTab {
  tab = open_earlier_save(history)
  tab.click("The book so far")
  tab
}

test "the glossary lists each meaning that an image has had, with the poem that gave it" {
  tab = open_glossary()
  expect tab.texts(css(".definition h3")) == ["bell", "fox", "heron"]
  expect tab.texts(css(".definition p")) == [
    "longing, from poem 3",
    "wonder, from poem 2",
    "promise, from poem 4",
    "once doubt, from poem 1",
  ]
  expect tab.texts(css(".definition q"))
    == ["I ache for your voice", "what keeps you awake?", "I will not vanish"]
}

test "each glossary entry opens the book at its poem" {
  tab = open_glossary()
  for (link, folio, first_line, last_line) in [
    ("poem 1", "Poem 1 · Theirs", "a moth on my sleeve", "I dare not trust this"),
    ("poem 2", "Poem 2 · Yours", "a fox stops to drink", "what keeps you awake?"),
    ("poem 3", "Poem 3 · Theirs", "a heron stands still", "I ache for your voice"),
    ("poem 4", "Poem 4 · Yours", "a heron stands still", "I will not vanish"),
  ] {
    tab.click(link)
    lines = tab.texts(css(".marked .verse p"))
    expect tab.has_text(css(".marked .folio"), folio)
    expect lines[0] == first_line and lines[2] == last_line
    tab.click("Glossary")
  }
}

// What is in sight of a page is inside the book's window, and clear of the buttons at its foot.
fn is_on_open_page(tab: BrowserTab, selector: Str) -> Bool {
  foot = min(foot_of(tab, css(".book")), top_of(tab, css(".book nav")))
  is_in_sight(tab, css(selector), top_of(tab, css(".book")), foot)
}

// Each poem gives an image its meaning, which makes a glossary that a small screen has to scroll.
const long_history: [Str] = [
  "bell - longing", "boat - doubt", "plum - sorrow", "pine - promise", "fox - wonder",
  "moth - comfort", "heron - apology",
]

test "on a phone that is held sideways, a glossary entry shows its own poem" {
  set_time_limit(120s)
  tab = open_midway(long_history)
  tab.resize(667, 330)
  tab.click("The book so far")
  tab.click("poem 3")
  expect is_on_open_page(tab, ".marked .verse")
}

test "on any screen, a page opens at its top, and a glossary entry at its poem" {
  set_time_limit(120s)
  (width, height) = each((320, 480), (667, 330), (844, 300), (1280, 800))
  tab = open_midway(long_history)
  set_window(tab, width, height)
  tab.click("The book so far")
  for number in 1..=long_history.size {
    expect is_on_open_page(tab, ".pages h2")
    tab.click("poem {number}")
    expect is_on_open_page(tab, ".marked .verse")
    tab.click("Glossary")
  }

  while not tab.is_visible("left at the waterfall") {
    tab.scroll_by(css(".book"), 0.0, 1000.0)
    tab.click("Previous page")
    expect is_on_open_page(tab, ".pages h2")
  }
}

test "on a phone, the glossary's entries are evenly spaced across the join of its pages" {
  set_time_limit(120s)
  count = each(3, 4, 7)
  tab = open_midway(long_history[..count] + if count == 4 { ["- - -"] } else { [] })
  set_window(tab, 390, 700)
  tab.click("The book so far")
  boxes = tab.bounding_boxes(css(".definition"))
  gaps = List.filled_by(count - 1, at => boxes[at + 1].y - boxes[at].y - boxes[at].height)
  expect boxes.size == count and gaps.all(gap => gap > 0.0 and (gap - gaps[0]).abs() < 0.1)
}

test "a reply of short phrases is glossed, quoted and linked as it was written" {
  tab = open_midway(["moth heron sorrow"])
  send(tab, [
    "a fox",
    "gray heron",
    "and",
    "rest now",
    "the bell rings twice",
    "a pine",
    "moth wing dust",
  ])
  expect tab.has_text(css(".letter .margin p"), "They read your heron as comfort")
  tab.click("The book so far")
  expect tab.texts(css(".definition p")).has("comfort, from poem 2")
  expect tab.texts(css(".definition q")).has("rest now")
  tab.click("poem 2")
  expect tab.texts(css(".marked .verse p"))
    == ["a fox gray heron", "and rest now the bell rings twice", "a pine moth wing dust"]
  expect tab.texts(css(".marked .footnote")) == ["heron: comfort"]
}

test "a footnote gives what the images meant at the time" {
  tab = open_glossary()
  tab.click("poem 3")
  expect tab.texts(css(".footnote")) == ["heron: doubt · bell: longing", "heron: promise"]
}

test "the arrow keys turn pages, even after a link is followed, and stop at the covers" {
  tab = open_glossary()
  tab.click("poem 4")
  tab.press("right")
  expect tab.is_visible("This page is waiting for your reply.")
  for _ in 0..5 { tab.press("left") }
  expect tab.texts(css(".label > *"))
    == ["The Heron and the Moth", "5 poems in 5–7–5", "left at the waterfall"]
  for _ in 0..9 { tab.press("right") }
  expect tab.count(css(".definition")) == 3
}

test "looking at the book doesn't disturb a draft" {
  tab = open_midway(history)
  write(tab, ["gray heron"])
  tab.click("The book so far")
  tab.press("escape")
  expect tab.count(css(".book")) == 0 and draft_lines(tab) == ["gray heron", "", ""]
}

test "a book of one poem is named for its two images, on its cover and in its download" {
  tab = open_midway([
    "a moth on my sleeve / a fox curled beneath the ledge / grief walks me up here",
  ])
  tab.click("The book so far")
  for _ in 0..2 { tab.click("Previous page") }
  expect tab.texts(css(".label > *"))
    == ["The Moth and the Fox", "1 poem in 5–7–5", "left at the waterfall"]
  tab.click("Download")
  expect tab.downloads().map(file => file.name) == ["the-moth-and-the-fox.html"]
}

test "a meeting names the book, and its last page tells of it" {
  tab = open_midway(history, closeness: 15)
  send(tab, ["after the last bell", "a heron in the shallows", "the water goes on"])
  tab.click("Open the book")
  expect tab.texts(css(".label h2")) == ["The Bell and the Heron"]
  for _ in 0..4 { tab.click("Next page") }
  expect tab.has_text(css(".afterword"), "to the shallows where the heron stands")
}

test "the page after the glossary comes with the first hope that is learned" {
  (stranger, line) = each(
    (Stranger.baker, "After sorrow, they hoped for comfort. You gave it in poem 2."),
    (Stranger.nurse, "After sorrow, they hoped for sorrow. You missed it in poem 2."),
  )
  tab = open_midway(["moth fox sorrow"], closeness: 4, stranger: stranger)
  tab.click("The book so far")
  expect learned_lines(tab) == []
  tab.click("Download")
  tab.click("Close")

  send(tab, ["the moth dries its wings", "a heron in the shallows", "you are not alone"])
  tab.click("The book so far")
  expect tab.texts(css(".pages h2")) == ["A private glossary"]
  expect learned_lines(tab) == [line]
  tab.click("Download")
  expect tab.downloads().map(it => it.text().contains("What you learned of them")) == [false, true]
}

const nurses_history: [Str] = [
  "moth fox sorrow", "moth heron comfort", "- - wonder", "fox - -", "- - sorrow",
]

const nurses_lines: List<Text> = [
  "After sorrow, they hoped for sorrow. You gave it in poem 6.",
  "After wonder, they hoped for sorrow. You gave it in poem 4.",
]

fn open_after_second_try() -> BrowserTab {
  tab = open_midway(nurses_history, stranger: :nurse)
  send(tab, ["fox eyes in the ferns", "the falls talk on in the dark", "the water goes on"])
  tab
}

test "each line of what you learned opens the book at its poem, and the arrow keys lead back" {
  tab = open_after_second_try()
  tab.click("The book so far")
  expect learned_lines(tab) == nurses_lines
  for (number, first_line) in [(6, "fox eyes in the ferns"), (4, "a fox stops to drink")] {
    tab.click("poem {number}")
    expect tab.texts(css(".marked .folio")) == ["Poem {number} · Yours"]
    expect tab.texts(css(".marked .verse p"))[0] == first_line
    for _ in 0..9 { tab.press("right") }
  }

  tab.press("left")
  expect tab.texts(css(".pages h2")) == ["A private glossary"]
}

test "a finished book keeps its lines though the fox is turned, and the next exchange has none" {
  tab = open_after_second_try()
  while tab.count(css(".finale")) == 0 {
    send(tab, ["a fox", "I am glad", "the falls talk on in the dark", "the water goes on"])
  }

  tab.click("Open the book")
  lines = learned_lines(tab)
  expect lines[..2] == nurses_lines
  tab.click("Close")
  tab.click("Shelve it and walk home")
  tab.click("Lift the stone")
  expect tab.is_visible("A slip of ruled paper is waiting under the stone.")
  tab.click("The book so far")
  expect learned_lines(tab) == []
  tab.click("Close")

  tab.click("Your shelf")
  tab.click(css(".shelf li button"))
  expect learned_lines(tab) == lines
}

test "all eight lines are in sight at once, on a phone and on a laptop" {
  set_time_limit(120s)
  (width, height) = each((390, 700), (1366, 768))
  endings = ["wonder", "gladness", "sorrow", "comfort", "doubt", "apology", "longing", "promise"]
  poems = endings.flat_map(feeling => ["- - {feeling}", "- - -"]) + ["- - sorrow"]
  tab = open_midway(poems.map(it => it[..]))
  set_window(tab, width, height)
  tab.click("The book so far")
  expect learned_lines(tab).size == 8
  expect is_on_open_page(tab, ".lessons") and not tab.overflows_horizontally(css(".book"))
}
