// The page as a whole, from the first screen to an ending.
import test_tabs { BrowserTab, css, open_tab }
import ./clues { clue }
import ./notes/their_poem { how_they_read }
import ./notes/your_draft { preview }
import ./playing { draft_notes, full_draft, hint, leave, open_earlier_save }
import ./rules/closeness { hope_after }
import ./rules/exchange { Exchange }
import ./rules/glossary { meaning }
import ./rules/phrase { Feeling, Image }
import ./rules/reading { images_in }
import ./rules/samples { bell_and_pine, phrase_named, quoted }

with test_tabs

test "lifting the stone finds a poem, which is still there after a reload" {
  tab = open_tab("/")
  expect tab.texts(css("h1")) == ["Poems Left at the Waterfall"]
  tab.click("Lift the stone")
  expect tab.texts(css("h1")) == ["The first night"]
  lines = tab.texts(css(".letter .verse p"))
  expect lines.size == 3
  tab.reload()
  expect tab.texts(css(".letter .verse p")) == lines
}

const heron_as_comfort = "They read your heron as comfort, and answered with gladness."

test "README.md's first reply can be picked as it says" {
  tab = open_tab("/")
  tab.click("Lift the stone")
  has_heron = tab.texts(css(".gloss b")).has("heron")
  for (name, phrase) in [
    ("heron", "a heron stands still, 5 syllables"),
    ("comfort", "let me carry half of it, 7 syllables"),
    ("and, but…", "ink blurred by the mist, 5 syllables"),
  ] {
    tab.click(css("[role=tab] .name", text: name))
    tab.click(phrase)
  }

  expect draft_notes(tab).last() == "It ends on comfort, so that is what they will answer."
  tab.click(leave)
  expect tab.texts(css(".letter .margin p"))[0].starts_with(heron_as_comfort)
  expect tab.texts(css(".progress h2")) == ["The moonbow {if has_heron { 7 } else { 5 }} of 15"]
}

test "README.md's first reply works whichever two images the first poem has" {
  reply = quoted(full_draft.join(" / "))
  var drawn = Set<List<Image>>()
  for seed in 0..1000 {
    var exchange = Exchange(:baker, :haiku, u32(seed))
    images = images_in(exchange.latest())
    drawn.add(images)
    expect exchange.latest_message() == :feeling(:sorrow)
    expect preview(exchange, reply).last()
      == "It ends on comfort, so that is what they will answer."

    exchange.reply(reply)
    expect how_they_read(exchange) == heron_as_comfort
    expect exchange.closeness == if images.has(:heron) { 7 } else { 5 }
    expect meaning(exchange.poems, :heron) == Feeling.comfort
  }

  expect drawn.size == 10 * 9
}

// Presses a phrase of this size under the tab that has this name.
fn add_line(tab: BrowserTab, name: Str, size: Int) {
  tab.click(css("[role=tab] .name", text: name))
  tab.click(
    css(".phrase[aria-label$=', {size} syllables']:not([aria-label$=', {size} syllables'] ~ *)")
  )
}

fn image_meaning(tab: BrowserTab, feeling: Str) -> Text? {
  tab.texts(css(".image .name"))[try tab.texts(css(".image small")).find(feeling)]
}

// Takes the feeling that the Hint names, or else guesses the baker's clue rightly.
fn hinted(text: Str) -> Feeling? {
  if Feeling.all.first_where(it => text.contains(it.name)) is some(named) { return named }
  hope_after(:baker, try Feeling.all.first_where(it => clue(:baker, it) == text))
}

// Chooses the subjects of three lines, by nothing but what the page shows and hints.
fn plan_reply(tab: BrowserTab) -> [Text; 3] {
  advice = tab.texts(css(".next"))[0]
  if advice.starts_with("To ask") {
    named = Image.all.filter(image => advice.contains(image.name))
    return ["and, but…", named[0].name, named[1].name]
  }

  hoped = hinted(hint(tab)) else panic("no hint")
  echo = tab.texts(css(".gloss b"))[0]
  if image_meaning(tab, hoped.name) is some(word) { return [echo, "and, but…", word] }
  [echo, image_meaning(tab, "") else panic("no image is free"), hoped.name]
}

test "someone who follows the page's own advice comes to a meeting" {
  set_time_limit(120s)
  tab = open_tab("/")
  tab.click("Katauta, 5–7–7")
  tab.click("Lift the stone")
  while tab.count(css(".finale")) == 0 {
    expect tab.texts(css(".letter .verse p")).map(line => phrase_named(line).syllables) == [5, 7, 7]
    for line, name in plan_reply(tab) { add_line(tab, name, [5, 7, 7][line]) }
    tab.click(leave)
  }

  expect tab.texts(css("h1")) == ["A meeting"]
}

test "pressing things at random breaks nothing" {
  set_time_limit(120s)
  tab = open_earlier_save(bell_and_pine + ["moth fox gladness"], closeness: 15)
  tab.run_random_steps(150)
}
