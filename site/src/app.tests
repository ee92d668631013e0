// The page as a whole, from the first screen to an ending.
import test_tabs { BrowserTab, css, open_tab }
import ./clues { clue }
import ./playing { hint, leave, open_earlier_save }
import ./rules/closeness { hope_after }
import ./rules/phrase { Feeling, Image }
import ./rules/samples { bell_and_pine, phrase_named }

with test_tabs

test "lifting the stone finds a poem, which is still there after a reload" {
  tab = open_tab("/")
  expect tab.texts(css("h1")) == ["Poems Left at the Waterfall"]
  tab.click("Lift the stone")
  expect tab.texts(css("h1")) == ["The first night"]
  lines = tab.texts(css(".letter .verse p"))
  expect lines.size == 3
  tab.reload()
  expect tab.texts(css(".letter .verse p")) == lines
}

// Presses a phrase of this size under the tab that has this name.
fn add_line(tab: BrowserTab, name: Str, size: Int) {
  tab.click(css("[role=tab] .name", text: name))
  tab.click(
    css(".phrase[aria-label$=', {size} syllables']:not([aria-label$=', {size} syllables'] ~ *)")
  )
}

fn image_meaning(tab: BrowserTab, feeling: Str) -> Text? {
  tab.texts(css(".image .name"))[try tab.texts(css(".image small")).find(feeling)]
}

// Takes the feeling that the Hint names, or else guesses the baker's clue rightly.
fn hinted(text: Str) -> Feeling? {
  if Feeling.all.first_where(it => text.contains(it.name)) is some(named) { return named }
  hope_after(:baker, try Feeling.all.first_where(it => clue(:baker, it) == text))
}

// Chooses the subjects of three lines, by nothing but what the page shows and hints.
fn plan_reply(tab: BrowserTab) -> [Text; 3] {
  advice = tab.texts(css(".next"))[0]
  if advice.starts_with("To ask") {
    named = Image.all.filter(image => advice.contains(image.name))
    return ["and, but…", named[0].name, named[1].name]
  }

  hoped = hinted(hint(tab)) else panic("no hint")
  echo = tab.texts(css(".gloss b"))[0]
  if image_meaning(tab, hoped.name) is some(word) { return [echo, "and, but…", word] }
  [echo, image_meaning(tab, "") else panic("no image is free"), hoped.name]
}

test "someone who follows the page's own advice comes to a meeting" {
  set_time_limit(120s)
  tab = open_tab("/")
  tab.click("Katauta, 5–7–7")
  tab.click("Lift the stone")
  while tab.count(css(".finale")) == 0 {
    expect tab.texts(css(".letter .verse p")).map(line => phrase_named(line).syllables) == [5, 7, 7]
    for line, name in plan_reply(tab) { add_line(tab, name, [5, 7, 7][line]) }
    tab.click(leave)
  }

  expect tab.texts(css("h1")) == ["A meeting"]
}

test "pressing things at random breaks nothing" {
  set_time_limit(120s)
  tab = open_earlier_save(bell_and_pine + ["moth fox gladness"], closeness: 15)
  tab.run_random_steps(150)
}
