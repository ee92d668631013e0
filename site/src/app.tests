import json
import test_tabs { BrowserTab, css, open_tab }
import ./clues { clue }
import ./playing {
  hint, load, on_desk, open_earlier_save, open_midway, open_save, saved_text,
}
import ./rules/closeness { hope_after }
import ./rules/exchange { Ending, Meeting }
import ./rules/keepsakes { Keepsakes }
import ./rules/phrase { Feeling, Image }
import ./rules/samples { bell_and_pine, phrase_named }
import ./rules/saves { SavedExchange, saved_midway }

with test_tabs

test "lifting the stone finds a poem, which is still there after a reload" {
  tab = open_tab("/")
  expect tab.texts(css("h1")) == ["Poems Left at the Waterfall"]
  tab.click("Lift the stone")
  expect tab.texts(css("h1")) == ["The first night"]
  lines = tab.texts(css(".letter .verse p"))
  expect lines.size == 3
  tab.reload()
  expect tab.texts(css(".letter .verse p")) == lines
}

test "the fifth night has a full moon, and its own trace of the stranger" {
  tab = open_midway(List.filled(9, "moth heron sorrow"))
  expect tab.texts(css("hgroup > *"))
    == ["The fifth night", "It is tied with a length of kitchen string."]
  expect tab.attribute(css(".moon"), "d") == "M0 -34A34 34 0 0 1 0 34A34.0 34 0 0 1 0 -34"
}

// Presses a phrase of this size under the tab that has this name.
fn add_line(tab: BrowserTab, name: Str, size: Int) {
  tab.click(css("[role=tab] .name", text: name))
  tab.click(
    css(".phrase[aria-label$=', {size} syllables']:not([aria-label$=', {size} syllables'] ~ *)")
  )
}

fn image_meaning(tab: BrowserTab, feeling: Str) -> Text? {
  tab.texts(css(".image .name"))[try tab.texts(css(".image small")).find(feeling)]
}

// Takes the feeling that the Hint names, or else guesses the baker's clue rightly.
fn hinted(text: Str) -> Feeling? {
  if Feeling.all.first_where(it => text.contains(it.name)) is some(named) { return named }
  hope_after(:baker, try Feeling.all.first_where(it => clue(:baker, it) == text))
}

// Chooses the subjects of three lines, by nothing but what the page shows and hints.
fn plan_reply(tab: BrowserTab) -> [Text; 3] {
  advice = tab.texts(css(".next"))[0]
  if advice.starts_with("To ask") {
    named = Image.all.filter(image => advice.contains(image.name))
    return ["and, but…", named[0].name, named[1].name]
  }

  hoped = hinted(hint(tab)) else panic("no hint")
  echo = tab.texts(css(".gloss b"))[0]
  if image_meaning(tab, hoped.name) is some(word) { return [echo, "and, but…", word] }
  [echo, image_meaning(tab, "") else panic("no image is free"), hoped.name]
}

test "someone who follows the page's own advice comes to a meeting" {
  set_time_limit(120s)
  tab = open_tab("/")
  tab.click("Katauta, 5–7–7")
  tab.click("Lift the stone")
  while tab.count(css(".finale")) == 0 {
    expect tab.texts(css(".letter .verse p")).map(line => phrase_named(line).syllables) == [5, 7, 7]
    for line, name in plan_reply(tab) { add_line(tab, name, [5, 7, 7][line]) }
    tab.click("Leave it under the stone")
  }

  expect tab.texts(css("h1")) == ["A meeting"]
}

test "a saved poem that breaks its pattern is never shown" {
  tab = open_midway(["moth heron sorrow"])
  expect tab.is_visible("The first night")
  load(tab, saved_text(tab).replace(`"syllables":7`, `"syllables":6`))
  expect tab.is_visible("Lift the stone")
}

test "a saved exchange that answers a reply you never wrote is set aside" {
  damaged =
    on_desk(SavedExchange { ..saved_midway(["moth heron sorrow"]), answered: Feeling.comfort })
  tab = open_save(damaged)
  tab.click("Lift the stone")
  expect tab.texts(css("h1")) == ["The first night"]
  kept = json.decode<Keepsakes>(saved_text(tab))
  expect kept.unread == [json.parse(damaged).at("desk").json()]
}

test "an exchange that was saved before answers were kept is still loaded" {
  tab = open_earlier_save(["fox - doubt", "fox - wonder", "moth heron sorrow"])
  expect not saved_text(tab).contains("answered")
  expect tab.texts(css(".letter .margin p")) == ["Their poem ends on sorrow. Hint"]
}

// The page may not have written what it finds saved, so the fields needn't agree with each other.
test "a saved exchange is either set aside, or shown and bound without a panic" {
  set_time_limit(120s)
  tab = open_tab("/")
  meeting = Ending.meeting(Meeting { place: :fox, hour: :fox, proposer: :you })
  for size in [0, 1, 2, 3, 17, 19, 21] {
    blank = saved_midway(List.filled(size, "- - -"), closeness: 0).under_earlier_rules()
    for ending in [none, some(Ending.farewell(:moonset)), some(meeting)] {
      for answered in [none, some(Feeling.comfort)] {
        load(tab, on_desk(SavedExchange {
          ..blank,
          ending: some(ending),
          answered: some(answered),
        }))

        is_possible = match size {
          1 => answered is none
          3 | 17 => true
          19 => ending is not none
          else => false
        }

        expect tab.is_visible("Lift the stone") == not is_possible
        if not is_possible { continue }
        tab.click(if ending is none { "The book so far" } else { "Open the book" })
        tab.click("Glossary")
        tab.click("Previous page")
        tab.click("Download")
        expect tab.texts(css(".folio")) == ["Poem {size} · Theirs"]
      }
    }
  }
}

test "pressing things at random breaks nothing" {
  set_time_limit(120s)
  tab = open_earlier_save(bell_and_pine + ["moth fox gladness"], closeness: 15)
  tab.run_random_steps(150)
}
