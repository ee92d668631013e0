// What the page keeps, between visits and tabs, and when a save is damaged or from an earlier
// version.
import json
import test_tabs { BrowserTab, css, open_tab }
import ./clues { clue }
import ./playing {
  draft_lines, hint, learned_lines, leave, load, on_desk, open_earlier_save, open_midway, open_save,
  saved_text, write,
}
import ./rules/ending { Ending, Meeting }
import ./rules/games { play }
import ./rules/phrase { Feeling }
import ./rules/saves { SavedExchange, saved_midway }

test "a half-written reply outlasts a reload, and two tabs work on the same one" with test_tabs {
  tab = open_midway(["moth heron sorrow"])
  write(tab, ["gray heron"])
  tab.reload()
  other = open_tab("/")
  write(other, ["at dusk", "the pine combs mist from the air"])
  write(tab, ["you are not alone"])
  expect draft_lines(other)
    == ["gray heron at dusk", "the pine combs mist from the air", "you are not alone"]

  other.click(leave)
  expect tab.texts(css("h1")) == ["The second night"] and tab.is_disabled(leave)
}

// Returns three finished books, and then a desk with a draft on it, each as it is saved.
fn saved_pieces() -> List<Text> {
  books = [u32(1), 2, 3].map(seed => {
    desks = play(:nurse, :haiku, 0, seed)
    json.encode(desks[desks.size - 1].exchange)
  })

  books + [json.encode(play(:nurse, :haiku, 4, 4)[1])]
}

fn save_of(pieces: [Text]) -> Text {
  "\{\"desk\":{pieces[3]},\"shelf\":[{pieces[..3].join(",")}]\}"
}

test "what an earlier version saved is carried on with, and doesn't come back over later work"
    with test_tabs {
  tab = open_save(save_of(saved_pieces()), area: :local)
  other = open_tab("/")
  expect tab.is_visible("The second night") and not draft_lines(tab).has("")
  tab.click(leave)
  expect other.is_visible("The third night")
  tab.reload()
  expect tab.is_visible("The third night")

  tab.click("Start over")
  tab.click("Give them up")
  tab.reload()
  expect tab.count(css(".shelf li")) == 3
}

// An earlier version saved these four books, so don't make them afresh. The oldest first, they have
// a yes that says parting, a farewell that says promise, a yes that turns the hour's image, and a
// last poem of the stranger's that turns the place's.
const old_shelf: Str = embed "old_shelf.json"

// Opens one of the old books, counting from the oldest.
fn open_old_book(number: Int) -> BrowserTab {
  tab = open_save(old_shelf)
  expect tab.count(css(".shelf li")) == 4 and tab.count(css(".unread")) == 0
  tab.click(css(".shelf li:nth-child({5 - number}) button"))
  tab
}

test "books that ended under earlier rules are read just as they were saved" {
  kept = read_saved(old_shelf) else panic("nothing was read")
  expect kept.unread == []
  expect json.encode(kept.shelf) == json.parse(old_shelf).at("shelf").json()
}

test "an old meeting that came from parting, and an old farewell that promises, open as they were"
    with test_tabs {
  (number, glossary, footnote, outcome) = each(
    (
      1,
      "bell longing 1, heron gladness 5, moth parting 4, pine promise 2",
      "bell: longing · heron: gladness",
      "But the bell was longing and the pine was a promise, so as the night bell fades",
    ),
    (
      2,
      "bell longing 1, bridge parting 19, moth doubt 18, pine promise 2",
      "pine: promise · bridge: parting",
      "The moon has grown too thin",
    ),
  )
  tab = open_old_book(number)
  tab.click("Glossary")
  (images, meanings) = (tab.texts(css(".definition h3")), tab.texts(css(".definition h3 + p")))
  listed =
    List.filled_by(images.size, at => "{images[at]} {meanings[at].replace(", from poem", "")}")
  expect listed.join(", ") == glossary
  tab.click("Previous page")
  expect tab.texts(css(".footnote")) == [footnote] and tab.has_text(css(".afterword"), outcome)
}

test "an old book whose place or hour was turned names the poem that proposed them" with test_tabs {
  (number, poem) = each((3, 3), (4, 11))
  tab = open_old_book(number)
  tab.click("Glossary")
  tab.click("Previous page")
  expect tab.has_text(css(".afterword"), "But in poem {poem} the bell was longing and the pine was")
}

// The last version in which every stranger hoped alike saved this, so don't make it afresh. It is
// the baker's third night, and poems 1 and 5 both end on sorrow.
const old_desk: Str = embed "old_desk.json"

test "an old save's books gain no page, and its exchange learns only from its next reply"
    with test_tabs {
  tab = open_save(old_shelf.replace(`{"shelf"`, `{"desk":` + old_desk + `,"shelf"`))
  tab.click("Your shelf")
  for number in 1..=4 {
    tab.click(css(".shelf li:nth-child({number}) button"))
    expect learned_lines(tab) == []
    tab.click("Close")
  }

  tab.click("Back to your poem")
  expect tab.is_visible("The third night") and draft_lines(tab) == ["a paper lantern", "", ""]
  expect tab.texts(css(".progress > *"))[..2]
    == ["The moonbow 10 of 15", "It grows when you take up their images, and meet their hopes."]
  expect hint(tab) == clue(:baker, :sorrow)

  playing.send(tab, ["the falls talk on in the dark", "I will not vanish"])
  tab.reload()
  expect tab.texts(css(".progress h2")) == ["The moonbow 10 of 15"]
  tab.click("The book so far")
  expect learned_lines(tab) == ["After sorrow, they hoped for comfort. You missed it in poem 6."]
  kept = read_saved(saved_text(tab))
  expect kept?.unread == [] and kept?.shelf == read_saved(old_shelf)?.shelf
}

test "an exchange that was saved before answers were kept is still loaded" with test_tabs {
  tab = open_earlier_save(["fox - doubt", "fox - wonder", "moth heron sorrow"])
  expect not saved_text(tab).contains("answered")
  expect tab.texts(css(".letter .margin p")) == ["Their poem ends on sorrow. Hint"]
}

test "a saved poem that breaks its pattern is never shown" with test_tabs {
  tab = open_midway(["moth heron sorrow"])
  expect tab.is_visible("The first night")
  load(tab, saved_text(tab).replace(`"syllables":7`, `"syllables":6`))
  expect tab.is_visible("Lift the stone")
}

test "a saved exchange that answers a reply you never wrote is set aside" with test_tabs {
  damaged =
    on_desk(SavedExchange { ..saved_midway(["moth heron sorrow"]), answered: Feeling.comfort })
  tab = open_save(damaged)
  tab.click("Lift the stone")
  expect tab.texts(css("h1")) == ["The first night"]
  kept = json.decode<Keepsakes>(saved_text(tab))
  expect kept.unread == [json.parse(damaged).at("desk").json()]
}

// The page may not have written what it finds saved, so the fields needn't agree with each other.
test "a saved exchange is either set aside, or shown and bound without a panic" with test_tabs {
  set_time_limit(120s)
  tab = open_tab("/")
  meeting = Ending.meeting(Meeting { place: :fox, hour: :fox, proposer: :you })
  for size in [0, 1, 2, 3, 17, 19, 21] {
    blank = saved_midway(List.filled(size, "- - -"), closeness: 0).under_earlier_rules()
    for ending in [none, some(Ending.farewell(:moonset)), some(meeting)] {
      for answered in [none, some(Feeling.comfort)] {
        load(tab, on_desk(SavedExchange {
          ..blank,
          ending: some(ending),
          answered: some(answered),
        }))

        is_possible = match size {
          1 => answered is none
          3 | 17 => true
          19 => ending is not none
          else => false
        }

        expect tab.is_visible("Lift the stone") == not is_possible
        if not is_possible { continue }
        tab.click(if ending is none { "The book so far" } else { "Open the book" })
        tab.click("Glossary")
        tab.click("Previous page")
        tab.click("Download")
        expect tab.texts(css(".folio")) == ["Poem {size} · Theirs"]
      }
    }
  }
}

test "a damaged exchange on the desk doesn't empty the shelf" with test_tabs {
  var pieces = saved_pieces()
  pieces[3] = pieces[3].replace(`"haiku"`, `"whisper"`)
  tab = open_save(save_of(pieces))
  expect tab.count(css(".shelf li")) == 3
}

type Harm = Int where 0 <= it < 4

const damage: [(Str, Str)] = [
  (`"haiku"`, `"whisper"`),
  (`"nurse"`, `"miller"`),
  (`"closeness":`, `"closeness":99`),
  (`"poems":`, `"verses":`),
]

fn damaged_pieces(harms: [Harm?; 4]) -> List<Text> {
  var pieces = saved_pieces()
  for at, harm in harms {
    if harm is some(kind) {
      pieces[at] = pieces[at].replace(damage[kind].0, damage[kind].1)
    }
  }

  pieces
}

test "whichever pieces are damaged, the others are read, and the damaged ones are kept" (
  harms: [Harm?; 4],
) {
  pieces = damaged_pieces(harms)
  kept = read_saved(save_of(pieces)) else panic("nothing was read")
  expect kept.desk.map(it => json.encode(it))
    == if harms[3] is none { some(pieces[3]) } else { none }
  expect kept.shelf.map(book => json.encode(book))
    == [0, 1, 2].filter(at => harms[at] is none).map(at => pieces[at])
  expect kept.unread == [3, 0, 1, 2].filter(at => harms[at] is not none).map(at => pieces[at])
  expect read_saved(json.encode(kept)) == kept
}

test "the page shows what is sound, tells of what is damaged, and keeps it through later saves"
    with test_tabs {
  set_time_limit(120s)
  harms: [Harm?; 4] = each(
    [none, none, none, none],
    [none, some(1), none, none],
    [none, none, none, some(2)],
    [some(0), some(1), some(2), some(3)],
  )
  pieces = damaged_pieces(harms)
  tab = open_save(save_of(pieces))
  expect tab.is_visible("The second night") == (harms[3] is none)
  if harms[3] is not none { tab.click("Lift the stone") }
  tab.click("Start over")
  tab.click("Give them up")
  tab.reload()

  expect tab.count(css(".shelf li")) == harms[..3].count(harm => harm is none)
  expect tab.count(css(".unread")) == if harms.any(harm => harm is not none) { 1 } else { 0 }
  text = saved_text(tab)
  for at, harm in harms { expect harm is none or text.contains(json.quote(pieces[at])) }
}
