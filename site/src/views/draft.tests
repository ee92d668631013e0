import test_tabs { BrowserTab, css, open_tab, wait }
import ../playing { draft_lines, full_draft, leave, open_at, open_midway, send, set_window, write }
import ./measuring { foot_of, is_in_sight }

with test_tabs

test "a reply can be left only when every line has its syllables" {
  tab = open_midway(["moth heron sorrow"])
  write(tab, ["gray heron", "at dusk", "a pine", "you are not alone", "under the stone"])
  expect draft_lines(tab) == ["gray heron at dusk", "a pine you are not alone", "under the stone"]
  expect tab.is_visible("Line 3: 4 of 5 syllables") and tab.count(css(".drop.filled")) == 16
  expect tab.is_disabled(leave)

  send(tab, ["still"])
  expect tab.texts(css("h1")) == ["The second night"] and tab.is_focused(css("h1"))
  expect draft_lines(tab) == ["", "", ""] and tab.is_disabled(leave)
}

test "the chosen pattern sets the length of each line" {
  tab = open_tab("/")
  tab.click("Whisper, 3–5–3")
  tab.click("Lift the stone")
  expect tab.is_visible("Line 1: 0 of 3 syllables") and tab.is_visible("Line 2: 0 of 5 syllables")
  expect tab.count(css(".drop")) == 11
  expect tab.count(css(".phrase[aria-disabled=true]")) == 3
}

test "a phrase goes on the line that you choose, and can be taken back" {
  tab = open_midway(["moth heron sorrow"])
  tab.click("Line 3: 0 of 5 syllables")
  write(tab, ["a fox", "in the spray", "a bell"])
  expect draft_lines(tab) == ["a bell", "", "a fox in the spray"]

  tab.click("Take back “a fox”")
  write(tab, ["again"])
  expect draft_lines(tab) == ["a bell", "", "in the spray again"]
  tab.click("Clear")
  expect draft_lines(tab) == ["", "", ""]
}

test "a double click takes back only the phrase that it was aimed at" {
  tab = open_midway(["moth heron sorrow"])
  write(tab, ["a fox", "a moth"])
  tab.double_click("Take back “a fox”")
  expect draft_lines(tab) == ["a moth", "", ""]
  wait(1s)
  tab.click("Take back “a moth”")
  expect draft_lines(tab) == ["", "", ""]
}

// Whichever of these goes, a wider, a narrower or the same phrase slides into its place, or none.
const crowded_line: [Str] = ["gray heron", "and", "and", "a fox"]

fn open_crowded_line() -> BrowserTab {
  tab = open_midway(["moth heron sorrow"])
  tab.set_reduced_motion(true)
  tab.click("Line 2: 0 of 7 syllables")
  write(tab, crowded_line)
  tab
}

fn placed(at: Int) -> Text { css(".placed:nth-child({at + 1})") }

test "a double click on any phrase of a line leaves all the others" {
  set_time_limit(120s)
  at = each(0..crowded_line.size)
  tab = open_crowded_line()
  tab.double_click(placed(at))
  expect draft_lines(tab) == ["", (crowded_line[..at] + crowded_line[at + 1..]).join(" "), ""]
}

test "two separate presses take back two, by mouse, finger or keyboard" {
  set_time_limit(120s)
  way = each("mouse", "finger", "enter", "space")
  tab = open_crowded_line()
  tab.focus(placed(0))
  for _ in 0..2 {
    match way {
      "mouse" => tab.click(placed(0))
      "finger" => {
        tab.tap(placed(0))
        wait(1s)
      }
      else => tab.press(way)
    }
  }

  expect draft_lines(tab) == ["", "and a fox", ""]
}

test "the tray says why nothing can be added" {
  tab = open_midway(["moth heron sorrow"])
  write(tab, ["I am sorry, friend"])
  expect tab.texts(css(".obstacle"))
    == ["A reply says only one feeling plainly. Let images say the rest."]

  write(tab, ["a heron in the shallows", "the heron lifts"])
  expect tab.has_text(css(".obstacle"), "None of these fits")
  write(tab, ["now"])
  expect tab.has_text(css(".obstacle"), "Your poem is full")
}

test "each image's tab shows what it means now" {
  tab = open_midway(["heron - doubt", "fox - wonder", "moth heron sorrow"])
  expect tab.texts(css(".meaningful .name")) == ["heron", "fox"]
  expect tab.texts(css(".meaningful small")) == ["sorrow", "wonder"]
}

test "a half-written reply outlasts a reload, and two tabs work on the same one" {
  tab = open_midway(["moth heron sorrow"])
  write(tab, ["gray heron"])
  tab.reload()
  other = open_tab("/")
  write(other, ["at dusk", "the pine combs mist from the air"])
  write(tab, ["you are not alone"])
  expect draft_lines(other)
    == ["gray heron at dusk", "the pine combs mist from the air", "you are not alone"]

  other.click(leave)
  expect tab.texts(css("h1")) == ["The second night"] and tab.is_disabled(leave)
}

fn gap_between(tab: BrowserTab, selector: Str) -> F64 {
  [left, right] = tab.bounding_boxes(css(selector)) else panic("there should be two phrases")
  right.x - left.x - left.width
}

test "phrases that share a line are two word spaces apart, with nothing put between them" {
  set_time_limit(120s)
  (width, type_size) = each((390, 17.6), (1366, 20.8))
  two_spaces = 2.0 * 0.32 * type_size  // A wide typeface's space is 0.32 em.
  tab = open_at(width, 700, draft: ["white plum", "a young fox"])
  expect gap_between(tab, ".placed") >= two_spaces

  send(tab, ["the falls talk on in the dark", "the water goes on"])
  tab.click("The book so far")
  tab.click("Previous page")
  tab.click("Previous page")
  expect gap_between(tab, "#poem-1 .verse p:first-child > span") >= two_spaces
  expect tab.texts(css("#poem-1 .verse p"))[0] == "white plum a young fox"

  tab.click("Download")
  book = tab.downloads()[0].text()
  expect book.contains(`<p>white plum<span class="pause"> </span>a young fox<br>`)
  expect book.contains(`.pause { word-spacing: 0.55em }`)
}

const first_line: [Str] = ["white plum", "a young fox"]

// Scrolls until an element is just above `foot`.
fn scroll_to_foot(tab: BrowserTab, target: Str, foot: F64) {
  tab.scroll_by(css(".draft .slip"), 0.0, foot_of(tab, target) + 2.0 - foot)
}

fn foot_of_draft(tab: BrowserTab) -> F64 { foot_of(tab, css(".draft .slip")) }

fn height_of_footer(tab: BrowserTab) -> F64 {
  tab.bounding_box(css(".evening > footer")).height.ceil()
}

test "on a phone, the last of the small words lands in sight, with or without the browser's bars" {
  set_time_limit(120s)
  height = each(700, 540)
  tab = open_at(390, height, draft: first_line)
  tab.click(css("[role=tab]:last-child"))
  scroll_to_foot(tab, css(".phrase:last-child"), F64(height))
  expect is_in_sight(tab, css(".phrase:last-child"), foot_of_draft(tab), F64(height))

  tab.click(css(".phrase:last-child"))
  expect draft_lines(tab) == ["white plum a young fox", "a pale bow over the pool", ""]
  expect is_in_sight(tab, css(".line"), 0.0, F64(height))
}

test "at 390 by 700, the three lines, every tab and all of a tab's phrases are in sight at once" {
  set_time_limit(120s)
  tab = open_at(390, 700, draft: first_line)
  for number in 1..=tab.count(css("[role=tab]")) {
    tab.click(css("[role=tab]:nth-child({number})"))
    scroll_to_foot(tab, css(".phrase:last-child"), 700.0)
    expect is_in_sight(tab, css(".line"), 0.0, 700.0)
    expect is_in_sight(tab, css(".tray button"), foot_of_draft(tab), 700.0)
  }
}

// The footer is pinned to the foot of the window once a draft is full, and hides what is under it.
test "at 390 by 700, they are in sight with a full draft too, above the button that leaves it" {
  set_time_limit(120s)
  tab = open_at(390, 700, draft: first_line)
  write(tab, ["the falls talk on in the dark", "the water goes on"])
  foot = 700.0 - height_of_footer(tab)
  for number in 1..=tab.count(css("[role=tab]")) {
    tab.click(css("[role=tab]:nth-child({number})"))
    scroll_to_foot(tab, css(".phrase:last-child"), foot)
    expect is_in_sight(tab, css(".line"), 0.0, foot)
      and is_in_sight(tab, css(".primary"), 0.0, 700.0)
    expect is_in_sight(tab, css(".tray button"), foot_of_draft(tab), foot)
  }
}

test "on a phone held sideways, your lines are in sight with the last phrase, and then theirs" {
  set_time_limit(120s)
  (width, height) = each((844, 390), (667, 375))
  tab = open_at(width, height, draft: full_draft[..2])
  tab.click(css("[role=tab]:last-child"))
  scroll_to_foot(tab, css(".phrase:last-child"), F64(height))
  expect is_in_sight(tab, css(".line"), 0.0, F64(height))

  send(tab, full_draft[2..])
  expect tab.texts(css(".letter h2")) == ["Poem 3 · Theirs"]
  expect is_in_sight(tab, css(".verse p"), 0.0, F64(height))
}

// The other phrases lie between the first and the last, so they can be brought there too.
test "on any phone held sideways, each tab's phrases come into sight with your lines, uncovered" {
  set_time_limit(120s)
  (width, height) = each((844, 390), (667, 375), (568, 320), (956, 440))
  lines = each(2, 3)
  tab = open_at(width, height, draft: full_draft[..lines])
  foot = F64(height) - if lines == 3 { height_of_footer(tab) } else { 0.0 }
  for number in 1..=tab.count(css("[role=tab]")) {
    tab.click(css("[role=tab]:nth-child({number})"))
    for phrase in [css(".phrase:first-child"), css(".phrase:last-child")] {
      scroll_to_foot(tab, phrase, foot)
      expect is_in_sight(tab, css(".line"), 0.0, foot)
      expect is_in_sight(tab, phrase, foot_of_draft(tab), foot)
    }
  }
}

test "at any size, their answer is in sight without a scroll, even if it is their last" {
  set_time_limit(120s)
  (width, height) =
    each((844, 390), (667, 375), (568, 320), (390, 540), (390, 700), (960, 540), (1366, 768))
  poems = each(1, 17)
  tab = open_midway(List.filled(poems, "moth fox sorrow"[..]))
  set_window(tab, width, height)
  send(tab, full_draft)
  expect tab.is_visible("Poem {poems + 2} · Theirs")
  expect is_in_sight(tab, css(".verse p"), 0.0, F64(height))
}

test "at 390 by 700, the longest label and both buttons share one row without touching" {
  set_time_limit(120s)
  tab = open_midway(List.filled(17, "moth fox sorrow"[..]))
  set_window(tab, 390, 700)
  write(tab, ["white plum", "a young fox", "the falls talk on in the dark", "the water goes on"])
  expect tab.texts(css(".draft header > *")) == ["Poem 18 · Yours", "Swap first and last", "Clear"]
  row = tab.bounding_boxes(css(".draft header > *"))
  expect row.all(box => box.y == row[0].y and box.height < 26.0)
  for at in 1..row.size { expect row[at].x >= row[at - 1].x + row[at - 1].width + 8.0 }
  expect not tab.overflows_horizontally(css(".draft header"))
}

test "on a phone, the draft doesn't hide the tab that the keyboard goes to" {
  set_time_limit(120s)
  tab = open_at(390, 540, draft: first_line)
  tab.click(css("[role=tab]:last-child"))
  scroll_to_foot(tab, css(".phrase:last-child"), 540.0)
  tab.press("home")
  expect tab.is_focused(css("[role=tab]:first-child"))
  expect is_in_sight(tab, css("[role=tab]:first-child"), foot_of_draft(tab), 540.0)
}
