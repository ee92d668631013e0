// What is in sight during a night, and where, in windows of each size.
import test_tabs { BrowserTab, css, open_tab }
import ../playing {
  draft_lines, full_draft, leave, load, on_desk, open_at, open_midway, send, set_window, write,
}
import ../rules/phrase { Feeling }
import ../rules/samples { bell_and_pine }
import ../rules/saves { SavedExchange, saved_midway }
import ./measuring { foot_of, is_in_sight, top_of }

with test_tabs

const first_line: [Str] = ["white plum", "a young fox"]

// Scrolls until an element is just above `foot`.
fn scroll_to_foot(tab: BrowserTab, target: Str, foot: F64) {
  tab.scroll_by(css(".draft .slip"), 0.0, foot_of(tab, target) + 2.0 - foot)
}

fn foot_of_draft(tab: BrowserTab) -> F64 { foot_of(tab, css(".draft .slip")) }

fn height_of_footer(tab: BrowserTab) -> F64 {
  tab.bounding_box(css(".evening > footer")).height.ceil()
}

fn top_of_footer(tab: BrowserTab) -> F64 { top_of(tab, css(".evening > footer")) }

const night_sheet: Str = embed "night.css"
const draft_sheet: Str = embed "draft.css"
const tray_sheet: Str = embed "tray.css"

// Returns the query that follows a sheet's comment about phones.
fn phone_query(sheet: Str) -> Text? {
  Text(
    try (try sheet.cut_text("/* Phone:").1).lines().first_where(line => line.starts_with("@media"))
  )
}

test "every sheet means the same by a phone" {
  query = phone_query(night_sheet) else panic("night.css has no query for a phone")
  expect phone_query(draft_sheet) == query and phone_query(tray_sheet) == query
}

test "on a phone, the draft is pinned only if that leaves room for the phrases" {
  set_time_limit(120s)
  (width, height, is_pinned) =
    each((539, 450, true), (539, 449, false), (540, 270, true), (540, 269, false))
  tab = open_at(width, height)
  tab.scroll_by(css(".tray"), 0.0, top_of(tab, css(".tray")))
  expect (top_of(tab, css(".draft .slip")) >= 0.0) == is_pinned
}

test "the layout changes at each of its edges" {
  set_time_limit(120s)
  (width, height, poems, tabs_in_first_row) = each(
    (720, 900, "stacked", 5),
    (721, 900, "side by side", 10),
    (1020, 500, "stacked", 10),
    (1020, 501, "side by side", 10),
    (1021, 500, "side by side", 10),
    (540, 400, "stacked", 10),
    (539, 400, "stacked", 5),
  )
  tab = open_at(width, height)
  [theirs, yours] = tab.bounding_boxes(css(".slip")) else panic("there should be two poems")
  expect (yours.y >= theirs.y + theirs.height) == (poems == "stacked")
  expect (yours.x >= theirs.x + theirs.width) == (poems == "side by side")

  tabs = tab.bounding_boxes(css("[role=tab]"))
  expect tabs.count(box => box.y == tabs[0].y) == tabs_in_first_row
}

test "every screen fits a phone" {
  set_time_limit(120s)
  tab = open_tab("/")
  tab.resize(360, 720)
  expect not tab.overflows_horizontally(css("html"))
  tab.click("Lift the stone")
  write(tab, ["the water goes on", "moonlight bending through the spray"])
  expect not tab.overflows_horizontally(css("html"))
  tab.click("The book so far")
  expect not tab.overflows_horizontally(css(".book"))
}

test "on a phone, the last of the small words lands in sight, with or without the browser's bars" {
  set_time_limit(120s)
  height = each(700, 540)
  tab = open_at(390, height, draft: first_line)
  tab.click(css("[role=tab]:last-child"))
  scroll_to_foot(tab, css(".phrase:last-child"), F64(height))
  expect is_in_sight(tab, css(".phrase:last-child"), foot_of_draft(tab), F64(height))

  tab.click(css(".phrase:last-child"))
  expect draft_lines(tab) == ["white plum a young fox", "a pale bow over the pool", ""]
  expect is_in_sight(tab, css(".line"), 0.0, F64(height))
}

test "at 390 by 700, the three lines, every tab and all of a tab's phrases are in sight at once" {
  set_time_limit(120s)
  tab = open_at(390, 700, draft: first_line)
  for number in 1..=tab.count(css("[role=tab]")) {
    tab.click(css("[role=tab]:nth-child({number})"))
    scroll_to_foot(tab, css(".phrase:last-child"), 700.0)
    expect is_in_sight(tab, css(".line"), 0.0, 700.0)
    expect is_in_sight(tab, css(".tray button"), foot_of_draft(tab), 700.0)
  }
}

// The footer is pinned to the foot of the window once a draft is full, and hides what is under it.
test "at 390 by 700, they are in sight with a full draft too, above the button that leaves it" {
  set_time_limit(120s)
  tab = open_at(390, 700, draft: first_line)
  write(tab, ["the falls talk on in the dark", "the water goes on"])
  foot = 700.0 - height_of_footer(tab)
  for number in 1..=tab.count(css("[role=tab]")) {
    tab.click(css("[role=tab]:nth-child({number})"))
    scroll_to_foot(tab, css(".phrase:last-child"), foot)
    expect is_in_sight(tab, css(".line"), 0.0, foot)
      and is_in_sight(tab, css(".primary"), 0.0, 700.0)
    expect is_in_sight(tab, css(".tray button"), foot_of_draft(tab), foot)
  }
}

test "at 390 by 700, the longest label and both buttons share one row without touching" {
  set_time_limit(120s)
  tab = open_midway(List.filled(17, "moth fox sorrow"[..]))
  set_window(tab, 390, 700)
  write(tab, ["white plum", "a young fox", "the falls talk on in the dark", "the water goes on"])
  expect tab.texts(css(".draft header > *")) == ["Poem 18 · Yours", "Swap first and last", "Clear"]
  row = tab.bounding_boxes(css(".draft header > *"))
  expect row.all(box => box.y == row[0].y and box.height < 26.0)
  for at in 1..row.size { expect row[at].x >= row[at - 1].x + row[at - 1].width + 8.0 }
  expect not tab.overflows_horizontally(css(".draft header"))
}

test "on a phone, the draft doesn't hide the tab that the keyboard goes to" {
  set_time_limit(120s)
  tab = open_at(390, 540, draft: first_line)
  tab.click(css("[role=tab]:last-child"))
  scroll_to_foot(tab, css(".phrase:last-child"), 540.0)
  tab.press("home")
  expect tab.is_focused(css("[role=tab]:first-child"))
  expect is_in_sight(tab, css("[role=tab]:first-child"), foot_of_draft(tab), 540.0)
}

test "on a phone held sideways, your lines are in sight with the last phrase, and then theirs" {
  set_time_limit(120s)
  (width, height) = each((844, 390), (667, 375))
  tab = open_at(width, height, draft: full_draft[..2])
  tab.click(css("[role=tab]:last-child"))
  scroll_to_foot(tab, css(".phrase:last-child"), F64(height))
  expect is_in_sight(tab, css(".line"), 0.0, F64(height))

  send(tab, full_draft[2..])
  expect tab.texts(css(".letter h2")) == ["Poem 3 · Theirs"]
  expect is_in_sight(tab, css(".verse p"), 0.0, F64(height))
}

// The other phrases lie between the first and the last, so they can be brought there too.
test "on any phone held sideways, each tab's phrases come into sight with your lines, uncovered" {
  set_time_limit(120s)
  (width, height) = each((844, 390), (667, 375), (568, 320), (956, 440))
  lines = each(2, 3)
  tab = open_at(width, height, draft: full_draft[..lines])
  foot = F64(height) - if lines == 3 { height_of_footer(tab) } else { 0.0 }
  for number in 1..=tab.count(css("[role=tab]")) {
    tab.click(css("[role=tab]:nth-child({number})"))
    for phrase in [css(".phrase:first-child"), css(".phrase:last-child")] {
      scroll_to_foot(tab, phrase, foot)
      expect is_in_sight(tab, css(".line"), 0.0, foot)
      expect is_in_sight(tab, phrase, foot_of_draft(tab), foot)
    }
  }
}

test "at any size, their answer is in sight without a scroll, even if it is their last" {
  set_time_limit(120s)
  (width, height) =
    each((844, 390), (667, 375), (568, 320), (390, 540), (390, 700), (960, 540), (1366, 768))
  poems = each(1, 17)
  tab = open_midway(List.filled(poems, "moth fox sorrow"[..]))
  set_window(tab, width, height)
  send(tab, full_draft)
  expect tab.is_visible("Poem {poems + 2} · Theirs")
  expect is_in_sight(tab, css(".verse p"), 0.0, F64(height))
}

// The crowded night has a long clue, and many images to make notes about in both poems.
fn open_on_laptop(is_crowded: Bool) -> BrowserTab {
  tab = open_midway(["moth fox sorrow"])
  if is_crowded {
    saved =
      saved_midway(bell_and_pine + ["moth+fox bell+heron doubt"], closeness: 8, stranger: :nurse)
    load(tab, on_desk(SavedExchange { ..saved, answered: Feeling.gladness }))
    write(tab, ["a fox", "a moth", "a pine", "a bell", "white plum", "gray heron"])
  }

  set_window(tab, 1366, 768)
  tab.click("Hint")
  tab
}

test "at 1366 by 768, all of the button that leaves a poem is in sight on every tab" {
  set_time_limit(120s)
  is_crowded = each(false, true)
  tab = open_on_laptop(is_crowded)
  for number in 1..=tab.count(css("[role=tab]")) {
    tab.click(css("[role=tab]:nth-child({number})"))
    tab.scroll_by(css("h1"), 0.0, -1000.0)
    expect foot_of(tab, leave) <= 768.0

    // Only long notes leave any phrase to scroll for.
    if is_crowded { tab.scroll_by(css("h1"), 0.0, 1000.0) }
    expect foot_of(tab, css(".phrases")) <= top_of_footer(tab)
  }
}

test "at 1366 by 768, that button doesn't hide the phrase that the keyboard goes to" {
  set_time_limit(120s)
  tab = open_on_laptop(true)
  tab.click(css("[role=tab]:last-child"))
  tab.focus(css(".phrase:first-child"))
  for number in 2..=tab.count(css(".phrase")) {
    tab.press("tab")
    phrase = css(".phrase:nth-child({number})")
    expect tab.is_focused(phrase) and foot_of(tab, phrase) <= top_of_footer(tab)
  }
}
