// A night's heading, and the two buttons in its footer: leaving a poem, and "Start over".
import test_tabs { BoundingBox, BrowserTab, css, open_tab, wait }
import ../playing {
  draft_lines, full_draft, leave, look_up, open_at, open_midway, send, tap_at, write,
}
import ../rules/samples { bell_and_pine }
import ./measuring { middle }

with test_tabs

test "the fifth night has a full moon, and its own trace of the stranger" {
  tab = open_midway(List.filled(9, "moth heron sorrow"))
  expect tab.texts(css("hgroup > *"))
    == ["The fifth night", "It is tied with a length of kitchen string."]
  expect tab.attribute(css(".moon"), "d") == "M0 -34A34 34 0 0 1 0 34A34.0 34 0 0 1 0 -34"
}

test "a reply can be left only when every line has its syllables" {
  tab = open_midway(["moth heron sorrow"])
  write(tab, ["gray heron", "at dusk", "a pine", "you are not alone", "under the stone"])
  expect draft_lines(tab) == ["gray heron at dusk", "a pine you are not alone", "under the stone"]
  expect tab.is_visible("Line 3: 4 of 5 syllables") and tab.count(css(".drop.filled")) == 16
  expect tab.is_disabled(leave)

  send(tab, ["still"])
  expect tab.texts(css("h1")) == ["The second night"] and tab.is_focused(css("h1"))
  expect draft_lines(tab) == ["", "", ""] and tab.is_disabled(leave)
}

test "starting over asks first" {
  tab = open_midway(bell_and_pine + ["moth fox gladness"])
  tab.click("Start over")
  tab.click("Keep writing")
  expect tab.texts(css("h1")) == ["The second night"]
  tab.click("Start over")
  tab.click("Give them up")
  expect tab.is_visible("Lift the stone")
}

test "a question left open in one tab can't give up an exchange begun in another" {
  tab = open_midway(bell_and_pine + ["moth fox gladness"])
  tab.click("Start over")
  other = open_tab("/")
  other.click("Start over")
  other.click("Give them up")
  other.click("Lift the stone")

  tab.click("Give them up")
  expect tab.texts(css("h1")) == ["The first night"]
}

fn is_still_a_draft(tab: BrowserTab) -> Bool {
  tab.texts(css("h1")) == ["The first night"]
    and tab.count(css(".drop.filled")) == 17
    and tab.count(css("dialog[open]")) == 0
}

// On a narrow screen, the button that leaves a poem appears over the phrase that finished it.
test "more taps on the phrase that finished a draft don't leave it, but a later one does" {
  set_time_limit(120s)
  tab = open_at(390, 700, draft: full_draft[..2])
  phrase = look_up(tab, full_draft[2])
  tab.scroll_by(css(".tray"), 0.0, middle(tab.bounding_box(phrase)).1 - 670.0)
  (x, y) = middle(tab.bounding_box(phrase))
  tap_at(tab, x, y)
  expect tab.bounding_box(leave).overlaps(BoundingBox { x, y, width: 1.0, height: 1.0 })
  for _ in 0..2 {
    wait(500ms)
    tap_at(tab, x, y)
    expect is_still_a_draft(tab)
  }

  wait(2s)
  tap_at(tab, x, y)
  expect tab.texts(css("h1")) == ["The second night"]
}

// Scrolls a phrase that would finish the draft to where this button will be pinned, and returns a
// point that is in both.
fn line_up_under(tab: BrowserTab, button: Str, height: Int) -> (F64, F64) {
  (box, footer) = (tab.bounding_box(button), tab.bounding_box(css(".evening > footer")))
  y = F64(height) - (footer.y + footer.height - middle(box).1)
  for number in 1..=10 {
    tab.click(css("[role=tab]:nth-child({number})"))
    for phrase in tab.bounding_boxes(css(".phrase[aria-label$=', 5 syllables']")) {
      left = max(phrase.x, box.x)
      right = min(phrase.x + phrase.width, box.x + box.width)
      if right - left < 40.0 { continue }
      tab.scroll_by(css(".tray"), 0.0, middle(phrase).1 - y)
      return ((left + right) / 2.0, y)
    }
  }

  panic("no phrase is in line with {button}")
}

fn press_at(tab: BrowserTab, way: Str, x: F64, y: F64) {
  if way == "finger" { return tap_at(tab, x, y) }
  tab.point_at(css("html"), x, y - tab.bounding_box(css("html")).y)
  tab.pointer_down()
  tab.pointer_up()
}

test "whatever appears where a phrase was picked takes no press there for a second and a half" {
  set_time_limit(120s)
  (width, height, way) = each(
    (320, 568, "finger"),
    (390, 700, "finger"),
    (667, 375, "finger"),
    (844, 390, "finger"),
    (1000, 700, "mouse"),
  )
  button = each(leave, "Start over")
  tab = open_at(width, height, draft: full_draft[..2])
  (x, y) = line_up_under(tab, button, height)
  press_at(tab, way, x, y)
  expect tab.bounding_box(button).overlaps(BoundingBox { x, y, width: 1.0, height: 1.0 })

  // A finger never comes down on quite the same point.
  for (pause, right, down) in [(600ms, 0.0, 0.0), (400ms, 12.0, -9.0), (400ms, -12.0, 9.0)] {
    wait(pause)
    press_at(tab, way, x + right, y + down)
    expect is_still_a_draft(tab)
  }

  wait(200ms)
  press_at(tab, way, x, y)
  expect tab.is_visible(if button == leave { "The second night" } else { "Give them up" })
}

test "a press elsewhere on the button, or by the keyboard, leaves the poem at once" {
  set_time_limit(120s)
  way = each("finger", "mouse", "enter", "space")
  tab = open_at(390, 700, draft: full_draft[..2])
  (x, y) = line_up_under(tab, leave, 700)
  tap_at(tab, x, y)
  wait(100ms)
  if way is "enter" | "space" { tab.press_in(leave, way) } else { press_at(tab, way, x + 45.0, y) }

  expect tab.texts(css("h1")) == ["The second night"]
}

test "the keyboard reaches “Start over” straight after a pick, and “Keep writing” keeps the draft" {
  tab = open_midway(["moth fox sorrow"])
  write(tab, full_draft)
  tab.press_in("Start over", "enter")
  expect tab.is_visible("Start over?")
  tab.click("Keep writing")
  expect not tab.is_visible("Start over?") and draft_lines(tab) == full_draft.map(it => Text(it))
}
