// On a narrow screen, the button that leaves a poem appears over the phrase that finished it.
import test_tabs { BoundingBox, BrowserTab, css, wait }
import ../playing { draft_lines, look_up, open_midway, tap_at, write }

with test_tabs

const leave = "Leave it under the stone"
const lines: [Str] = ["a heron stands still", "let me carry half of it", "ink blurred by the mist"]

fn open_with_two_lines(width: Int, height: Int) -> BrowserTab {
  tab = open_midway(["moth fox sorrow"])
  tab.set_reduced_motion(true)
  tab.resize(width, height)
  write(tab, lines[..2])
  tab
}

fn middle(box: BoundingBox) -> (F64, F64) { (box.x + box.width / 2.0, box.y + box.height / 2.0) }

fn is_still_a_draft(tab: BrowserTab) -> Bool {
  tab.texts(css("h1")) == ["The first night"] and draft_lines(tab).join("/") == lines.join("/")
}

test "more taps on the phrase that finished a draft don't leave it, but a later one does" {
  set_time_limit(120s)
  tab = open_with_two_lines(390, 700)
  phrase = look_up(tab, lines[2])
  tab.scroll_by(css(".tray"), 0.0, middle(tab.bounding_box(phrase)).1 - 670.0)
  (x, y) = middle(tab.bounding_box(phrase))
  tap_at(tab, x, y)
  expect tab.bounding_box(leave).overlaps(BoundingBox { x, y, width: 1.0, height: 1.0 })
  for _ in 0..2 {
    wait(500ms)
    tap_at(tab, x, y)
    expect is_still_a_draft(tab)
  }

  wait(2s)
  tap_at(tab, x, y)
  expect tab.texts(css("h1")) == ["The second night"]
}
