// "Clear" asks nothing, so it has to be hard to press by mistake and easy to press on purpose.
import test_tabs { BrowserTab, css, wait }
import ../playing { draft_lines, full_draft, open_at, tap_at }

with test_tabs

const swap = "Swap first and last"

// The pause keeps each tap from being taken for the second half of a double one.
fn tap_after_a_pause(tab: BrowserTab, x: F64, y: F64) {
  wait(600ms)
  tap_at(tab, x, y)
}

test "a tap just right of the swap keeps the draft, and one just off the middle of Clear empties it" {
  set_time_limit(120s)
  down = each(-10.0, 10.0)
  tab = open_at(390, 700, draft: full_draft)
  words = tab.bounding_box(swap)
  for right in [10.0, 16.0] {
    tap_after_a_pause(tab, words.x + words.width + right, words.y + words.height / 2.0)
    expect tab.count(css(".placed")) == 3
  }

  clear = tab.bounding_box("Clear")
  tap_after_a_pause(tab, clear.x + clear.width / 2.0, clear.y + clear.height / 2.0 + down)
  expect draft_lines(tab) == ["", "", ""]
}

test "at any size, no tap within 16 px of the swap clears, and each button is 24 px tall" {
  set_time_limit(120s)
  (width, height) = each((320, 568), (390, 700), (667, 375), (844, 390), (1366, 768))
  tab = open_at(width, height, draft: full_draft)
  for button in tab.bounding_boxes(css(".draft header button")) {
    expect button.height >= 24.0 and button.y >= 0.0
    expect not tab.bounding_boxes(css(".line")).any(line => line.overlaps(button))
  }

  // A browser moves a tap by up to 16 px more, toward the nearest button.
  (words, clear) = (tab.bounding_box(swap), tab.bounding_box("Clear"))
  expect clear.x - (words.x + words.width) > 32.0
  for down in [1.0, words.height / 2.0, words.height - 1.0] {
    for right in [4.0, 10.0, 16.0] {
      tap_after_a_pause(tab, words.x + words.width + right, words.y + down)
      expect tab.count(css(".placed")) == 3
    }
  }
}
