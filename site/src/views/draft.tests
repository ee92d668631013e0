// The draft and its buttons: taking a phrase back, "Swap first and last" and "Clear".
import test_tabs { BrowserTab, css, open_tab, wait }
import ../playing {
  draft_lines, draft_notes, full_draft, leave, open_at, open_midway, saved_text, tap_at, write,
}

with test_tabs

test "the chosen pattern sets the length of each line" {
  tab = open_tab("/")
  tab.click("Whisper, 3–5–3")
  tab.click("Lift the stone")
  expect tab.is_visible("Line 1: 0 of 3 syllables") and tab.is_visible("Line 2: 0 of 5 syllables")
  expect tab.count(css(".drop")) == 11
  expect tab.count(css(".phrase[aria-disabled=true]")) == 3
}

test "a phrase goes on the line that you choose, and can be taken back" {
  tab = open_midway(["moth heron sorrow"])
  tab.click("Line 3: 0 of 5 syllables")
  write(tab, ["a fox", "in the spray", "a bell"])
  expect draft_lines(tab) == ["a bell", "", "a fox in the spray"]

  tab.click("Take back “a fox”")
  write(tab, ["again"])
  expect draft_lines(tab) == ["a bell", "", "in the spray again"]
  tab.click("Clear")
  expect draft_lines(tab) == ["", "", ""]
}

test "a double click takes back only the phrase that it was aimed at" {
  tab = open_midway(["moth heron sorrow"])
  write(tab, ["a fox", "a moth"])
  tab.double_click("Take back “a fox”")
  expect draft_lines(tab) == ["a moth", "", ""]
  wait(1s)
  tab.click("Take back “a moth”")
  expect draft_lines(tab) == ["", "", ""]
}

// Whichever of these goes, a wider, a narrower or the same phrase slides into its place, or none.
const crowded_line: [Str] = ["gray heron", "and", "and", "a fox"]

fn open_crowded_line() -> BrowserTab {
  tab = open_midway(["moth heron sorrow"])
  tab.set_reduced_motion(true)
  tab.click("Line 2: 0 of 7 syllables")
  write(tab, crowded_line)
  tab
}

fn placed(at: Int) -> Text { css(".placed:nth-child({at + 1})") }

test "a double click on any phrase of a line leaves all the others" {
  set_time_limit(120s)
  at = each(0..crowded_line.size)
  tab = open_crowded_line()
  tab.double_click(placed(at))
  expect draft_lines(tab) == ["", (crowded_line[..at] + crowded_line[at + 1..]).join(" "), ""]
}

test "two separate presses take back two, by mouse, finger or keyboard" {
  set_time_limit(120s)
  way = each("mouse", "finger", "enter", "space")
  tab = open_crowded_line()
  tab.focus(placed(0))
  for _ in 0..2 {
    match way {
      "mouse" => tab.click(placed(0))
      "finger" => {
        tab.tap(placed(0))
        wait(1s)
      }
      else => tab.press(way)
    }
  }

  expect draft_lines(tab) == ["", "and a fox", ""]
}

const swap = "Swap first and last"
const falls = "the falls talk on in the dark"

fn is_dimmed(tab: BrowserTab) -> Bool { tab.attribute(swap, "aria-disabled") == "true" }

fn begin(pattern: Str) -> BrowserTab {
  tab = open_tab("/")
  tab.click(pattern)
  tab.click("Lift the stone")
  tab
}

test "a swap makes a draft give their hope, and it is left in its new order" {
  (swaps, moonbow) = each((false, 8), (true, 12))
  theirs = "the water goes on / the falls talk on in the dark / a fox stops to drink"
  tab = open_midway(["moth fox sorrow", "moth heron comfort", theirs], closeness: 8)
  expect tab.texts(css(".letter .verse p")) == ["the water goes on", falls, "a fox stops to drink"]
  lines: List<Text> = ["a heron stands still", falls, "fox eyes in the ferns"]
  write(tab, lines.map(it => it[..]))
  if swaps {
    tab.click(swap)
    expect draft_lines(tab) == lines.reversed()
    expect draft_notes(tab) == [
      "The fox says sorrow.",
      "The heron says comfort.",
      "This is what they hope for.",
      "It ends on comfort, so that is what they will answer.",
    ]
  }

  tab.click(leave)
  expect tab.texts(css(".progress h2")) == ["The moonbow {moonbow} of 15"]
  tab.click("The book so far")
  tab.click("Previous page")
  tab.click("Previous page")
  expect tab.texts(css("#poem-3 .verse p")) == if swaps { lines.reversed() } else { lines }
}

test "after a swap, a plain feeling settles on the image that now comes before it" {
  theirs = "a moth on my sleeve / a fox curled beneath the ledge / grief walks me up here"
  tab = open_midway([theirs], closeness: 4)
  write(tab, ["the moth dries its wings", "let me carry half of it", "a heron stands still"])
  expect draft_notes(tab).has("The moth will come to mean comfort.")
  tab.click(swap)
  expect draft_notes(tab) == [
    "The heron will come to mean comfort.",
    "The moth has no meaning yet.",
    "It ends on comfort, so that is what they will answer.",
  ]

  tab.click(leave)
  expect tab.texts(css(".progress h2")) == ["The moonbow 7 of 15"]
  tab.click("The book so far")
  heron = tab.texts(css(".definition h3")).find("heron") else panic("the heron isn't listed")
  expect tab.texts(css(".definition h3 + p"))[heron] == "comfort, from poem 2"
}

test "a line swaps with an empty one, and the next phrase lands in the first line" {
  tab = open_midway(["moth fox sorrow"])
  write(tab, ["white plum", "a young fox"])
  tab.click(swap)
  expect tab.texts(css(".line:nth-of-type(3) .placed")) == ["white plum", "a young fox"]
  expect [1, 2, 3].map(line => tab.count(css(".line:nth-of-type({line}) .filled"))) == [0, 0, 5]
  write(tab, ["a bell"])
  expect draft_lines(tab) == ["a bell", "", "white plum a young fox"]
}

test "the keyboard swaps and swaps back, and a second tab and a reload both see it" {
  key = each("enter", "space")
  tab = begin("Whisper, 3–5–3")
  other = open_tab("/")
  write(tab, ["temple bell", "colors in the spray", "lean on me"])
  tab.focus(swap)
  tab.press(key)
  expect draft_lines(tab) == ["lean on me", "colors in the spray", "temple bell"]
  expect draft_lines(other) == draft_lines(tab) and tab.is_focused(swap)
  tab.press(key)
  expect draft_lines(tab) == ["temple bell", "colors in the spray", "lean on me"]
  tab.press(key)
  tab.reload()
  expect draft_lines(tab) == ["lean on me", "colors in the spray", "temple bell"]
}

// The button has to be dimmed, and a press has to leave the screen, the save and the focus alone.
fn press_in_vain(tab: BrowserTab) {
  (screen, saved) = (tab.screen(), saved_text(tab))
  tab.focus(swap)
  tab.press("enter")
  expect is_dimmed(tab) and tab.is_focused(swap)
  expect tab.screen() == screen and saved_text(tab) == saved
}

test "an empty draft has no such button, and with only a middle line it is dimmed" {
  tab = open_midway(["moth fox sorrow"])
  expect not tab.is_visible(swap)
  write(tab, [falls])
  expect draft_lines(tab) == ["", falls, ""]
  press_in_vain(tab)
  write(tab, ["a bell"])
  expect tab.is_visible(swap) and not is_dimmed(tab)
}

test "in a katauta, it is dimmed once the last line is too long to come first" {
  tab = begin("Katauta, 5–7–7")
  write(tab, ["a fox stops to drink", falls, "the water goes on"])
  tab.click(swap)
  expect draft_lines(tab) == ["the water goes on", falls, "a fox stops to drink"]
  write(tab, ["at dusk"])
  press_in_vain(tab)
  expect draft_lines(tab) == ["the water goes on", falls, "a fox stops to drink at dusk"]
}

// The pause keeps each tap from being taken for the second half of a double one.
fn tap_after_a_pause(tab: BrowserTab, x: F64, y: F64) {
  wait(600ms)
  tap_at(tab, x, y)
}

// "Clear" asks nothing, so it has to be hard to press by mistake and easy to press on purpose.
test "a tap just right of the swap keeps the draft, and one just off the middle of Clear empties it" {
  set_time_limit(120s)
  down = each(-10.0, 10.0)
  tab = open_at(390, 700, draft: full_draft)
  words = tab.bounding_box(swap)
  for right in [10.0, 16.0] {
    tap_after_a_pause(tab, words.x + words.width + right, words.y + words.height / 2.0)
    expect tab.count(css(".placed")) == 3
  }

  clear = tab.bounding_box("Clear")
  tap_after_a_pause(tab, clear.x + clear.width / 2.0, clear.y + clear.height / 2.0 + down)
  expect draft_lines(tab) == ["", "", ""]
}

test "at any size, no tap within 16 px of the swap clears, and each button is 24 px tall" {
  set_time_limit(120s)
  (width, height) = each((320, 568), (390, 700), (667, 375), (844, 390), (1366, 768))
  tab = open_at(width, height, draft: full_draft)
  for button in tab.bounding_boxes(css(".draft header button")) {
    expect button.height >= 24.0 and button.y >= 0.0
    expect not tab.bounding_boxes(css(".line")).any(line => line.overlaps(button))
  }

  // A browser moves a tap by up to 16 px more, toward the nearest button.
  (words, clear) = (tab.bounding_box(swap), tab.bounding_box("Clear"))
  expect clear.x - (words.x + words.width) > 32.0
  for down in [1.0, words.height / 2.0, words.height - 1.0] {
    for right in [4.0, 10.0, 16.0] {
      tap_after_a_pause(tab, words.x + words.width + right, words.y + down)
      expect tab.count(css(".placed")) == 3
    }
  }
}
