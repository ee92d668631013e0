import test_tabs { BrowserTab, css, open_tab, wait }
import ../playing { draft_lines, leave, open_midway, send, write }

with test_tabs

test "a reply can be left only when every line has its syllables" {
  tab = open_midway(["moth heron sorrow"])
  write(tab, ["gray heron", "at dusk", "a pine", "you are not alone", "under the stone"])
  expect draft_lines(tab) == ["gray heron at dusk", "a pine you are not alone", "under the stone"]
  expect tab.is_visible("Line 3: 4 of 5 syllables") and tab.count(css(".drop.filled")) == 16
  expect tab.is_disabled(leave)

  send(tab, ["still"])
  expect tab.texts(css("h1")) == ["The second night"] and tab.is_focused(css("h1"))
  expect draft_lines(tab) == ["", "", ""] and tab.is_disabled(leave)
}

test "the chosen pattern sets the length of each line" {
  tab = open_tab("/")
  tab.click("Whisper, 3–5–3")
  tab.click("Lift the stone")
  expect tab.is_visible("Line 1: 0 of 3 syllables") and tab.is_visible("Line 2: 0 of 5 syllables")
  expect tab.count(css(".drop")) == 11
  expect tab.count(css(".phrase[aria-disabled=true]")) == 3
}

test "a phrase goes on the line that you choose, and can be taken back" {
  tab = open_midway(["moth heron sorrow"])
  tab.click("Line 3: 0 of 5 syllables")
  write(tab, ["a fox", "in the spray", "a bell"])
  expect draft_lines(tab) == ["a bell", "", "a fox in the spray"]

  tab.click("Take back “a fox”")
  write(tab, ["again"])
  expect draft_lines(tab) == ["a bell", "", "in the spray again"]
  tab.click("Clear")
  expect draft_lines(tab) == ["", "", ""]
}

test "a double click takes back only the phrase that it was aimed at" {
  tab = open_midway(["moth heron sorrow"])
  write(tab, ["a fox", "a moth"])
  tab.double_click("Take back “a fox”")
  expect draft_lines(tab) == ["a moth", "", ""]
  wait(1s)
  tab.click("Take back “a moth”")
  expect draft_lines(tab) == ["", "", ""]
}

// Whichever of these goes, a wider, a narrower or the same phrase slides into its place, or none.
const crowded_line: [Str] = ["gray heron", "and", "and", "a fox"]

fn open_crowded_line() -> BrowserTab {
  tab = open_midway(["moth heron sorrow"])
  tab.set_reduced_motion(true)
  tab.click("Line 2: 0 of 7 syllables")
  write(tab, crowded_line)
  tab
}

fn placed(at: Int) -> Text { css(".placed:nth-child({at + 1})") }

test "a double click on any phrase of a line leaves all the others" {
  set_time_limit(120s)
  at = each(0..crowded_line.size)
  tab = open_crowded_line()
  tab.double_click(placed(at))
  expect draft_lines(tab) == ["", (crowded_line[..at] + crowded_line[at + 1..]).join(" "), ""]
}

test "two separate presses take back two, by mouse, finger or keyboard" {
  set_time_limit(120s)
  way = each("mouse", "finger", "enter", "space")
  tab = open_crowded_line()
  tab.focus(placed(0))
  for _ in 0..2 {
    match way {
      "mouse" => tab.click(placed(0))
      "finger" => {
        tab.tap(placed(0))
        wait(1s)
      }
      else => tab.press(way)
    }
  }

  expect draft_lines(tab) == ["", "and a fox", ""]
}

test "a half-written reply outlasts a reload, and two tabs work on the same one" {
  tab = open_midway(["moth heron sorrow"])
  write(tab, ["gray heron"])
  tab.reload()
  other = open_tab("/")
  write(other, ["at dusk", "the pine combs mist from the air"])
  write(tab, ["you are not alone"])
  expect draft_lines(other)
    == ["gray heron at dusk", "the pine combs mist from the air", "you are not alone"]

  other.click(leave)
  expect tab.texts(css("h1")) == ["The second night"] and tab.is_disabled(leave)
}
