// The button that makes a draft's first and last lines change places.
import test_tabs { BrowserTab, css, open_tab }
import ../playing { draft_lines, draft_notes, open_midway, saved_text, write }

with test_tabs

const swap = "Swap first and last"
const falls = "the falls talk on in the dark"

fn is_dimmed(tab: BrowserTab) -> Bool { tab.attribute(swap, "aria-disabled") == "true" }

fn begin(pattern: Str) -> BrowserTab {
  tab = open_tab("/")
  tab.click(pattern)
  tab.click("Lift the stone")
  tab
}

test "a swap makes a draft give their hope, and it is left in its new order" {
  (swaps, moonbow) = each((false, 8), (true, 12))
  theirs = "the water goes on / the falls talk on in the dark / a fox stops to drink"
  tab = open_midway(["moth fox sorrow", "moth heron comfort", theirs], closeness: 8)
  expect tab.texts(css(".letter .verse p")) == ["the water goes on", falls, "a fox stops to drink"]
  lines: List<Text> = ["a heron stands still", falls, "fox eyes in the ferns"]
  write(tab, lines.map(it => it[..]))
  if swaps {
    tab.click(swap)
    expect draft_lines(tab) == lines.reversed()
    expect draft_notes(tab) == [
      "The fox says sorrow.",
      "The heron says comfort.",
      "This is what they hope for.",
      "It ends on comfort, so that is what they will answer.",
    ]
  }

  tab.click("Leave it under the stone")
  expect tab.texts(css(".progress h2")) == ["The moonbow {moonbow} of 15"]
  tab.click("The book so far")
  tab.click("Previous page")
  tab.click("Previous page")
  expect tab.texts(css("#poem-3 .verse p")) == if swaps { lines.reversed() } else { lines }
}

test "after a swap, a plain feeling settles on the image that now comes before it" {
  theirs = "a moth on my sleeve / a fox curled beneath the ledge / grief walks me up here"
  tab = open_midway([theirs], closeness: 4)
  write(tab, ["the moth dries its wings", "let me carry half of it", "a heron stands still"])
  expect draft_notes(tab).has("The moth will come to mean comfort.")
  tab.click(swap)
  expect draft_notes(tab) == [
    "The heron will come to mean comfort.",
    "The moth has no meaning yet.",
    "It ends on comfort, so that is what they will answer.",
  ]

  tab.click("Leave it under the stone")
  expect tab.texts(css(".progress h2")) == ["The moonbow 7 of 15"]
  tab.click("The book so far")
  heron = tab.texts(css(".definition h3")).find("heron") else panic("the heron isn't listed")
  expect tab.texts(css(".definition h3 + p"))[heron] == "comfort, from poem 2"
}

test "a line swaps with an empty one, and the next phrase lands in the first line" {
  tab = open_midway(["moth fox sorrow"])
  write(tab, ["white plum", "a young fox"])
  tab.click(swap)
  expect tab.texts(css(".line:nth-of-type(3) .placed")) == ["white plum", "a young fox"]
  expect [1, 2, 3].map(line => tab.count(css(".line:nth-of-type({line}) .filled"))) == [0, 0, 5]
  write(tab, ["a bell"])
  expect draft_lines(tab) == ["a bell", "", "white plum a young fox"]
}

test "the keyboard swaps and swaps back, and a second tab and a reload both see it" {
  key = each("enter", "space")
  tab = begin("Whisper, 3–5–3")
  other = open_tab("/")
  write(tab, ["temple bell", "colors in the spray", "lean on me"])
  tab.focus(swap)
  tab.press(key)
  expect draft_lines(tab) == ["lean on me", "colors in the spray", "temple bell"]
  expect draft_lines(other) == draft_lines(tab) and tab.is_focused(swap)
  tab.press(key)
  expect draft_lines(tab) == ["temple bell", "colors in the spray", "lean on me"]
  tab.press(key)
  tab.reload()
  expect draft_lines(tab) == ["lean on me", "colors in the spray", "temple bell"]
}

// The button has to be dimmed, and a press has to leave the screen, the save and the focus alone.
fn press_in_vain(tab: BrowserTab) {
  (screen, saved) = (tab.screen(), saved_text(tab))
  tab.focus(swap)
  tab.press("enter")
  expect is_dimmed(tab) and tab.is_focused(swap)
  expect tab.screen() == screen and saved_text(tab) == saved
}

test "an empty draft has no such button, and with only a middle line it is dimmed" {
  tab = open_midway(["moth fox sorrow"])
  expect not tab.is_visible(swap)
  write(tab, [falls])
  expect draft_lines(tab) == ["", falls, ""]
  press_in_vain(tab)
  write(tab, ["a bell"])
  expect tab.is_visible(swap) and not is_dimmed(tab)
}

test "in a katauta, it is dimmed once the last line is too long to come first" {
  tab = begin("Katauta, 5–7–7")
  write(tab, ["a fox stops to drink", falls, "the water goes on"])
  tab.click(swap)
  expect draft_lines(tab) == ["the water goes on", falls, "a fox stops to drink"]
  write(tab, ["at dusk"])
  press_in_vain(tab)
  expect draft_lines(tab) == ["the water goes on", falls, "a fox stops to drink at dusk"]
}
