// What the page says while the stranger is asking, and the meeting that comes of it.
import test_tabs { BrowserTab, css }
import ../playing { draft_notes, leave, open_midway, write }

with test_tabs

const falls = "the falls talk on in the dark"
const asking = "the water goes on / one pine clinging to the cliff / a fox stops to drink"

// The moth and the pine mean longing, and the boat and the fox mean promise.
fn open_after(theirs: Str) -> BrowserTab {
  history: [Str] = ["moth - longing", "boat - promise", "pine - longing", "fox - promise"]
  open_midway(history + [theirs], closeness: 15)
}

test "the caption names their own two images while they are asking, and only then" {
  expect open_after(asking).texts(css(".next"))
    == ["They are asking. To say yes, put the pine and the fox in one poem, with no plain feeling."]
  expect open_after("a heron stands still / {falls} / how lucky I am").texts(css(".next"))
    == ["To ask, put the moth and the boat in one poem, with no plain feeling."]
}

test "the note on a yes says whether it moves the hour, the place or both" {
  (pine, moth) = ("wind high in the pine", "a moth on my sleeve")
  (fox, boat) = ("a fox stops to drink", "a boat tugs its rope")
  (first, last, note, hour, place) = each(
    (pine, fox, "This says yes.", "pine", "fox"),
    (moth, fox, "This says yes, but at another hour.", "moth", "fox"),
    (pine, boat, "This says yes, but at another place.", "pine", "boat"),
    (moth, boat, "This says yes, but at another place and hour.", "moth", "boat"),
    (moth, "I will not vanish", "This says yes.", "pine", "fox"),
  )
  tab = open_after(asking)
  write(tab, [first, falls, last])
  expect draft_notes(tab).last() == note
  tab.click(leave)
  expect tab.has_text(css(".finale"), "the {hour} was longing and the {place} was a promise")
}

test "a swap can move the hour, and the note says so" {
  tab = open_after(asking)
  write(tab, ["a moth on my sleeve", "a fox curled beneath the ledge", "wind high in the pine"])
  expect draft_notes(tab).last() == "This says yes."
  tab.click("Swap first and last")
  expect draft_notes(tab).last() == "This says yes, but at another hour."
  tab.click(leave)
  expect tab.has_text(
    css(".finale"),
    "when the first moth is out, you go along the fox's track to the spring",
  )
}
