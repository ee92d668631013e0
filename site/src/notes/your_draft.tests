import test_tabs { css }
import ../playing {
  draft_notes, leave, open_midway, open_with_four_words, pine_and_fox, send, write,
}
import ../rules/samples { bell_and_pine }

with test_tabs

test "an empty draft has one note, which says how to begin" {
  expect draft_notes(open_midway(["moth fox sorrow"])) == [
    "Pick phrases from the tray below. Echo one of their images by using it, turn it by putting a new feeling after it, or ignore it and bring your own.",
  ]
}

test "the margins follow a draft as it echoes, turns and ignores" {
  tab = open_midway(["moth heron sorrow"])
  write(tab, ["a fox"])
  expect tab.texts(css(".stance")) == ["ignored", "ignored"]
  expect draft_notes(tab)
    == ["The fox has no meaning yet.", "So far, it says nothing that they can answer."]

  write(tab, ["lean on me", "gray heron"])
  expect tab.texts(css(".stance")) == ["ignored", "echoed"]
  expect draft_notes(tab) == [
    "The fox will come to mean comfort.",
    "The heron says sorrow.",
    "It ends on sorrow, so that is what they will answer.",
  ]

  tab.click("Take back “a fox”")
  expect tab.texts(css(".stance")) == ["ignored", "turned"]
  expect draft_notes(tab)[0] == "The heron will turn from sorrow to comfort."
}

test "an invitation that is too soon is flagged before it is left, and explained after" {
  tab = open_midway(bell_and_pine + ["moth heron doubt"], closeness: 10)
  expect tab.texts(css(".next")) == ["To meet by the ninth night, you still need the whole bow."]
  write(tab, ["after the last bell", "one pine clinging to the cliff"])
  expect draft_notes(tab)[2] == "This asks them to meet you, though the moonbow isn't whole."
  send(tab, ["the water goes on"])
  expect tab.has_text(css(".letter .margin p"), "but it is too soon")
  expect tab.is_visible("You ignored their images, but met their hope without a plain word.")
}

test "the note on a yes says whether it moves the hour, the place or both" {
  (pine, moth) = ("wind high in the pine", "a moth on my sleeve")
  (fox, boat) = ("a fox stops to drink", "a boat tugs its rope")
  (first, last, note, hour, place) = each(
    (pine, fox, "This says yes.", "pine", "fox"),
    (moth, fox, "This says yes, but at another hour.", "moth", "fox"),
    (pine, boat, "This says yes, but at another place.", "pine", "boat"),
    (moth, boat, "This says yes, but at another place and hour.", "moth", "boat"),
    (moth, "I will not vanish", "This says yes.", "pine", "fox"),
  )
  tab = open_with_four_words(pine_and_fox)
  write(tab, [first, "the falls talk on in the dark", last])
  expect draft_notes(tab).last() == note
  tab.click(leave)
  expect tab.has_text(css(".finale"), "the {hour} was longing and the {place} was a promise")
}

test "a swap can move the hour, and the note says so" {
  tab = open_with_four_words(pine_and_fox)
  write(tab, ["a moth on my sleeve", "a fox curled beneath the ledge", "wind high in the pine"])
  expect draft_notes(tab).last() == "This says yes."
  tab.click("Swap first and last")
  expect draft_notes(tab).last() == "This says yes, but at another hour."
  tab.click(leave)
  expect tab.has_text(
    css(".finale"),
    "when the first moth is out, you go along the fox's track to the spring",
  )
}
