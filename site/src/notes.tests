import json
import test_tabs { BrowserTab, css }
import ./playing {
  draft_notes, hint, learned_lines, load, open_earlier_save, open_midway, open_when_asked,
  saved_text, send, write,
}
import ./rules/keepsakes { Keepsakes }
import ./rules/samples { bell_and_pine }
import ./rules/stranger { Stranger }

with test_tabs

test "their images are glossed by the poem that gave each its meaning" {
  tab = open_midway(["fox - doubt", "fox - wonder", "moth fox heron"])
  expect tab.texts(css(".gloss"))
    == ["moth no meaning yet", "fox wonder, from poem 2", "heron no meaning yet"]
  expect tab.has_text(css(".letter .margin p"), "Their poem ends on wonder.")

  tab.click("Hint")
  expect tab.texts(css(".letter em")) == [clue(:baker, :wonder)]
  tab.click(css(".letter li:nth-child(2) button"))
  expect tab.is_visible("a young fox, 3 syllables")
}

test "an empty draft has one note, which says how to begin" {
  expect draft_notes(open_midway(["moth fox sorrow"])) == [
    "Pick phrases from the tray below. Echo one of their images by using it, turn it by putting a new feeling after it, or ignore it and bring your own.",
  ]
}

test "the margins follow a draft as it echoes, turns and ignores" {
  tab = open_midway(["moth heron sorrow"])
  write(tab, ["a fox"])
  expect tab.texts(css(".stance")) == ["ignored", "ignored"]
  expect draft_notes(tab)
    == ["The fox has no meaning yet.", "So far, it says nothing that they can answer."]

  write(tab, ["lean on me", "gray heron"])
  expect tab.texts(css(".stance")) == ["ignored", "echoed"]
  expect draft_notes(tab) == [
    "The fox will come to mean comfort.",
    "The heron says sorrow.",
    "It ends on sorrow, so that is what they will answer.",
  ]

  tab.click("Take back “a fox”")
  expect tab.texts(css(".stance")) == ["ignored", "turned"]
  expect draft_notes(tab)[0] == "The heron will turn from sorrow to comfort."
}

test "the next night says how your poem was read, and why the moonbow grew" {
  tab = open_midway(["moth heron sorrow"], closeness: 5)
  send(tab, ["one heron, wading", "the pine combs mist from the air", "you are not alone"])
  expect tab.has_text(
    css(".letter .margin p"),
    "They read your pine as comfort, and answered with gladness.",
  )
  expect tab.texts(css(".progress > *")) == [
    "The moonbow 8 of 15",
    "You took up their image, and met their hope.",
    "To meet by the ninth night, you still need the whole bow, an image for longing and an image for promise.",
  ]
  expect tab.attribute(css(".band:last-child"), "stroke-dasharray") == "8 16"
}

test "an echo alone is noticed, though it doesn't meet their hope" {
  tab = open_midway(["moth heron sorrow"])
  send(tab, ["a moth on my sleeve", "a pale bow over the pool", "the water goes on"])
  expect tab.has_text(css(".letter .margin p"), "They found no meaning in your poem.")
  expect tab.is_visible(
    "You took up their image, but didn't meet their hope. They had hoped that it would end on comfort."
  )
}

test "a careless reply shrinks the moonbow" {
  tab = open_midway(["moth heron sorrow"], closeness: 5)
  send(tab, ["the water goes on", "I laughed the whole way uphill", "colors in the spray"])
  expect tab.has_text(
    css(".letter .margin p"),
    "They heard your gladness, and answered with wonder.",
  )
  expect tab.texts(css(".progress > *"))[..2] == [
    "The moonbow 2 of 15",
    "You ignored their images, and said something that stung. They had hoped that it would end on comfort.",
  ]
  expect tab.texts(css(".next")) == ["If it goes out, they will stop coming."]
}

test "an invitation that is too soon is flagged before it is left, and explained after" {
  tab = open_midway(bell_and_pine + ["moth heron doubt"], closeness: 10)
  expect tab.texts(css(".next")) == ["To meet by the ninth night, you still need the whole bow."]
  write(tab, ["after the last bell", "one pine clinging to the cliff"])
  expect draft_notes(tab)[2] == "This asks them to meet you, though the moonbow isn't whole."
  send(tab, ["the water goes on"])
  expect tab.has_text(css(".letter .margin p"), "but it is too soon")
  expect tab.is_visible("You ignored their images, but met their hope without a plain word.")
}

test "once the bow is whole, the caption names the two images that would ask" {
  tab = open_midway(bell_and_pine + ["moth heron sorrow"], closeness: 15)
  expect tab.texts(css(".next"))
    == ["To ask, put the bell and the pine in one poem, with no plain feeling."]
}

test "on the second night, the caption lists just what is still needed" {
  (closeness, first, needs) = each(
    (10, "bell - longing", "the whole bow and an image for promise"),
    (15, "moth fox sorrow", "an image for longing and an image for promise"),
    (15, "pine - promise", "an image for longing"),
  )
  tab = open_midway([first, "- - -", "moth heron sorrow"], closeness: closeness)
  expect tab.texts(css(".next")) == ["To meet by the ninth night, you still need {needs}."]
}

fn caption(night: Int, closeness: Int) -> Text {
  tab = open_midway(
    bell_and_pine + List.filled(2 * night - 3, "moth heron sorrow"),
    closeness: closeness,
  )
  tab.texts(css(".next"))[0]
}

test "the caption stops urging a meeting once the moonbow can't be whole in time" {
  needs = "To meet by the ninth night, you still need the whole bow."
  too_late = "The moonbow can't be whole in time for a meeting, but there are still poems to write."
  warning = "If it goes out, they will stop coming."
  expect caption(8, 10) == too_late and caption(7, 6) == too_late
  expect caption(8, 11) == needs and caption(7, 7) == needs
  expect caption(6, 2) == "{too_late} {warning}" and caption(6, 3) == warning
  expect caption(7, 3) == "{too_late} {warning}" and caption(7, 4) == too_late
  expect caption(9, 2) == "This is the last night, and too late for a meeting."
  expect caption(9, 15) == "To ask, put the bell and the pine in one poem, with no plain feeling."
}

test "the ninth night is announced as the last, and ends in a farewell" {
  tab = open_midway(List.filled(17, "moth heron sorrow"))
  expect tab.texts(css("h1")) == ["The ninth night"]
  expect tab.texts(css(".next")) == ["This is the last night, and too late for a meeting."]
  send(tab, ["one heron, wading", "the pine combs mist from the air", "you are not alone"])
  expect tab.has_text(css(".finale"), "The moon has grown too thin")
}

const comforting: [Str] = [
  "the moth dries its wings",
  "a heron in the shallows",
  "you are not alone",
]

fn moonbow(tab: BrowserTab) -> List<Text> { tab.texts(css(".progress > *"))[..2] }

test "the reply that the baker hopes for isn't what the nurse does" {
  (stranger, first_line, bow, caption) = each(
    (Stranger.baker, comforting[0], 7, "You took up their image, and met their hope."),
    (
      Stranger.nurse,
      comforting[0],
      4,
      "You took up their image, but didn't meet their hope. They had hoped that it would end on sorrow.",
    ),
    (
      Stranger.nurse,
      "a bell, far downhill",
      2,
      "You ignored their images, and didn't meet their hope. They had hoped that it would end on sorrow.",
    ),
  )
  tab = open_midway(["moth fox sorrow"], closeness: 4, stranger: stranger)
  send(tab, [first_line] + comforting[1..])
  expect moonbow(tab) == ["The moonbow {bow} of 15", caption]
}

test "a reply that isn't a yes is told that they had hoped for promise" {
  tab = open_when_asked()
  send(tab, ["wind high in the pine", "a moth asleep on the page", "how lucky I am"])
  expect moonbow(tab) == [
    "The moonbow 15 of 15",
    "You took up their image, but didn't meet their hope. They had hoped that it would end on promise.",
  ]
}

test "the caption says how a saved reply landed only if it was left under these rules" {
  history = ["moth fox sorrow", "moth - wonder", "- - sorrow"]
  expect moonbow(open_earlier_save(history))[1]
    == "It grows when you take up their images, and meet their hopes."
  expect moonbow(open_midway(history))[1].ends_with("would end on comfort.")
}

const nurses_sorrow = "They don't want mending. They want to know that you have lost something too."

test "before a hope is learned, the Hint is a clue, and the notes don't depend on the stranger" {
  stranger = each(Stranger.all)
  tab = open_midway(["moth fox sorrow"], stranger: stranger)
  expect hint(tab) == if stranger == :nurse { nurses_sorrow } else { clue(stranger, :sorrow) }
  write(tab, comforting)
  expect draft_notes(tab) == [
    "The moth has no meaning yet.",
    "The heron will come to mean comfort.",
    "It ends on comfort, so that is what they will answer.",
  ]
}

test "one hope's lesson says nothing of another, though both are for the same feeling" {
  tab = open_midway(["moth fox sorrow", "moth heron comfort", "- - wonder"], stranger: :nurse)
  expect hint(tab) == clue(:nurse, :wonder)
  write(tab, ["fox eyes in the ferns"])
  expect draft_notes(tab)
    == ["The fox says sorrow.", "It ends on sorrow, so that is what they will answer."]
}

test "a learned hope is named, after a reload too, and a note says when a draft gives it" {
  history = ["moth fox sorrow", "moth heron comfort", "- - wonder", "fox - -", "- - sorrow"]
  tab = open_midway(history, stranger: :nurse)
  expect hint(tab) == "They hope for sorrow."
  tab.reload()
  expect hint(tab) == "They hope for sorrow."

  write(tab, ["fox eyes in the ferns", "the falls talk on in the dark", "the water goes on"])
  expect draft_notes(tab) == [
    "The fox says sorrow.",
    "This is what they hope for.",
    "It ends on sorrow, so that is what they will answer.",
  ]

  for ungiving in [
    ["fox eyes in the ferns", "a heron in the shallows"],
    ["a moth", "I must go", "a fox curled beneath the ledge"],
  ] {
    tab.click("Clear")
    write(tab, ungiving)
    expect not draft_notes(tab).has("This is what they hope for.")
  }
}

test "what you learned of the nurse in one exchange is a clue again in the next" {
  tab = open_midway(
    ["moth fox sorrow", "moth heron comfort", "- - sorrow"],
    closeness: 1,
    stranger: :nurse,
  )
  expect hint(tab) == "They hope for sorrow."
  send(tab, ["the water goes on", "the falls talk on in the dark", "colors in the spray"])
  tab.click("Shelve it and walk home")
  shelf = Keepsakes.from_saved(saved_text(tab)).shelf

  next = open_midway(["moth fox sorrow"], stranger: :nurse)
  desk = Keepsakes.from_saved(saved_text(next)).desk
  load(next, json.encode(Keepsakes { desk, shelf }))
  expect next.is_visible("Your shelf") and hint(next) == nurses_sorrow
}

// The clockmaker hopes for promise after promise, and their invitation ends on that.
test "their invitation has its own Hint and never brings that note, whatever has been learned" {
  history = ["pine - promise", "bell - longing", "- bell pine"]
  tab = open_midway(history, closeness: 15, stranger: :clockmaker)
  expect hint(tab) == "To say yes, end your poem on promise, and don't say parting."
  write(tab, ["the pine leans closer"])
  expect draft_notes(tab) == ["The pine says promise.", "This says yes."]
}

test "a save edited so that they hope for nothing still plays, and teaches nothing" {
  tab = open_midway([each("- - -", "moth fox parting")], closeness: 9)
  send(tab, comforting)
  expect not tab.has_text(css(".progress"), "They had hoped") and tab.is_visible("The second night")
  tab.click("The book so far")
  expect learned_lines(tab) == []
}
