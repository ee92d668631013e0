import test_tabs { BrowserTab, css }
import ../playing {
  comforting, learned_lines, open_earlier_save, open_midway, open_when_asked, open_with_four_words,
  pine_and_fox, send,
}
import ../rules/samples { bell_and_pine }
import ../rules/stranger { Stranger }

with test_tabs

test "the next night says how your poem was read, and why the moonbow grew" {
  tab = open_midway(["moth heron sorrow"], closeness: 5)
  send(tab, ["one heron, wading", "the pine combs mist from the air", "you are not alone"])
  expect tab.has_text(
    css(".letter .margin p"),
    "They read your pine as comfort, and answered with gladness.",
  )
  expect tab.texts(css(".progress > *")) == [
    "The moonbow 8 of 15",
    "You took up their image, and met their hope.",
    "To meet by the ninth night, you still need the whole bow, an image for longing and an image for promise.",
  ]
  expect tab.attribute(css(".band:last-child"), "stroke-dasharray") == "8 16"
}

test "an echo alone is noticed, though it doesn't meet their hope" {
  tab = open_midway(["moth heron sorrow"])
  send(tab, ["a moth on my sleeve", "a pale bow over the pool", "the water goes on"])
  expect tab.has_text(css(".letter .margin p"), "They found no meaning in your poem.")
  expect tab.is_visible(
    "You took up their image, but didn't meet their hope. They had hoped that it would end on comfort."
  )
}

test "a careless reply shrinks the moonbow" {
  tab = open_midway(["moth heron sorrow"], closeness: 5)
  send(tab, ["the water goes on", "I laughed the whole way uphill", "colors in the spray"])
  expect tab.has_text(
    css(".letter .margin p"),
    "They heard your gladness, and answered with wonder.",
  )
  expect tab.texts(css(".progress > *"))[..2] == [
    "The moonbow 2 of 15",
    "You ignored their images, and said something that stung. They had hoped that it would end on comfort.",
  ]
  expect tab.texts(css(".next")) == ["If it goes out, they will stop coming."]
}

test "once the bow is whole, the caption names the two images that would ask" {
  tab = open_midway(bell_and_pine + ["moth heron sorrow"], closeness: 15)
  expect tab.texts(css(".next"))
    == ["To ask, put the bell and the pine in one poem, with no plain feeling."]
}

test "the caption names their own two images while they are asking, and only then" {
  expect open_with_four_words(pine_and_fox).texts(css(".next"))
    == ["They are asking. To say yes, put the pine and the fox in one poem, with no plain feeling."]
  expect open_with_four_words(
    "a heron stands still / the falls talk on in the dark / how lucky I am"
  ).texts(css(".next")) == ["To ask, put the moth and the boat in one poem, with no plain feeling."]
}

test "on the second night, the caption lists just what is still needed" {
  (closeness, first, needs) = each(
    (10, "bell - longing", "the whole bow and an image for promise"),
    (15, "moth fox sorrow", "an image for longing and an image for promise"),
    (15, "pine - promise", "an image for longing"),
  )
  tab = open_midway([first, "- - -", "moth heron sorrow"], closeness: closeness)
  expect tab.texts(css(".next")) == ["To meet by the ninth night, you still need {needs}."]
}

fn caption(night: Int, closeness: Int) -> Text {
  tab = open_midway(
    bell_and_pine + List.filled(2 * night - 3, "moth heron sorrow"),
    closeness: closeness,
  )
  tab.texts(css(".next"))[0]
}

test "the caption stops urging a meeting once the moonbow can't be whole in time" {
  needs = "To meet by the ninth night, you still need the whole bow."
  too_late = "The moonbow can't be whole in time for a meeting, but there are still poems to write."
  warning = "If it goes out, they will stop coming."
  expect caption(8, 10) == too_late and caption(7, 6) == too_late
  expect caption(8, 11) == needs and caption(7, 7) == needs
  expect caption(6, 2) == "{too_late} {warning}" and caption(6, 3) == warning
  expect caption(7, 3) == "{too_late} {warning}" and caption(7, 4) == too_late
  expect caption(9, 2) == "This is the last night, and too late for a meeting."
  expect caption(9, 15) == "To ask, put the bell and the pine in one poem, with no plain feeling."
}

test "the ninth night is announced as the last, and ends in a farewell" {
  tab = open_midway(List.filled(17, "moth heron sorrow"))
  expect tab.texts(css("h1")) == ["The ninth night"]
  expect tab.texts(css(".next")) == ["This is the last night, and too late for a meeting."]
  send(tab, ["one heron, wading", "the pine combs mist from the air", "you are not alone"])
  expect tab.has_text(css(".finale"), "The moon has grown too thin")
}

fn moonbow(tab: BrowserTab) -> List<Text> { tab.texts(css(".progress > *"))[..2] }

test "the reply that the baker hopes for isn't what the nurse does" {
  (stranger, first_line, bow, caption) = each(
    (Stranger.baker, comforting[0], 7, "You took up their image, and met their hope."),
    (
      Stranger.nurse,
      comforting[0],
      4,
      "You took up their image, but didn't meet their hope. They had hoped that it would end on sorrow.",
    ),
    (
      Stranger.nurse,
      "a bell, far downhill",
      2,
      "You ignored their images, and didn't meet their hope. They had hoped that it would end on sorrow.",
    ),
  )
  tab = open_midway(["moth fox sorrow"], closeness: 4, stranger: stranger)
  send(tab, [first_line] + comforting[1..])
  expect moonbow(tab) == ["The moonbow {bow} of 15", caption]
}

test "a reply that isn't a yes is told that they had hoped for promise" {
  tab = open_when_asked()
  send(tab, ["wind high in the pine", "a moth asleep on the page", "how lucky I am"])
  expect moonbow(tab) == [
    "The moonbow 15 of 15",
    "You took up their image, but didn't meet their hope. They had hoped that it would end on promise.",
  ]
}

test "the caption says how a saved reply landed only if it was left under these rules" {
  history = ["moth fox sorrow", "moth - wonder", "- - sorrow"]
  expect moonbow(open_earlier_save(history))[1]
    == "It grows when you take up their images, and meet their hopes."
  expect moonbow(open_midway(history))[1].ends_with("would end on comfort.")
}

test "a save edited so that they hope for nothing still plays, and teaches nothing" {
  tab = open_midway([each("- - -", "moth fox parting")], closeness: 9)
  send(tab, comforting)
  expect not tab.has_text(css(".progress"), "They had hoped") and tab.is_visible("The second night")
  tab.click("The book so far")
  expect learned_lines(tab) == []
}
