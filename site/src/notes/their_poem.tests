import json
import test_tabs { css }
import ../playing {
  comforting, draft_notes, full_draft, hint, load, open_midway, saved_text, send, write,
}
import ../rules/keepsakes { Keepsakes }
import ../rules/stranger { Stranger }

with test_tabs

test "their images are glossed by the poem that gave each its meaning" {
  tab = open_midway(["fox - doubt", "fox - wonder", "moth fox heron"])
  expect tab.texts(css(".gloss"))
    == ["moth no meaning yet", "fox wonder, from poem 2", "heron no meaning yet"]
  expect tab.has_text(css(".letter .margin p"), "Their poem ends on wonder.")

  tab.click("Hint")
  expect tab.texts(css(".letter em")) == [clue(:baker, :wonder)]
  tab.click(css(".letter li:nth-child(2) button"))
  expect tab.is_visible("a young fox, 3 syllables")
}

test "the Hint opens and closes, and is closed again on the next night" {
  tab = open_midway(["moth fox sorrow"])
  expect hint(tab) == clue(:baker, :sorrow)
  tab.click("Hide hint")
  expect tab.count(css(".letter em")) == 0

  expect hint(tab) == clue(:baker, :sorrow)
  send(tab, full_draft)
  expect tab.texts(css("h1")) == ["The second night"]
  expect tab.is_visible("Hint") and tab.count(css(".letter em")) == 0
}

const nurses_sorrow = "They don't want mending. They want to know that you have lost something too."

test "before a hope is learned, the Hint is a clue, and the notes don't depend on the stranger" {
  stranger = each(Stranger.all)
  tab = open_midway(["moth fox sorrow"], stranger: stranger)
  expect hint(tab) == if stranger == :nurse { nurses_sorrow } else { clue(stranger, :sorrow) }
  write(tab, comforting)
  expect draft_notes(tab) == [
    "The moth has no meaning yet.",
    "The heron will come to mean comfort.",
    "It ends on comfort, so that is what they will answer.",
  ]
}

test "one hope's lesson says nothing of another, though both are for the same feeling" {
  tab = open_midway(["moth fox sorrow", "moth heron comfort", "- - wonder"], stranger: :nurse)
  expect hint(tab) == clue(:nurse, :wonder)
  write(tab, ["fox eyes in the ferns"])
  expect draft_notes(tab)
    == ["The fox says sorrow.", "It ends on sorrow, so that is what they will answer."]
}

test "a learned hope is named, after a reload too, and a note says when a draft gives it" {
  history = ["moth fox sorrow", "moth heron comfort", "- - wonder", "fox - -", "- - sorrow"]
  tab = open_midway(history, stranger: :nurse)
  expect hint(tab) == "They hope for sorrow."
  tab.reload()
  expect hint(tab) == "They hope for sorrow."

  write(tab, ["fox eyes in the ferns", "the falls talk on in the dark", "the water goes on"])
  expect draft_notes(tab) == [
    "The fox says sorrow.",
    "This is what they hope for.",
    "It ends on sorrow, so that is what they will answer.",
  ]

  for ungiving in [
    ["fox eyes in the ferns", "a heron in the shallows"],
    ["a moth", "I must go", "a fox curled beneath the ledge"],
  ] {
    tab.click("Clear")
    write(tab, ungiving)
    expect not draft_notes(tab).has("This is what they hope for.")
  }
}

test "what you learned of the nurse in one exchange is a clue again in the next" {
  tab = open_midway(
    ["moth fox sorrow", "moth heron comfort", "- - sorrow"],
    closeness: 1,
    stranger: :nurse,
  )
  expect hint(tab) == "They hope for sorrow."
  send(tab, ["the water goes on", "the falls talk on in the dark", "colors in the spray"])
  tab.click("Shelve it and walk home")
  shelf = Keepsakes.from_saved(saved_text(tab)).shelf

  next = open_midway(["moth fox sorrow"], stranger: :nurse)
  desk = Keepsakes.from_saved(saved_text(next)).desk
  load(next, json.encode(Keepsakes { desk, shelf }))
  expect next.is_visible("Your shelf") and hint(next) == nurses_sorrow
}

// The clockmaker hopes for promise after promise, and their invitation ends on that.
test "their invitation has its own Hint and never brings that note, whatever has been learned" {
  history = ["pine - promise", "bell - longing", "- bell pine"]
  tab = open_midway(history, closeness: 15, stranger: :clockmaker)
  expect hint(tab) == "To say yes, end your poem on promise, and don't say parting."
  write(tab, ["the pine leans closer"])
  expect draft_notes(tab) == ["The pine says promise.", "This says yes."]
}
