// Steps that the page tests share.
import json
import test_tabs { BrowserTab, TabStorageArea, css, open_tab }
import ./rules/phrasebook { all_subjects }
import ./rules/samples { bell_and_pine, phrase_named }
import ./rules/saves { SavedExchange, saved_midway }
import ./rules/stranger { Stranger }

pub const leave = "Leave it under the stone"

// These fill the three lines of a haiku, and end on comfort.
pub const full_draft: [Str] = [
  "a heron stands still",
  "let me carry half of it",
  "ink blurred by the mist",
]

// This reply echoes the moth, and ends on comfort.
pub const comforting: [Str] = [
  "the moth dries its wings",
  "a heron in the shallows",
  "you are not alone",
]

// Puts this text in place of all that is saved, and reloads the page.
pub fn load(tab: BrowserTab, save: Str, area: TabStorageArea = :unsent) {
  tab.store(area, "waterfall", save)
  tab.reload()
}

pub fn saved_text(tab: BrowserTab) -> Text {
  tab.stored(:unsent, "waterfall") else panic("nothing was saved")
}

// Returns a save that has this exchange on the desk, and nothing else.
pub fn on_desk(exchange: SavedExchange) -> Text { json.fill(`{"desk":{"exchange":?}}`, exchange) }

pub fn open_save(save: Str, area: TabStorageArea = :unsent) -> BrowserTab {
  tab = open_tab("/")
  load(tab, save, area: area)
  tab
}

// Opens the page in the middle of an exchange, whose history is given as for `saved_midway`.
pub fn open_midway(history: [Str], closeness: Int = 5, stranger: Stranger = :baker) -> BrowserTab {
  open_save(on_desk(saved_midway(history, closeness: closeness, stranger: stranger)))
}

// Opens a save from before each stranger had their own hopes, whose replies teach nothing.
pub fn open_earlier_save(history: [Str], closeness: Int = 5) -> BrowserTab {
  open_save(on_desk(saved_midway(history, closeness: closeness).under_earlier_rules()))
}

// Opens the page just after poem 3, in which the stranger asks with the bell and the pine.
pub fn open_when_asked() -> BrowserTab {
  open_midway(bell_and_pine + ["- bell pine"], closeness: 15)
}

// This is an invitation once the pine means longing and the fox promise.
pub const pine_and_fox = "the water goes on / one pine clinging to the cliff / a fox stops to drink"

// The moth and the pine mean longing, and the boat and the fox mean promise. Then they write
// `theirs`.
pub fn open_with_four_words(theirs: Str) -> BrowserTab {
  history: [Str] = ["moth - longing", "boat - promise", "pine - longing", "fox - promise"]
  open_midway(history + [theirs], closeness: 15)
}

// Opens the last screen of an exchange of five poems, in which the pine was turned.
pub fn open_at_meeting() -> BrowserTab {
  tab = open_midway(["bell - longing", "pine - doubt", "moth pine promise"], closeness: 15)
  send(tab, ["after the last bell", "one pine clinging to the cliff", "the water goes on"])
  tab
}

// Nothing may be moving while it is measured, and with fewer frames a wait is over sooner.
pub fn set_window(tab: BrowserTab, width: Int, height: Int) {
  tab.set_reduced_motion(true)
  tab.set_frame_rate(10)
  tab.resize(width, height)
}

// Opens the first night in a window of this size, and picks these phrases.
pub fn open_at(width: Int, height: Int, draft: [Str] = []) -> BrowserTab {
  tab = open_midway(["moth fox sorrow"])
  set_window(tab, width, height)
  write(tab, draft)
  tab
}

// Opens a phrase's tab, and returns the label of its button.
pub fn look_up(tab: BrowserTab, text: Str) -> Text {
  phrase = phrase_named(text)
  position = all_subjects().find(phrase.subject) else panic("its subject has no tab")
  tab.click(css("[role=tab]:nth-child({position + 1})"))
  "{text}, {phrase.syllables.with_noun("syllable", "syllables")}"
}

pub fn write(tab: BrowserTab, texts: [Str]) {
  for text in texts { tab.click(look_up(tab, text)) }
}

pub fn send(tab: BrowserTab, texts: [Str]) {
  write(tab, texts)
  tab.click(leave)
}

// Opens the Hint, which has to be closed, and reads it.
pub fn hint(tab: BrowserTab) -> Text {
  tab.click("Hint")
  tab.texts(css(".letter em"))[0]
}

// Turns an open book to the page after its glossary, and reads what you learned, if anything.
pub fn learned_lines(tab: BrowserTab) -> List<Text> {
  tab.click("Glossary")
  if tab.attribute("Next page", "aria-disabled") == "true" { return [] }
  tab.click("Next page")
  expect tab.texts(css(".pages h2")) == ["What you learned of them"]
  tab.texts(css(".lessons p"))
}

pub fn draft_lines(tab: BrowserTab) -> List<Text> {
  [1, 2, 3].map(line => tab.texts(css(".line:nth-of-type({line}) .placed")).join(" "))
}

pub fn draft_notes(tab: BrowserTab) -> List<Text> { tab.texts(css(".draft .margin p")) }

// Taps whatever is at this point of the window.
pub fn tap_at(tab: BrowserTab, x: F64, y: F64) {
  tab.finger_down(css("html"), x, y - tab.bounding_box(css("html")).y)
  tab.finger_up()
}
