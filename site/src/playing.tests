// Steps that the page tests share.
import json
import test_tabs { BrowserTab, css, open_tab }
import ./rules/phrasebook { all_subjects }
import ./rules/samples { haiku, phrase_named, quoted }
import ./rules/stranger { Stranger }

// Saves an exchange of haiku, whose other fields are in `rest` as JSON, and reloads the page.
// Each poem is given by its words, as for `quoted`, or by its subjects, as for `haiku`.
pub fn load(tab: BrowserTab, history: [Str], rest: Str, stranger: Stranger = :baker) {
  poems = json.encode(history.map(it => if it.contains(" / ") { quoted(it) } else { haiku(it) }))
  exchange =
    `{"pattern":"haiku","seed":7,"poems":` + "{poems},\"stranger\":\"{stranger.name}\",{rest}\}"
  tab.store(:unsent, "waterfall", `{"desk":{"exchange":` + exchange + "\}\}")
  tab.reload()
}

// Opens the page in the middle of an exchange of haiku, which ends with the stranger's poem. As
// in an older save, the replies so far teach nothing.
pub fn open_midway(history: [Str], closeness: Int = 5, stranger: Stranger = :baker) -> BrowserTab {
  tab = open_tab("/")
  load(tab, history, `"closeness":` + "{closeness}", stranger: stranger)
  tab
}

// Opens the page like that, but with all that the replies so far would have taught.
pub fn open_having_learned(
  history: [Str],
  closeness: Int = 5,
  stranger: Stranger = :baker,
) -> BrowserTab {
  tab = open_tab("/")
  load(tab, history, `"teaches_from":1,"closeness":` + "{closeness}", stranger: stranger)
  tab
}

// Opens the page just after poem 3, in which the stranger asks with the bell and the pine.
pub fn open_when_asked() -> BrowserTab {
  open_midway(["bell - longing", "pine - promise", "- bell pine"], closeness: 15)
}

// Opens a phrase's tab, and returns the label of its button.
pub fn look_up(tab: BrowserTab, text: Str) -> Text {
  phrase = phrase_named(text)
  place = all_subjects().find(phrase.subject) else panic("its subject has no tab")
  tab.click(css("[role=tab]:nth-child({place + 1})"))
  "{text}, {phrase.syllables.with_noun("syllable", "syllables")}"
}

pub fn write(tab: BrowserTab, texts: [Str]) {
  for text in texts { tab.click(look_up(tab, text)) }
}

pub fn send(tab: BrowserTab, texts: [Str]) {
  write(tab, texts)
  tab.click("Leave it under the stone")
}

// Opens the Hint, which has to be closed, and reads it.
pub fn hint(tab: BrowserTab) -> Text {
  tab.click("Hint")
  tab.texts(css(".letter em"))[0]
}

// Turns an open book to the page after its glossary, and reads what you learned, if anything.
pub fn learned_lines(tab: BrowserTab) -> List<Text> {
  tab.click("Glossary")
  if tab.attribute("Next page", "aria-disabled") == "true" { return [] }
  tab.click("Next page")
  expect tab.texts(css(".pages h2")) == ["What you learned of them"]
  tab.texts(css(".lessons p"))
}

pub fn draft_lines(tab: BrowserTab) -> List<Text> {
  [1, 2, 3].map(line => tab.texts(css(".line:nth-of-type({line}) .placed")).join(" "))
}

// Taps whatever is at this point of the window.
pub fn tap_at(tab: BrowserTab, x: F64, y: F64) {
  tab.finger_down(css("html"), x, y - tab.bounding_box(css("html")).y)
  tab.finger_up()
}
