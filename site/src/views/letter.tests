import test_tabs { css }
import ../clues { clue }
import ../playing { full_draft, hint, open_midway, send }

with test_tabs

test "the Hint opens and closes, and is closed again on the next night" {
  tab = open_midway(["moth fox sorrow"])
  expect hint(tab) == clue(:baker, :sorrow)
  tab.click("Hide hint")
  expect tab.count(css(".letter em")) == 0

  expect hint(tab) == clue(:baker, :sorrow)
  send(tab, full_draft)
  expect tab.texts(css("h1")) == ["The second night"]
  expect tab.is_visible("Hint") and tab.count(css(".letter em")) == 0
}
