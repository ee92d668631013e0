import json
import test_tabs { BrowserTab, css }
import ../playing { draft_lines, open_at_meeting, open_save, saved_text, send, set_window, write }
import ../rules/games { play }
import ../rules/keepsakes { Keepsakes }
import ./measuring { is_in_sight }

with test_tabs

const go_home = "Shelve it and walk home"

test "each finished book is shelved once, and the next stranger is someone else" {
  tab = open_at_meeting()
  tab.double_click(go_home)
  tab.click("Lift the stone")
  expect tab.is_visible("A slip of ruled paper is waiting under the stone.")
  for _ in 0..2 {
    send(tab, ["the water goes on", "a pale bow over the pool", "colors in the spray"])
  }

  expect tab.has_text(css(".finale"), "Too much went unanswered.")
  tab.click(go_home)

  tab.reload()
  expect tab.texts(css(".shelf small")) == ["A farewell, in 5 poems", "A meeting, in 5 poems"]
  tab.click(css(".shelf li:last-child button"))
  expect tab.texts(css(".label h2")) == ["The Bell and the Pine"]
}

test "an exchange that is given up isn't shelved, and leaves the shelf as it was" {
  tab = open_at_meeting()
  tab.click(go_home)
  tab.click("Lift the stone")
  tab.click("Start over")
  tab.click("Give them up")
  expect tab.texts(css(".shelf small")) == ["A meeting, in 5 poems"]
}

const old_shelf: Str = embed "../old_shelf.json"

// Opens the third night, with nothing drafted. The oldest book is a meeting, and the rest aren't.
fn open_with_books(count: Int) -> BrowserTab {
  books = Keepsakes.from_saved(old_shelf).shelf
  var desk = play(:nurse, :haiku, 4, 4)[2]
  desk.clear()
  shelf = List.filled_by(count, at => books[min(at, 1)])
  open_save(json.encode(Keepsakes { desk, shelf }))
}

test "a night offers the shelf whenever it has a book" {
  for count in 0..3 {
    tab = open_with_books(count)
    expect tab.is_visible("The third night") and tab.is_visible("Your shelf") == (count > 0)
  }
}

test "a shelved book can be read and downloaded during a night, which is left as it was" {
  tab = open_with_books(2)
  tab.click("Hint")
  write(tab, ["a fox stops to drink"])
  (screen, saved) = (tab.screen(), saved_text(tab))

  tab.click("Your shelf")
  expect tab.texts(css(".shelf small")) == ["A farewell, in 19 poems", "A meeting, in 5 poems"]
  tab.click(css(".shelf li:last-child button"))
  tab.click("Glossary")
  tab.click("poem 4")
  expect tab.texts(css(".marked .verse p"))[1] == "it is time I said goodbye"
  tab.click("Download")
  expect tab.downloads().map(file => file.name) == ["the-bell-and-the-pine.html"]
  tab.click("Close")
  tab.click("Back to your poem")

  expect draft_lines(tab) == ["a fox stops to drink", "", ""]
  expect tab.screen() == screen and saved_text(tab) == saved
}

test "the keyboard goes to the shelf and into a book, and comes back to where it was" {
  tab = open_with_books(2)
  tab.focus("The book so far")
  for key in ["tab", "enter", "tab", "tab", "enter"] { tab.press(key) }
  expect tab.texts(css(".label h2")) == ["The Bell and the Pine"]
  tab.press("escape")
  expect tab.count(css(".book")) == 0 and tab.is_focused(css(".shelf li:last-child button"))
  tab.press("escape")
  expect tab.count(css(".shelf")) == 0 and tab.is_focused("Your shelf")
}

test "on a phone, the oldest book and the way back are in sight, however long the shelf is" {
  set_time_limit(120s)
  tab = open_with_books(each(2, 30))
  set_window(tab, 390, 700)
  expect not tab.overflows_horizontally(css("html"))
  tab.click("Your shelf")
  tab.scroll_by(css("dialog"), 0.0, 5000.0)
  expect not tab.overflows_horizontally(css("dialog"))
  for target in [css("dialog"), css(".shelf li:last-child"), "Back to your poem"] {
    expect is_in_sight(tab, target, 0.0, 700.0)
  }
}

test "every label starts the same distance from its spine, during a night and on the first screen" {
  set_time_limit(120s)
  (width, height) = each((1366, 768), (390, 700))
  tab = open_with_books(2)
  set_window(tab, width, height)
  for presses in [["Your shelf"], ["Back to your poem", "Start over", "Give them up"]] {
    for press in presses { tab.click(press) }
    expect tab.texts(css(".shelf small")) == ["A farewell, in 19 poems", "A meeting, in 5 poems"]
    books = tab.bounding_boxes(css(".shelf li button"))
    labels = tab.bounding_boxes(css(".shelf li button > *"))
    indents = List.filled_by(4, at => labels[at].x - books[at / 2].x)
    expect indents.all(indent => (indent - indents[0]).abs() < 0.1)
  }
}
