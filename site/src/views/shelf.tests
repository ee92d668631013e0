import test_tabs { BrowserTab, css }
import ../playing { open_midway, send }

with test_tabs

const go_home = "Shelve it and walk home"

fn open_at_meeting() -> BrowserTab {
  tab = open_midway(["bell - longing", "pine - doubt", "moth pine promise"], closeness: 15)
  send(tab, ["after the last bell", "one pine clinging to the cliff", "the water goes on"])
  tab
}

test "each finished book is shelved once, and the next stranger is someone else" {
  tab = open_at_meeting()
  tab.double_click(go_home)
  tab.click("Lift the stone")
  expect tab.is_visible("A slip of ruled paper is waiting under the stone.")
  for _ in 0..4 {
    send(tab, ["the water goes on", "a pale bow over the pool", "colors in the spray"])
  }

  expect tab.has_text(css(".finale"), "Too much went unanswered.")
  tab.click(go_home)

  tab.reload()
  expect tab.texts(css(".shelf small")) == ["A farewell, in 9 poems", "A meeting, in 5 poems"]
  tab.click(css(".shelf li:last-child button"))
  expect tab.texts(css(".label h2")) == ["The Bell and the Pine"]
}

test "an exchange that is given up isn't shelved, and leaves the shelf as it was" {
  tab = open_at_meeting()
  tab.click(go_home)
  tab.click("Lift the stone")
  tab.click("Start over")
  tab.click("Give them up")
  expect tab.texts(css(".shelf small")) == ["A meeting, in 5 poems"]
}

test "the downloaded book has the poems, the ending, and a glossary that links to them" {
  tab = open_at_meeting()
  tab.click("Open the book")
  tab.click("Download")
  [file] = tab.downloads() else panic("one file should have been downloaded")
  book = file.text()

  expect file.name == "the-bell-and-the-pine.html"
  expect book.split_text("<article").list().size == 6
  expect book.contains(
    "<article id=\"poem-4\" class=\"by-you\">\n<h2>Poem 4 · Yours</h2>\n<p>after the last bell<br>one pine clinging to the cliff<br>the water goes on</p>"
  )
  expect book.contains("you go up to the bent pine.")
  expect book.contains(
    `<dt>pine</dt><dd><i>promise</i>, from <a href="#poem-3">poem 3</a></dd><dd>once <i>doubt</i>, from <a href="#poem-2">poem 2</a></dd>`
  )
}
