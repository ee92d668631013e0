import test_tabs { BrowserTab, css }
import ../playing { open_at, send }

with test_tabs

fn gap_between(tab: BrowserTab, selector: Str) -> F64 {
  [left, right] = tab.bounding_boxes(css(selector)) else panic("there should be two phrases")
  right.x - left.x - left.width
}

test "phrases that share a line are two word spaces apart, with nothing put between them" {
  set_time_limit(120s)
  (width, type_size) = each((390, 17.6), (1366, 20.8))
  two_spaces = 2.0 * 0.32 * type_size  // A wide typeface's space is 0.32 em.
  tab = open_at(width, 700, draft: ["white plum", "a young fox"])
  expect gap_between(tab, ".placed") >= two_spaces

  send(tab, ["the falls talk on in the dark", "the water goes on"])
  tab.click("The book so far")
  tab.click("Previous page")
  tab.click("Previous page")
  expect gap_between(tab, "#poem-1 .verse p:first-child > span") >= two_spaces
  expect tab.texts(css("#poem-1 .verse p"))[0] == "white plum a young fox"

  tab.click("Download")
  book = tab.downloads()[0].text()
  expect book.contains(`<p>white plum<span class="pause"> </span>a young fox<br>`)
  expect book.contains(`.pause { word-spacing: 0.55em }`)
}
