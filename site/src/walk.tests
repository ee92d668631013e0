// What the page keeps, when what it finds saved is damaged.
import json
import test_tabs { BrowserTab, css, open_tab }
import ./rules/games { play }

with test_tabs

// Returns three finished books, and then a desk with a draft on it, each as it is saved.
fn saved_pieces() -> List<Text> {
  books = [u32(1), 2, 3].map(seed => {
    desks = play(:nurse, :haiku, 0, seed)
    json.encode(desks[desks.size - 1].exchange)
  })

  books + [json.encode(play(:nurse, :haiku, 4, 4)[1])]
}

fn open_saved(pieces: [Text]) -> BrowserTab {
  tab = open_tab("/")
  tab.store(:local, "waterfall", "\{\"desk\":{pieces[3]},\"shelf\":[{pieces[..3].join(",")}]\}")
  tab.reload()
  tab
}

test "a damaged exchange on the desk doesn't empty the shelf" {
  var pieces = saved_pieces()
  pieces[3] = pieces[3].replace(`"haiku"`, `"whisper"`)
  tab = open_saved(pieces)
  expect tab.count(css(".shelf li")) == 3
}
