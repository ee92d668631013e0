// What the page keeps, when what it finds saved is damaged.
import json
import test_tabs { BrowserTab, css, open_tab }
import ./rules/games { play }

with test_tabs

// Returns three finished books, and then a desk with a draft on it, each as it is saved.
fn saved_pieces() -> List<Text> {
  books = [u32(1), 2, 3].map(seed => {
    desks = play(:nurse, :haiku, 0, seed)
    json.encode(desks[desks.size - 1].exchange)
  })

  books + [json.encode(play(:nurse, :haiku, 4, 4)[1])]
}

fn open_saved(pieces: [Text]) -> BrowserTab {
  tab = open_tab("/")
  tab.store(:local, "waterfall", "\{\"desk\":{pieces[3]},\"shelf\":[{pieces[..3].join(",")}]\}")
  tab.reload()
  tab
}

test "a damaged exchange on the desk doesn't empty the shelf" {
  var pieces = saved_pieces()
  pieces[3] = pieces[3].replace(`"haiku"`, `"whisper"`)
  tab = open_saved(pieces)
  expect tab.count(css(".shelf li")) == 3
}

type Harm = Int where 0 <= it < 4

const damage: [(Str, Str)] = [
  (`"haiku"`, `"whisper"`),
  (`"nurse"`, `"miller"`),
  (`"closeness":`, `"closeness":99`),
  (`"poems":`, `"verses":`),
]

test "whichever pieces are damaged, the others are shown, and the damaged ones are told of and kept" (
  harms: [Harm?; 4],
) {
  var pieces = saved_pieces()
  for at, harm in harms {
    if harm is some(kind) {
      pieces[at] = pieces[at].replace(damage[kind].0, damage[kind].1)
    }
  }

  tab = open_saved(pieces)
  expect tab.is_visible("The second night") == (harms[3] is none)
  if harms[3] is not none { tab.click("Lift the stone") }
  tab.click("Start over")
  tab.click("Give them up")
  tab.reload()

  expect tab.count(css(".shelf li")) == harms[..3].count(harm => harm is none)
  expect tab.count(css(".unread")) == if harms.any(harm => harm is not none) { 1 } else { 0 }
  text = tab.stored(:local, "waterfall") else panic("nothing was saved")
  for at, harm in harms { expect harm is none or text.contains(json.quote(pieces[at])) }
}
