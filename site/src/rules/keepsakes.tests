import ./games { play }
import ./samples { haiku }

test "the three strangers come in turn, and then the first again" {
  var keepsakes = Keepsakes {}
  for _ in 0..4 {
    keepsakes.begin(:haiku, 1)
    var exchange = keepsakes.desk?.exchange else panic("nothing was begun")
    while exchange.ending is none { exchange.reply(haiku("- - -")) }
    keepsakes.desk = Desk(exchange)
    keepsakes.put_away(1)
  }

  expect keepsakes.shelf.map(book => book.stranger.name)
    == ["baker", "nurse", "clockmaker", "baker"]
}

fn book(seed: u32) -> Exchange {
  play(:baker, :haiku, 0, seed).last()?.exchange else panic("no game")
}

fn desk(seed: u32) -> Desk { play(:baker, :haiku, 4, seed)[1] }

test "a sound save is read as it was written" {
  keepsakes = Keepsakes { desk: desk(1), shelf: [book(2), book(3)], unread: ["torn"] }
  expect Keepsakes.from_saved(json.encode(keepsakes)) == keepsakes
}

test "a save that can't be taken apart is kept whole" {
  for text in ["", "[]", `{"shelf":7}`, json.encode(Keepsakes { shelf: [book(1)] })[..90]] {
    expect Keepsakes.from_saved(text) == Keepsakes { unread: [text] }
  }
}

test "more damage doesn't displace what was set aside before" {
  expect Keepsakes.from_saved(`{"desk":1,"shelf":[2],"unread":["torn"]}`).unread
    == ["1", "2", "torn"]
}

test "a piece that can be read again comes back, but never in place of an exchange under way" {
  unread = [json.encode(desk(1)), json.encode(book(2))]
  expect Keepsakes.from_saved(json.encode(Keepsakes { shelf: [book(3)], unread }))
    == Keepsakes { desk: desk(1), shelf: [book(3), book(2)] }
  expect Keepsakes.from_saved(json.encode(Keepsakes { desk: desk(4), unread }))
    == Keepsakes { desk: desk(4), shelf: [book(2)], unread: unread[..1] }
}
