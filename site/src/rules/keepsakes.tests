import ./samples { haiku }

test "the three strangers come in turn, and then the first again" {
  var keepsakes = Keepsakes {}
  for _ in 0..4 {
    keepsakes.begin(:haiku, 1)
    var exchange = keepsakes.desk?.exchange else panic("nothing was begun")
    while exchange.ending is none { exchange.reply(haiku("- - -")) }
    keepsakes.desk = Desk(exchange)
    keepsakes.put_away(1)
  }

  expect keepsakes.shelf.map(book => book.stranger.name)
    == ["baker", "nurse", "clockmaker", "baker"]
}
