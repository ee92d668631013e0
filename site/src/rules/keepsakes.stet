// All that the page keeps between visits.
import json { Json, RawJson }
import ./desk { Desk }
import ./exchange { Exchange }
import ./poem { Pattern }
import ./stranger { Stranger }

must only panic explicitly

// The shelf has the finished books, the oldest first. `unread` has the text of each saved piece
// that couldn't be read, which is tried again at every visit.
pub data Keepsakes { desk: Desk? = none, shelf: List<Exchange> = [], unread: List<Text> = [] }
pub Keepsakes is Json

// Reads all that it can of a save, so that damage to one exchange costs no other.
pub fn Keepsakes.from_saved(text: Str) -> Keepsakes {
  var keepsakes = json.try_decode<Keepsakes>(text) else Keepsakes { unread: pieces_of(text) }
  for piece in replace(edit keepsakes.unread, []) { keepsakes.take_in(piece) }
  keepsakes
}

data Pieces { desk: RawJson? = none, shelf: List<RawJson> = [], unread: List<Text> = [] }
Pieces is Json

// A save that can't even be taken apart is one piece.
fn pieces_of(text: Str) -> List<Text> {
  pieces = json.try_decode<Pieces>(text) else return [text]
  desk: List<Text> = if pieces.desk is some(raw) { [raw.json()] } else { [] }
  desk + pieces.shelf.map(book => book.json()) + pieces.unread
}

fn Keepsakes.take_in(edit self, piece: Str) {
  if json.try_decode<Exchange>(piece) is some(book) {
    @shelf.push(book)
  } else if @desk is none and json.try_decode<Desk>(piece) is some(desk) {
    @desk = desk
  } else {
    @unread.push(piece)
  }
}

// Each book brings the next stranger. An exchange that is under way is never replaced.
pub fn Keepsakes.begin(edit self, pattern: Pattern, seed: u32) {
  claim if old @desk is not none { identical(self, old self) }
  claim if old @desk is none { @desk is some(desk) and desk.exchange.pattern == pattern }
  claim @shelf == old @shelf and @unread == old @unread

  if @desk is not none { return }
  stranger = Stranger.all[@shelf.size % Stranger.all.size]
  @desk = Desk(Exchange(stranger, pattern, seed))
}

// Clears the desk. A finished exchange goes on the shelf, and an unfinished one is given up.
// The seed names the exchange that was meant, since another tab may have begun a new one.
pub fn Keepsakes.put_away(edit self, seed: u32) {
  claim if old @desk is some(desk) and desk.exchange.seed == seed {
    @desk is none
      and @shelf
        == if desk.exchange.ending is none { old @shelf } else { old @shelf + [desk.exchange] }
  } else {
    identical(self, old self)
  }

  claim @unread == old @unread

  exchange = @desk?.exchange else return
  if exchange.seed != seed { return }
  if exchange.ending is not none { @shelf.push(exchange) }
  @desk = none
}
