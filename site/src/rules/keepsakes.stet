// All that the page keeps between visits.
import json { Json }
import ./desk { Desk }
import ./exchange { Exchange }
import ./poem { Pattern }
import ./stranger { Stranger }

must only panic explicitly

// The shelf has the finished books, the oldest first.
pub data Keepsakes { desk: Desk? = none, shelf: List<Exchange> = [] }
pub Keepsakes is Json

// Each book brings the next stranger. An exchange that is under way is never replaced.
pub fn Keepsakes.begin(edit self, pattern: Pattern, seed: u32) {
  claim if old @desk is not none { identical(self, old self) }
  claim if old @desk is none { @desk is some(desk) and desk.exchange.pattern == pattern }
  claim @shelf == old @shelf

  if @desk is not none { return }
  stranger = Stranger.all[@shelf.size % Stranger.all.size]
  @desk = Desk(Exchange(stranger, pattern, seed))
}

// Clears the desk. A finished exchange goes on the shelf, and an unfinished one is given up.
// The seed names the exchange that was meant, since another tab may have begun a new one.
pub fn Keepsakes.put_away(edit self, seed: u32) {
  claim if old @desk is some(desk) and desk.exchange.seed == seed {
    @desk is none
      and @shelf
        == if desk.exchange.ending is none { old @shelf } else { old @shelf + [desk.exchange] }
  } else {
    identical(self, old self)
  }

  exchange = @desk?.exchange else return
  if exchange.seed != seed { return }
  if exchange.ending is not none { @shelf.push(exchange) }
  @desk = none
}
