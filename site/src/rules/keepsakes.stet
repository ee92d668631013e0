// All that the page keeps between visits.
import json { Json }
import ./desk { Desk }
import ./exchange { Exchange }
import ./poem { Pattern }
import ./stranger { Stranger }

// The shelf has the finished books, the oldest first.
pub data Keepsakes { desk: Desk? = none, shelf: List<Exchange> = [] }
pub Keepsakes is Json

// Each book brings the next stranger. An exchange that is under way is never replaced.
pub fn Keepsakes.begin(edit self, pattern: Pattern, seed: u32) {
  claim if old @desk is not none { identical(self, old self) }
  claim if old @desk is none { @desk is some(desk) and desk.exchange.pattern == pattern }
  claim @shelf == old @shelf

  if @desk is not none { return }
  stranger = Stranger.all[@shelf.size % Stranger.all.size]
  @desk = Desk(Exchange(stranger, pattern, seed))
}
