// How an exchange can end, and which ending a reply brings. The claims are on `Exchange.reply`.
import json { Json }
import ./closeness { Closeness, whole_bow }
import ./phrase { Image }
import ./reading { Message }
import ./stranger { nights }

must only panic explicitly

pub type Walker = you | stranger
pub Walker is Json

pub data Meeting { place: Image, hour: Image, proposer: Walker }
pub Meeting is Json

// You said goodbye, the stranger lost heart, or the nights ran out.
pub type Farewell = chosen | estranged | moonset
pub Farewell is Json

pub type Ending = meeting(Meeting) | farewell(Farewell)
pub Ending is Json

// How things stand once the stranger has read your reply, and before they write back. `theirs` is
// what their last poem said, and `yours` is what they heard in the reply.
pub data Standing {
  night: Int,
  theirs: Message,
  yours: Message,
  you_said_parting: Bool,
  closeness_before: Closeness,
  closeness_after: Closeness,
}

// Returns none if the exchange goes on. If several endings are due, the first here is the one told.
pub fn Standing.ending(self) -> Ending? {
  if @yours is :invitation(place, hour) and @closeness_before == whole_bow {
    proposer: Walker = if @theirs is :invitation(_, _) { :stranger } else { :you }
    return :meeting(Meeting { place, hour, proposer })
  }

  is_yes = @yours is :feeling(:promise) and not @you_said_parting
  if @theirs is :invitation(place, hour) and is_yes {
    return :meeting(Meeting { place, hour, proposer: :stranger })
  }

  if @yours is :goodbye { return :farewell(:chosen) }
  if @closeness_after == 0 { return :farewell(:estranged) }
  if @night == nights { :farewell(:moonset) } else { none }
}
