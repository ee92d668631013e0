// Exchanges that are under way, written as a save has them. Every test makes its own here.
import json { Json }
import ./ending { Ending }
import ./exchange { Exchange }
import ./phrase { Feeling }
import ./poem { Pattern, Poem }
import ./samples { haiku, quoted }
import ./stranger { Stranger }

// This has none of Exchange's claims, so it can hold what the game would never write. A field that
// is none is left out of the save, and one that is some(none) is written as null.
pub data SavedExchange {
  stranger: Stranger,
  pattern: Pattern = :haiku,
  seed: u32 = 7,
  poems: List<Poem>,
  closeness: Int,
  ending: Ending?? = none,
  answered: Feeling?? = none,
  teaches_from: Int? = none,
}

pub SavedExchange is Json

// `history` is the haiku so far, and ends with the stranger's. Each is given by its words, as for
// `quoted`, or by its subjects, as for `haiku`.
pub fn saved_midway(
  history: [Str],
  closeness: Int = 5,
  stranger: Stranger = :baker,
) -> SavedExchange {
  poems = history.map(it => if it.contains(" / ") { quoted(it) } else { haiku(it) })
  SavedExchange { stranger, poems, closeness, teaches_from: if poems.size > 1 { 1 } else { none } }
}

// Before each stranger had their own hopes, no reply taught anything.
pub fn SavedExchange.under_earlier_rules(self) -> SavedExchange {
  SavedExchange { ..self, teaches_from: none }
}

pub fn SavedExchange.load(self) -> Exchange { json.decode<Exchange>(json.encode(self)) }

pub fn midway(history: [Str], closeness: Int = 5, stranger: Stranger = :baker) -> Exchange {
  saved_midway(history, closeness: closeness, stranger: stranger).load()
}
