// What you have learned of the stranger's hopes. As with the glossary, it is read from the poems.
import ./closeness { gives_hope, hope_after }
import ./exchange { Exchange, author }
import ./phrase { Feeling }
import ./reading { message }

must only panic explicitly

// When their poem ended on `after`, they hoped for `hope`. `poem` is the place of a reply to such a
// poem, and `is_given` is whether that reply gave it.
pub data Lesson { key after: Feeling, hope: Feeling, poem: Size, is_given: Bool }

// Returns what one poem teaches by itself.
fn lesson_at(exchange: Exchange, place: Size) -> Lesson? {
  proved require place < exchange.poems.size

  poems = exchange.poems
  brought_meeting = exchange.ending is some(:meeting(_)) and place == poems.size - 2
  if author(place) != :you or exchange.is_from_earlier_rules(place) or brought_meeting {
    return none
  }

  :feeling(after) = message(poems[..place - 1], poems[place - 1]) else return none
  hope = try hope_after(exchange.stranger, after)
  Lesson { after, hope, poem: place, is_given: gives_hope(poems[..place], poems[place], hope) }
}

// Returns a lesson for each hope that you have learned, in the order learned. It points to the
// first reply that gave the hope, or if none did, to the first that missed it.
pub fn lessons(exchange: Exchange) -> List<Lesson> {
  var found = List<Lesson>()
  for place in 0..exchange.poems.size {
    lesson = lesson_at(exchange, place) else continue
    if found.find_where(it => it.after == lesson.after) is some(at) {
      if lesson.is_given and not found[at].is_given { found[at] = lesson }
    } else {
      found.push(lesson)
    }
  }

  found
}

// Returns what they hope for now, if you have learned that. An invitation's hope is never learned.
pub fn learned_hope(exchange: Exchange) -> Feeling? {
  :feeling(after) = exchange.latest_message() else return none
  lessons(exchange).first_where(lesson => lesson.after == after)?.hope
}
