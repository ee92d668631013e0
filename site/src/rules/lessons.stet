// What you have learned of the stranger's hopes. As with the glossary, it is read from the poems.
import ./closeness { gives_hope, hope_after }
import ./exchange { Exchange, author }
import ./phrase { Feeling }
import ./poem { Poem }
import ./reading { ends_on, message, says }

must only panic explicitly

// When their poem ended on `after`, they hoped for `hope`. `poem` is the position of a reply to
// such a poem, and `is_given` is whether that reply gave it.
pub data Lesson { key after: Feeling, hope: Feeling, poem: Size, is_given: Bool }

// Whether the poem at this position is a reply that teaches what they hope for after this feeling.
spec fn teaches(exchange: Exchange, position: Int, after: Feeling) -> Bool {
  poems = exchange.poems
  0 < position < poems.size
    and position % 2 == 1
    and exchange.teaches_from is some(first)
    and first <= position
    and not (exchange.ending is some(:meeting(_)) and position == poems.size - 2)
    and message(poems[..position - 1], poems[position - 1]) == :feeling(after)
    and after != :parting
}

spec fn is_learned_by(exchange: Exchange, after: Feeling, end: Int) -> Bool {
  any position in 0..end { teaches(exchange, position, after) }
}

pub spec fn has_learned(exchange: Exchange, after: Feeling) -> Bool {
  is_learned_by(exchange, after, exchange.poems.size)
}

// Whether the poem at this position gave a hope, as it was read then. No later poem comes into it.
spec fn gave(poems: [Poem], position: Int, hope: Feeling) -> Bool {
  ends_on(poems[..position], poems[position], hope)
    and not says(poems[..position], poems[position], :parting)
}

spec fn is_true(exchange: Exchange, lesson: Lesson) -> Bool {
  teaches(exchange, lesson.poem, lesson.after)
    and hope_after(exchange.stranger, lesson.after) == lesson.hope
    and lesson.is_given == gave(exchange.poems, lesson.poem, lesson.hope)
}

// Among the poems before `end`, a miss is named only if no reply gave the hope, and no earlier
// reply could have been named.
spec fn names_first(exchange: Exchange, lesson: Lesson, end: Int) -> Bool {
  every position in 0..end {
    if teaches(exchange, position, lesson.after) {
      if gave(exchange.poems, position, lesson.hope) {
        lesson.is_given and lesson.poem <= position
      } else {
        lesson.is_given or lesson.poem <= position
      }
    }
  }
}

spec fn is_learned_sooner(exchange: Exchange, one: Feeling, other: Feeling) -> Bool {
  any position in 0..exchange.poems.size {
    teaches(exchange, position, one) and not is_learned_by(exchange, other, position + 1)
  }
}

spec fn is_in_order(exchange: Exchange, listed: [Lesson]) -> Bool {
  every later in 0..listed.size {
    every earlier in 0..later {
      is_learned_sooner(exchange, listed[earlier].after, listed[later].after)
    }
  }
}

// Returns what one poem teaches by itself.
fn lesson_at(exchange: Exchange, position: Size) -> Lesson? {
  proved require position < exchange.poems.size
  claim every after: Feeling {
    (result?.after == after) == teaches(exchange, position, after)
  }

  claim if result is some(lesson) { lesson.poem == position and is_true(exchange, lesson) }

  poems = exchange.poems
  brought_meeting = exchange.ending is some(:meeting(_)) and position == poems.size - 2
  if author(position) != :you or exchange.is_from_earlier_rules(position) or brought_meeting {
    return none
  }

  :feeling(after) = message(poems[..position - 1], poems[position - 1]) else return none
  hope = try hope_after(exchange.stranger, after)
  Lesson {
    after,
    hope,
    poem: position,
    is_given: gives_hope(poems[..position], poems[position], hope),
  }
}

// Returns a lesson for each hope that you have learned, in the order learned. It points to the
// first reply that gave the hope, or if none did, to the first that missed it.
pub fn lessons(exchange: Exchange) -> List<Lesson> {
  // Each lesson is true of the poem that it points to, and none is left out.
  claim every lesson in result { is_true(exchange, lesson) }
  claim every lesson in result { names_first(exchange, lesson, exchange.poems.size) }
  claim every after: Feeling {
    result.any(it => it.after == after) == has_learned(exchange, after)
  }

  // Each was learned before those that follow it, so none is listed twice.
  claim is_in_order(exchange, result)

  var found = List<Lesson>()
  for position in 0..exchange.poems.size {
    invariant every it in found {
      is_true(exchange, it) and it.poem < position and names_first(exchange, it, position)
    }

    invariant every after: Feeling {
      found.any(it => it.after == after) == is_learned_by(exchange, after, position)
    }

    invariant is_in_order(exchange, found)

    lesson = lesson_at(exchange, position) else continue
    if found.find_where(it => it.after == lesson.after) is some(at) {
      if lesson.is_given and not found[at].is_given { found[at] = lesson }
    } else {
      found.push(lesson)
    }
  }

  found
}

// Returns what they hope for now, if you have learned that. An invitation's hope is never learned.
pub fn learned_hope(exchange: Exchange) -> Feeling? {
  claim result
    == if exchange.latest_message() is :feeling(after) and has_learned(exchange, after) {
      hope_after(exchange.stranger, after)
    } else {
      none
    }

  :feeling(after) = exchange.latest_message() else return none
  lessons(exchange).first_where(lesson => lesson.after == after)?.hope
}
