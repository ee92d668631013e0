// An exchange together with the reply that you are putting together.
import json { Json }
import ./exchange { Exchange }
import ./phrase { Phrase }
import ./poem { LineNumber, Poem, syllables }
import ./reading { is_wordless }

must only panic explicitly

// `line` is the line that you are working on.
pub type Desk {
  pub readonly exchange: Exchange,
  pub readonly draft: Poem = Poem {},
  pub readonly line: LineNumber = 0,
}
  // No line of a draft ever runs over.
  claim every line in 0..3 {
    syllables(@draft.lines[line]) <= @exchange.pattern.beats[line]
  }
  // A draft says at most one feeling plainly, so a finished one is never refused for that.
  claim @draft.plain_feelings() <= 1
  // Working on a draft never touches what has been sent.
  claim every method except [send] { @exchange == old @exchange }

pub Desk is Json

pub fn Desk.new(take exchange: Exchange) -> Desk { Desk { exchange } }

// Returns how many more syllables a line needs.
pub fn Desk.room(self, line: LineNumber) -> Int {
  claim result + @draft.lines[line].sum(phrase => Int(phrase.syllables))
    == @exchange.pattern.beats[line]

  @exchange.pattern.beats[line] - syllables(@draft.lines[line])
}

pub fn Desk.is_finished(self) -> Bool {
  claim result == every line in 0..3 { @room(line) == 0 }

  @draft.keeps(@exchange.pattern)
}

// Finds a line with this much room. It tries the current line first, and then goes on round.
fn Desk.line_with_room(self, size: Int) -> LineNumber? {
  claim if result is some(line) { @room(line) >= size }
  claim if result is none {
    every line in 0..3 { @room(line) < size }
  }

  order: [LineNumber; 3] = [@line, (@line + 1) % 3, (@line + 2) % 3]
  order.first_where(line => @room(line) >= size)
}

// A poem has at most one plain feeling. Anything more has to be said by images.
pub fn Desk.can_add(self, phrase: Phrase) -> Bool {
  claim result
    == (@exchange.ending is none
      and (phrase.subject is not :feeling(_) or is_wordless(@draft))
      and any line in 0..3 { @room(line) >= phrase.syllables })

  is_second_feeling = phrase.subject is :feeling(_) and not is_wordless(@draft)
  @exchange.ending is none
    and not is_second_feeling
    and @line_with_room(phrase.syllables) is not none
}

pub fn Desk.add(edit self, phrase: Phrase) {
  // A phrase that fits goes on the end of one line, and nothing else is written.
  claim if old @can_add(phrase) {
    any line in 0..3 {
      @draft.lines[line] == old @draft.lines[line] + [phrase] and every other in 0..3 {
        other == line or @draft.lines[other] == old @draft.lines[other]
      }
    }
  } else {
    identical(self, old self)
  }

  if not @can_add(phrase) { return }
  line = @line_with_room(phrase.syllables) else return

  // A wordless draft has no plain feeling yet, so it has room for one.
  prove phrase.subject is not :feeling(_) or @draft.plain_feelings() == 0
  @draft.lines[line].push(phrase)
  @line = line
  @line = @line_with_room(1) else line
}

// Takes back whichever phrase is at this position, if there is one.
pub fn Desk.take_back(edit self, line: LineNumber, at: Int) {
  spec written = old @draft.lines[line]
  claim if 0 <= at < written.size {
    @draft.lines[line] == written[..at] + written[at + 1..] and every other in 0..3 {
      other == line or @draft.lines[other] == old @draft.lines[other]
    }
  } else {
    identical(self, old self)
  }

  if not (0 <= at < @draft.lines[line].size) { return }
  @draft.lines[line].remove(at)
  @line = line
}

pub fn Desk.choose_line(edit self, line: LineNumber) { @line = line }

// A katauta's last line is longer than its first, and so may not fit there.
pub fn Desk.can_swap(self) -> Bool {
  claim result
    == (@draft.lines[0] != @draft.lines[2]
      and (@exchange.pattern != :katauta or syllables(@draft.lines[2]) <= 5))

  @draft.lines[0] != @draft.lines[2]
    and syllables(@draft.lines[0]) <= @exchange.pattern.beats[2]
    and syllables(@draft.lines[2]) <= @exchange.pattern.beats[0]
}

// Makes the first and last lines change places.
pub fn Desk.swap(edit self) {
  claim if old @can_swap() {
    every line in 0..3 { @draft.lines[line] == old @draft.lines[2 - line] }
  } else {
    identical(self, old self)
  }

  // You go on with the first line that has room, if any has.
  claim if old @can_swap() and not @is_finished() {
    @room(@line) > 0 and every line in 0..@line { @room(line) == 0 }
  }

  // No phrase is added, lost or altered.
  claim is_permutation(@draft.phrases(), old @draft.phrases())

  if not @can_swap() { return }
  @draft.lines.swap(0, 2)
  @line = 0
  @line = @line_with_room(1) else 0
}

pub proof fn swapping_again_undoes_it(desk: Desk) {
  claim swapped(swapped(desk)).draft == desk.draft
}

fn swapped(take desk: Desk) -> Desk {
  desk.swap()
  desk
}

pub fn Desk.clear(edit self) {
  @draft = Poem {}
  @line = 0
}

// Leaves the draft under the stone. One that isn't finished stays on the desk.
pub fn Desk.send(edit self) {
  spec is_ready = old @is_finished() and old @exchange.ending is none
  claim if is_ready {
    @exchange.poems == old @exchange.poems + [old @draft, @exchange.latest()] and @draft == Poem {}
  }

  claim @exchange.pattern == old @exchange.pattern
  claim if not is_ready { identical(self, old self) }

  @exchange.reply(@draft) catch _ { return }
  @clear()
}
