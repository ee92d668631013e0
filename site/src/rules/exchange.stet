// A whole correspondence, as it is saved. The stranger's poems are at even positions, and yours are
// at odd ones.
import json { Json }
import random
import ./closeness { Closeness, best_gain, first_closeness, mood, reception, whole_bow }
import ./ending { Ending, Standing, Walker }
import ./glossary { images_for, meaning }
import ./phrase { Feeling }
import ./poem { Pattern, Poem }
import ./reading { Message, ends_on, is_wordless, message, says }
import ./stranger { Stranger, answer, answer_given, nights, write_back, write_first }

must only panic explicitly

pub type Refusal = has_ended | breaks_pattern | too_plain

pub type Exchange {
  pub readonly stranger: Stranger,
  pub readonly pattern: Pattern,
  pub readonly seed: u32,
  pub readonly poems: List<Poem>,
  pub readonly closeness: Closeness,
  pub readonly ending: Ending?,
  // This is the feeling that the stranger's latest poem gave in answer to yours.
  pub readonly answered: Feeling? = none,
  // This is the position of your first reply since each stranger has had their own hopes. An older
  // save may have replies before it, or may have ended without one.
  pub readonly teaches_from: Size? = none,
}
  // Every poem keeps the chosen pattern.
  claim every poem in @poems { poem.keeps(@pattern) }
  // The stranger has always written last, and the last night ends the exchange.
  claim @poems.size % 2 == 1 and @poems.size <= 2 * nights + 1
  claim @ending is not none or @poems.size < 2 * nights
  // Each of your replies says at most one feeling plainly.
  claim every position, poem in @poems { position % 2 == 0 or poem.plain_feelings() <= 1 }
  // There is no answer before your first reply. Older saves have replies but no answer.
  claim @answered is none or @poems.size >= 3
  // The stranger asks only when the bow is whole, so they never turn down a yes.
  claim @ending is not none
    or @closeness == whole_bow
    or message(@poems[..@poems.size - 1], @poems[@poems.size - 1]) is not :invitation(_, _)

pub Exchange is Json

pub fn Exchange.new(stranger: Stranger, pattern: Pattern, seed: u32) -> Exchange {
  claim result.pattern == pattern and result.poems.size == 1 and result.ending is none
  claim result.closeness == 4 and result.stranger == stranger and result.seed == seed
  claim not says([], result.poems[0], :parting)
  claim result.teaches_from is none

  var rng = random.stream(seed, 0)
  first = write_first(stranger, pattern, edit rng)
  Exchange { stranger, pattern, seed, poems: [first], closeness: first_closeness, ending: none }
}

pub fn author(position: Int) -> Walker {
  if position % 2 == 0 { :stranger } else { :you }
}

// Nights count from one. The stranger's answer on the night after the last has no reply.
pub fn night_of(position: Int) -> Int { position / 2 + 1 }

pub fn Exchange.night(self) -> Int { night_of(@poems.size - 1) }

// A meeting needs the moonbow to be whole by the last night. Its images aren't counted here.
pub fn Exchange.is_out_of_reach(self) -> Bool {
  @closeness + best_gain * (nights - @night()) < whole_bow
}

pub fn Exchange.latest(self) -> Poem { @poems[@poems.size - 1] }

pub fn Exchange.latest_message(self) -> Message {
  claim result == message(@poems[..@poems.size - 1], @poems[@poems.size - 1])

  // An invitation turns nothing, so its images still mean what they did.
  claim if result is :invitation(place, hour) {
    meaning(@poems, place) == Feeling.promise and meaning(@poems, hour) == Feeling.longing
  }

  message(@poems[..@poems.size - 1], @latest())
}

// Returns your latest poem, and those that came before it.
pub fn Exchange.your_latest(self) -> ([Poem], Poem) {
  proved require @poems.size >= 3

  (@poems[..@poems.size - 2], @poems[@poems.size - 2])
}

// Whether the reply at this position was left while every stranger hoped for the same things.
pub fn Exchange.is_from_earlier_rules(self, position: Int) -> Bool {
  position < (@teaches_from else return true)
}

// Leaves your poem under the stone, and takes the stranger's answer from there.
pub fn Exchange.reply(edit self, poem: Poem) {
  // --- What is refused, and what is kept ---

  // A reply is refused only for these three reasons, and then nothing changes.
  claim succeeds == (old @ending is none and poem.keeps(@pattern) and poem.plain_feelings() <= 1)
  claim if fails { identical(self, old self) }
  claim @pattern == old @pattern and @stranger == old @stranger and @seed == old @seed

  // What was written stays written.
  claim if succeeds { @poems == old @poems + [poem, @latest()] }

  // The first reply under these rules is marked, and the mark never moves.
  claim if succeeds { @teaches_from == (old @teaches_from else old @poems.size) }

  // --- Their answer ---

  // The stranger reads your poem by the history of its images, and answers that. In a farewell,
  // sorrow takes the place of promise.
  spec usual = answer(message(old @poems, poem), mood(old @closeness))
  claim if succeeds {
    @answered
      == if usual == :promise and @ending is some(:farewell(_)) { Feeling.sorrow } else { usual }
  }

  // Their poem says the answer.
  claim if succeeds and @answered is some(feeling) {
    says(@poems[..@poems.size - 1], @latest(), feeling)
  }

  // An answer that already has an image is never said plainly.
  claim if succeeds and @answered is some(feeling) {
    images_for(@poems[..@poems.size - 1], feeling).is_empty()
      or not @latest().subjects().has(:feeling(feeling))
  }

  // --- The moonbow ---

  // The moonbow moves by how the reply is received, and a meeting makes it whole.
  claim if succeeds {
    @closeness
      == if @ending is some(:meeting(_)) {
        whole_bow
      } else {
        reception(@stranger, old @poems, poem).move(old @closeness)
      }
  }

  // A meeting that is out of reach doesn't come, and never comes back within reach.
  claim if succeeds and old @is_out_of_reach() {
    @ending is not some(:meeting(_)) and @is_out_of_reach()
  }

  // --- A meeting ---

  // An invitation is accepted once the bow is whole.
  claim if succeeds and message(old @poems, poem) is :invitation(_, _) {
    (@ending is some(:meeting(_))) == (old @closeness == whole_bow)
  }

  // If they have asked, a reply that ends on promise says yes, unless it says parting. The only
  // other way to say yes is to ask them back.
  claim if succeeds and old @latest_message() is :invitation(_, _) {
    (@ending is some(:meeting(_)))
      == ((ends_on(old @poems, poem, :promise) and not says(old @poems, poem, :parting))
        or message(old @poems, poem) is :invitation(_, _))
  }

  // No meeting comes from a reply that says parting, plainly or by an image.
  claim if succeeds and says(old @poems, poem, :parting) { @ending is not some(:meeting(_)) }

  // A meeting needs the whole bow and both images to be there before the reply.
  claim if succeeds and @ending is some(:meeting(_)) {
    old @closeness == whole_bow
      and not images_for(old @poems, :longing).is_empty()
      and not images_for(old @poems, :promise).is_empty()
  }

  // Nobody meets unless one of them proposed it. The meeting is at the place and hour of the latest
  // invitation, and credits whoever asked first.
  claim if succeeds and @ending is some(:meeting(meeting)) {
    proposal = Message.invitation(meeting.place, meeting.hour)
    (meeting.proposer == :stranger) == (old @latest_message() is :invitation(_, _))
      and if message(old @poems, poem) is :invitation(_, _) {
        message(old @poems, poem) == proposal
      } else {
        old @latest_message() == proposal
      }
  }

  // They accept your invitation by saying it back, and never name another place or hour.
  claim if succeeds and @ending is some(:meeting(meeting)) {
    if message(old @poems, poem) is :invitation(_, _) or @latest_message() is :invitation(_, _) {
      @latest_message() == :invitation(meeting.place, meeting.hour)
    }
  }

  // Their last poem never changes what the image of the place or the hour means.
  claim if succeeds and @ending is some(:meeting(meeting)) {
    every image in [meeting.place, meeting.hour] {
      meaning(@poems, image) == meaning(@poems[..@poems.size - 1], image)
    }
  }

  // --- A farewell ---

  // Each farewell comes exactly when it is due. If several are, the first of these is the one told.
  spec is_goodbye = is_wordless(poem) and says(old @poems, poem, :parting)
  claim if succeeds { (@ending == Ending.farewell(:chosen)) == is_goodbye }
  claim if succeeds {
    (@ending == Ending.farewell(:estranged)) == (@closeness == 0 and not is_goodbye)
  }

  claim if succeeds {
    (@ending == Ending.farewell(:moonset))
      == (@poems.size / 2 == 9
        and @ending is not some(:meeting(_))
        and @closeness > 0
        and not is_goodbye)
  }

  // The stranger never leaves without saying so, and never says so and stays.
  claim if succeeds {
    says(@poems[..@poems.size - 1], @latest(), :parting) == (@ending is some(:farewell(_)))
  }

  // They never promise as they leave, plainly or by an image.
  claim if succeeds and @ending is some(:farewell(_)) {
    not says(@poems[..@poems.size - 1], @latest(), :promise)
  }

  if @ending is not none { fail Refusal.has_ended }
  if not poem.keeps(@pattern) { fail Refusal.breaks_pattern }
  if poem.plain_feelings() > 1 { fail Refusal.too_plain }

  standing = @standing_after(poem)
  ending = standing.ending()
  prove if ending is some(:meeting(meeting)) {
    images_for(@poems, :promise).has(meeting.place)
      and images_for(@poems, :longing).has(meeting.hour)
  }

  var poems = @poems + [poem], rng = random.stream(@seed, @night())
  written_back = write_back(@stranger, @pattern, poems, standing, ending, edit rng)
  poems.push(written_back)

  if @teaches_from is none { @teaches_from = @poems.size }
  @poems = poems
  @answered = answer_given(standing, ending)
  @closeness = if ending is some(:meeting(_)) { whole_bow } else { standing.closeness_after }
  @ending = ending
}

fn Exchange.standing_after(self, poem: Poem) -> Standing {
  Standing {
    night: @night(),
    theirs: @latest_message(),
    yours: message(@poems, poem),
    you_said_parting: says(@poems, poem, :parting),
    closeness_before: @closeness,
    closeness_after: reception(@stranger, @poems, poem).move(@closeness),
  }
}
