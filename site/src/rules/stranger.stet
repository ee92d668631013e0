// What the stranger chooses to write: an answer to your poem, and something of their own.
// compose.stet finds the words for it.
import json { Json }
import random { Rng }
import ./closeness { Mood, mood, whole_bow }
import ./compose { Kept, compose, compose_invitation, word_for }
import ./ending { Ending, Standing }
import ./glossary { gives, images_for, meaning }
import ./phrase { Feeling }
import ./poem { Pattern, Poem }
import ./reading { Message, is_wordless, message, says }

must only panic explicitly

pub const nights = 9

pub type Stranger = baker | nurse | clockmaker
pub Stranger is Json

// Returns what is on a stranger's mind on each night.
fn confidences(stranger: Stranger) -> [Feeling; nights] {
  match stranger {
    :baker => [:sorrow, :wonder, :gladness, :apology, :doubt, :longing, :sorrow, :longing, :doubt]
    :nurse => [:apology, :sorrow, :wonder, :doubt, :gladness, :longing, :apology, :wonder, :longing]
    :clockmaker => [:wonder, :doubt, :sorrow, :apology, :longing, :doubt, :sorrow, :longing, :doubt]
  }
}

pub fn answer(heard: Message, mood: Mood) -> Feeling {
  // Nothing that you say is answered by parting, and a sorrow or an apology is always comforted.
  claim result != :parting
  claim if heard is :feeling(:sorrow | :apology) { result == :comfort }

  // A wary stranger never leads you on, and an invitation gets a promise only from one who is
  // close.
  claim if mood == :wary { result is not :longing | :promise }
  claim if heard is :invitation(_, _) { (result == :promise) == (mood == :close) }

  match heard {
    :nothing => :wonder
    :feeling(feeling) => answer_to_feeling(feeling, mood)
    :invitation(_, _) => if mood == :close { :promise } else { :doubt }
    :goodbye => :sorrow
  }
}

table answer_to_feeling(heard: Feeling, mood: Mood) -> Feeling {
  :sorrow or :apology  | _      => :comfort
  :comfort             | _      => :gladness
  :parting             | _      => :sorrow
  :wonder              | :wary  => :sorrow
  :wonder              | _      => :gladness
  :gladness            | :wary  => :wonder
  :gladness            | :warm  => :gladness
  :gladness            | :close => :longing
  :doubt               | :wary  => :apology
  :doubt               | _      => :promise
  :longing or :promise | :wary  => :doubt
  :longing             | :warm  => :longing
  :longing             | :close => :promise
  :promise             | :warm  => :gladness
  :promise             | :close => :longing
}

// Returns the answer that they really give. Someone who is leaving can't promise to stay.
pub fn answer_given(standing: Standing, ending: Ending?) -> Feeling {
  usual = answer(standing.yours, mood(standing.closeness_before))
  if usual == :promise and ending is some(:farewell(_)) { :sorrow } else { usual }
}

pub fn write_first(stranger: Stranger, pattern: Pattern, edit rng: Rng) -> Poem {
  compose([], pattern, confidences(stranger)[0], none, edit rng)
}

// `poems` ends with your reply.
pub fn write_back(
  stranger: Stranger,
  pattern: Pattern,
  poems: [Poem],
  standing: Standing,
  ending: Ending?,
  edit rng: Rng,
) -> Poem {
  proved require ending is not none or 1 <= standing.night < nights
  proved require if standing.yours is :invitation(place, hour) and ending is some(:meeting(_)) {
    standing.closeness_before == whole_bow
      and meaning(poems, place) == Feeling.promise
      and meaning(poems, hour) == Feeling.longing
  }

  claim result.keeps(pattern)
  claim says(poems, result, answer_given(standing, ending))
  claim images_for(poems, answer_given(standing, ending)).is_empty()
    or not result.subjects().has(:feeling(answer_given(standing, ending)))
  claim says(poems, result, :parting) == (ending is some(:farewell(_)))
  claim if ending is some(:farewell(_)) { not says(poems, result, :promise) }
  claim if ending is none and message(poems, result) is :invitation(_, _) {
    standing.closeness_after == whole_bow
  }

  claim if ending is some(:meeting(_))
      and (standing.yours is :invitation(_, _) or message(poems, result) is :invitation(_, _)) {
    message(poems, result) == standing.yours
  }

  claim if ending is some(:meeting(meeting)) {
    gives(result, meeting.place) is none and gives(result, meeting.hour) is none
  }

  answered = answer_given(standing, ending)

  // To accept, they say your own two images back, whatever others mean the same.
  if standing.yours is :invitation(place, hour) and ending is some(:meeting(_)) {
    return compose_invitation(poems, pattern, place, place, hour, edit rng)
  }

  // The stranger waits a night after the bow is whole, so that you have the first chance to ask.
  stayed_whole = standing.closeness_before == whole_bow and standing.closeness_after == whole_bow
  if stayed_whole and ending is none and invite(poems, pattern, answered, edit rng) is some(poem) {
    return poem
  }

  own: Feeling? = match ending {
    some(:meeting(_)) => :gladness
    some(:farewell(_)) => :parting
    none => confidence(stranger, poems, standing, answered)
  }

  kept: Kept = if ending is some(:meeting(meeting)) { [meeting.place, meeting.hour] } else { [] }
  compose(poems, pattern, answered, own, edit rng, kept: kept)
}

// Returns none while the glossary lacks an image for the answer, for promise or for longing.
fn invite(poems: [Poem], pattern: Pattern, answered: Feeling, edit rng: Rng) -> Poem? {
  claim if result is some(poem) {
    poem.keeps(pattern) and is_wordless(poem) and says(poems, poem, answered)
  }

  claim if result is some(poem) and says(poems, poem, :parting) { answered == :parting }

  word = try word_for(poems, answered, edit rng)
  place = try word_for(poems, :promise, edit rng)
  hour = try word_for(poems, :longing, edit rng)
  compose_invitation(poems, pattern, word, place, hour, edit rng)
}

// Returns what the stranger would like to add to their answer.
fn confidence(
  stranger: Stranger,
  poems: [Poem],
  standing: Standing,
  answered: Feeling,
) -> Feeling? {
  proved require 1 <= standing.night < nights
  claim result != Feeling.parting
  claim if standing.closeness_after < whole_bow {
    result != Feeling.promise and (answered != :promise or result != Feeling.longing)
  }

  if standing.closeness_after == whole_bow {
    needed = [Feeling.longing, Feeling.promise].first_where(it => images_for(poems, it).is_empty())
    if needed is not none { return needed }
  }

  on_their_mind = confidences(stranger)[standing.night]
  is_uneasy = standing.closeness_after < standing.closeness_before
    or (on_their_mind == :longing and mood(standing.closeness_after) == :wary)
  own: Feeling = if is_uneasy { :doubt } else { on_their_mind }

  // A promise and a longing together would be an invitation, and they aren't ready for that.
  if own == answered or (own == :longing and answered == :promise) { none } else { own }
}
