// What the page says around the poems.
import ./rules/poem { Pattern }
import ./rules/stranger { Stranger, nights }

const ordinals: [Str; nights] = [
  "first", "second", "third", "fourth", "fifth", "sixth", "seventh", "eighth", "ninth",
]

pub fn night_title(night: Int) -> Text {
  if night > nights { "After the last night" } else { "The {ordinals[night - 1]} night" }
}

pub fn beats_text(pattern: Pattern) -> Text { pattern.beats.map(beats => "{beats}").join("–") }

pub table pattern_note(pattern: Pattern) -> Str {
  :haiku   => "The familiar measure"
  :katauta => "The old lovers' form, with room to spare"
  :whisper => "Brief, and harder"
}

// Each poem arrives with some trace of who left it.
pub fn traces(stranger: Stranger) -> [Str; nights] {
  match stranger {
    :baker => [
      "A corner of brown paper shows under the stone.",
      "There is something white and fine in the creases.",
      "The paper is faintly warm, though the stone is cold.",
      "One edge has been scorched, and neatly trimmed.",
      "It is tied with a length of kitchen string.",
      "On the back, someone has been multiplying by twelve.",
      "It smells of caraway.",
      "A floury thumbprint sits where a name might go.",
      "The brown paper has been folded and unfolded many times.",
    ]
    :nurse => [
      "A slip of ruled paper is waiting under the stone.",
      "The hand is small and quick, and used to writing standing up.",
      "It smells a little of strong soap.",
      "The time is noted in the corner, out of habit: 3.40.",
      "It is tied with a strip of clean gauze.",
      "The last line slopes, as if the writer were very tired.",
      "A ring of cold tea circles the first word.",
      "The corners are tucked in as tightly as a bedsheet.",
      "For once, the hand is slow.",
    ]
    :clockmaker => [
      "Under the stone is a square of paper, folded exactly in four.",
      "The letters are so small that you tilt them to the moon.",
      "There is a spot of fine oil in the margin.",
      "A brass wheel, no wider than a lentil, falls out of the fold.",
      "It is written on the back of a repair ticket that nobody claimed.",
      "It is held shut by a curl of blue spring.",
      "For the first time, a word has been crossed out.",
      "In the corner is the minute of moonrise, and it is right.",
      "The folds, for once, are crooked.",
    ]
  }
}
