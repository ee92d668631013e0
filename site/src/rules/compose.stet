// How the stranger turns what they mean into a poem, with one phrase to a line.
import random { Rng }
import ./glossary { gives, images_for, meaning, pairing_of }
import ./phrase { Feeling, Image, Phrase, Subject, Syllables }
import ./phrasebook { phrases_about }
import ./poem { Pattern, Poem }
import ./reading { images_in, is_wordless, says, sense_of }

must only panic explicitly

// A meeting's two images are the most that are ever kept, so there is always another to spare.
pub type Kept = List<Image> where it.size <= 2

// Writes a poem that says `answer`. If there is room, it goes on to say `own`. The images in
// `kept` are given no feeling.
pub fn compose(
  poems: [Poem],
  pattern: Pattern,
  answer: Feeling,
  own: Feeling?,
  edit rng: Rng,
  kept: Kept = [],
) -> Poem {
  claim result.keeps(pattern)
  claim every image in kept { gives(result, image) is none }
  claim says(poems, result, answer)
  claim if own == Feeling.parting { says(poems, result, :parting) }

  // An answer that already has an image is said by an image alone.
  claim if (any image: Image { meaning(poems, image) == answer }) {
    not result.subjects().has(:feeling(answer))
  }

  // The feelings that can end an exchange are never said by accident.
  claim every feeling: Feeling {
    if feeling is :longing | :promise | :parting and says(poems, result, feeling) {
      feeling == answer or own == feeling
    }
  }

  subjects = if word_for(poems, answer, edit rng) is some(word) {
    with_known_word(poems, word, own, kept, edit rng)
  } else {
    with_new_word(poems, answer, own, kept, edit rng)
  }

  poem = set_down(poems, pattern, subjects, edit rng)

  // A plain feeling settles on the spare image, and so leaves the known words as they were.
  prove if subjects[2] is :feeling(_) and subjects[1] is :image(spare) {
    pairing_of(poem.subjects())?.image == spare
  }

  // Every plain feeling was meant, and so is any meaning that this poem gives to an image.
  prove every line in 0..3 {
    if subjects[line] is :feeling(said) { said == answer or own == said }
  }

  prove if pairing_of(poem.subjects()) is some(pairing) {
    pairing.feeling == answer or own == pairing.feeling
  }

  // In a goodbye, the spare image and its feeling come a line sooner.
  prove if subjects[1] is :feeling(_) and subjects[0] is :image(spare) {
    pairing_of(poem.subjects())?.image == spare
  }

  // Any other image that can end an exchange was chosen for that meaning.
  prove every line in 0..3 {
    if subjects[line] is :image(image)
        and pairing_of(poem.subjects())?.image != image
        and meaning(poems, image) is some(said)
        and said is :longing | :promise | :parting {
      said == answer or own == said
    }
  }

  prove any line in 0..3 { sense_of(poems, poem, poem.subjects()[line]) == answer }
  prove if own == Feeling.parting { sense_of(poems, poem, poem.subjects()[2]) == own }
  poem
}

// An answer that already has an image takes one line, which leaves two for something more.
fn with_known_word(
  poems: [Poem],
  word: Image,
  own: Feeling?,
  kept: Kept,
  edit rng: Rng,
) -> [Subject; 3] {
  feeling = own else return [opening(poems, [word], edit rng), :scenery, :image(word)]
  if word_for(poems, feeling, edit rng) is some(second) {
    return [opening(poems, [word, second], edit rng), :image(word), :image(second)]
  }

  [:image(word), :image(spare_image(poems, feeling, word, kept, edit rng)), :feeling(feeling)]
}

// An answer that has no image yet is said plainly beside one. Only a goodbye is squeezed in too.
fn with_new_word(
  poems: [Poem],
  answer: Feeling,
  own: Feeling?,
  kept: Kept,
  edit rng: Rng,
) -> [Subject; 3] {
  goodbye = word_for(poems, :parting, edit rng)
  image = spare_image(poems, answer, goodbye, kept, edit rng)
  if own != Feeling.parting {
    return [opening(poems, [image], edit rng), :image(image), :feeling(answer)]
  }

  last: Subject = if goodbye is some(word) { :image(word) } else { :feeling(:parting) }
  [:image(image), :feeling(answer), last]
}

// Writes a poem of images alone, which ends on the hour and the place.
pub fn compose_invitation(
  poems: [Poem],
  pattern: Pattern,
  answer_word: Image,
  place: Image,
  hour: Image,
  edit rng: Rng,
) -> Poem {
  claim result.keeps(pattern) and is_wordless(result)
  claim every image in [answer_word, place, hour] {
    if meaning(poems, image) is some(feeling) { says(poems, result, feeling) }
  }

  claim every feeling: Feeling {
    if says(poems, result, feeling) {
      any image in [answer_word, place, hour] { meaning(poems, image) == feeling }
    }
  }

  is_said = answer_word == place or answer_word == hour
  first: Subject = if is_said { :scenery } else { :image(answer_word) }
  set_down(poems, pattern, [first, :image(hour), :image(place)], edit rng)
}

// Returns an image that means this feeling, and prefers one from the poem being answered.
pub fn word_for(poems: [Poem], feeling: Feeling, edit rng: Rng) -> Image? {
  claim if result is some(image) { meaning(poems, image) == feeling }
  claim (result is none) == every image: Image { meaning(poems, image) != feeling }

  offered = latest_images(poems)
  shuffled(images_for(poems, feeling), edit rng).max_by(image => offered.has(image))
}

// Chooses the image that is to take on a feeling.
fn spare_image(
  poems: [Poem],
  feeling: Feeling,
  in_use: Image?,
  kept: Kept,
  edit rng: Rng,
) -> Image {
  claim in_use != result and not kept.has(result)

  others = shuffled(Image.all.filter(image => in_use != image), edit rng)
  choices = others.filter(image => not kept.has(image))
  choices.min_by(image => reluctance(poems, image, feeling)) else panic("there are ten images")
}

// The stranger likes best to turn your doubt into a promise, and next to pick up an image that you
// left loose. They take a meaning away only from an image that shares it with another.
fn reluctance(poems: [Poem], image: Image, feeling: Feeling) -> Int {
  is_offered = latest_images(poems).has(image)
  match meaning(poems, image) {
    some(:doubt) if is_offered and feeling == :promise => 0
    none => if is_offered { 1 } else { 2 }
    some(held) => if images_for(poems, held).size > 1 { 3 } else { 4 }
  }
}

// A first line echoes one of your images if it can, and otherwise offers a fresh one to play with.
// It leaves alone the feelings that could turn a poem into an invitation or a goodbye.
fn opening(poems: [Poem], in_use: [Image], edit rng: Rng) -> Subject {
  claim result is not :feeling(_)
  claim if result is :image(image) {
    meaning(poems, image) is not some(:longing | :promise | :parting)
  }

  echo = latest_images(poems).last_where(image => {
    not in_use.has(image) and meaning(poems, image) is not some(:longing | :promise | :parting)
  })

  if echo is some(image) { return :image(image) }

  fresh = Image.all.filter(image => not in_use.has(image) and meaning(poems, image) is none)
  :image(rng.choice(fresh) else return :scenery)
}

fn latest_images(poems: [Poem]) -> List<Image> { images_in(poems.last() else return []) }

fn set_down(poems: [Poem], pattern: Pattern, subjects: [Subject; 3], edit rng: Rng) -> Poem {
  claim result.keeps(pattern)
  claim result.subjects() == [subjects[0], subjects[1], subjects[2]]

  first = freshest_phrase(poems, subjects[0], pattern.beats[0], edit rng)
  second = freshest_phrase(poems, subjects[1], pattern.beats[1], edit rng)
  third = freshest_phrase(poems, subjects[2], pattern.beats[2], edit rng)
  Poem { lines: [[first], [second], [third]] }
}

// Returns the phrase of this size that has gone unused for longest.
fn freshest_phrase(poems: [Poem], subject: Subject, size: Syllables, edit rng: Rng) -> Phrase {
  claim result.subject == subject and result.syllables == size
  claim phrases_about(subject).has(result)

  choices = shuffled(phrases_about(subject).filter(phrase => phrase.syllables == size), edit rng)
  choices.min_by(phrase => last_use(poems, phrase)) else panic("a subject has every size of line")
}

fn last_use(poems: [Poem], phrase: Phrase) -> Int {
  poems.find_last_where(poem => poem.lines.any(line => line.has(phrase))) else -1
}

fn shuffled<T>(take items: List<T>, edit rng: Rng) -> List<T> {
  rng.shuffle(edit items)
  items
}
