// What a poem says, given the poems that came before it. Both walkers read by these rules.
import ./glossary { gives, meaning }
import ./phrase { Feeling, Image, Subject }
import ./poem { Poem }

must only panic explicitly

// An image is read by its history, unless this very poem sets a feeling beside it.
pub fn sense_of(earlier: [Poem], poem: Poem, subject: Subject) -> Feeling? {
  // Plain words say what they say, and scenery says nothing. reads_as_glossed covers images.
  claim if subject is :feeling(feeling) { result == feeling }
  claim if subject is :scenery { result is none }

  match subject {
    :image(image) => if gives(poem, image) is some(given) { given } else { meaning(earlier, image) }
    :feeling(feeling) => feeling
    :scenery => none
  }
}

// The reader and the glossary agree about every image in every poem.
pub proof fn reads_as_glossed(poems: [Poem], at: Size, image: Image) {
  require at < poems.size
  claim sense_of(poems[..at], poems[at], :image(image)) == meaning(poems[..at + 1], image)
}

pub fn says(earlier: [Poem], poem: Poem, feeling: Feeling) -> Bool {
  claim result == any subject in poem.subjects() { sense_of(earlier, poem, subject) == feeling }

  poem.subjects().any(subject => sense_of(earlier, poem, subject) == feeling)
}

// A poem is wordless if it says no feeling plainly.
pub fn is_wordless(poem: Poem) -> Bool {
  claim result == every feeling: Feeling { not poem.subjects().has(:feeling(feeling)) }

  not poem.subjects().any(subject => subject is :feeling(_))
}

// A poem ends on a feeling if one of its phrases says that, and no later phrase says anything.
pub spec fn ends_on(earlier: [Poem], poem: Poem, feeling: Feeling) -> Bool {
  subjects = poem.subjects()
  any at in 0..subjects.size {
    sense_of(earlier, poem, subjects[at]) == feeling
      and every later in at + 1..subjects.size { sense_of(earlier, poem, subjects[later]) is none }
  }
}

// Returns the feeling that a poem ends on, which is the one that asks for an answer.
pub fn last_feeling(earlier: [Poem], poem: Poem) -> Feeling? {
  claim every feeling: Feeling { (result == feeling) == ends_on(earlier, poem, feeling) }

  subjects = poem.subjects()
  at = try subjects.find_last_where(subject => sense_of(earlier, poem, subject) is not none)
  sense_of(earlier, poem, subjects[at])
}

// An invitation's promise is the place to meet, and its longing is the hour.
pub type Message = nothing | feeling(Feeling) | invitation(place: Image, hour: Image) | goodbye

pub fn message(earlier: [Poem], poem: Poem) -> Message {
  // A meeting is only ever proposed by two images, with nothing said plainly and no parting.
  claim (result is :invitation(_, _))
    == (is_wordless(poem)
      and says(earlier, poem, :promise)
      and says(earlier, poem, :longing)
      and not says(earlier, poem, :parting))
  claim if result is :invitation(place, hour) {
    poem.subjects().has(:image(place))
      and poem.subjects().has(:image(hour))
      and meaning(earlier, place) == Feeling.promise
      and meaning(earlier, hour) == Feeling.longing
  }

  claim (result is :goodbye) == (is_wordless(poem) and says(earlier, poem, :parting))

  // Any other poem is heard as the feeling that it ends on, and as no other.
  claim if result is :feeling(_) | :nothing {
    every feeling: Feeling {
      (result == :feeling(feeling)) == ends_on(earlier, poem, feeling)
    }
  }

  // Nothing is heard that the poem didn't say, and a poem that says something is heard.
  claim if result is :feeling(feeling) { says(earlier, poem, feeling) }
  claim if result is :nothing {
    every feeling: Feeling { not says(earlier, poem, feeling) }
  }

  if is_wordless(poem) {
    if says(earlier, poem, :parting) { return :goodbye }
    place = image_saying(earlier, poem, :promise)
    hour = image_saying(earlier, poem, :longing)
    if place is some(promised) and hour is some(longed) { return :invitation(promised, longed) }
  }

  :feeling(last_feeling(earlier, poem) else return :nothing)
}

// Returns the last of a poem's images that is read as this feeling.
pub fn image_saying(earlier: [Poem], poem: Poem, feeling: Feeling) -> Image? {
  subjects = poem.subjects()
  at = try subjects.find_last_where(
    it => it is :image(_) and sense_of(earlier, poem, it) == feeling
  )
  subjects[at].as_image()
}

// Returns each of a poem's images once, in the order that they first appear.
pub fn images_in(poem: Poem) -> List<Image> {
  claim every image: Image { result.has(image) == poem.subjects().has(:image(image)) }

  var images = List<Image>()
  for subject in poem.subjects() {
    if subject is :image(image) and not images.has(image) { images.push(image) }
  }

  images
}

// What a poem does with an image: uses it as it stands, gives it a new meaning, or leaves it out.
pub type Stance = echo | turn(Feeling) | ignore

pub fn stance(earlier: [Poem], poem: Poem, image: Image) -> Stance {
  // An image is called turned exactly when the poem changes what it means.
  claim (result is :turn(_)) == (sense_of(earlier, poem, :image(image)) != meaning(earlier, image))
  claim if result is :turn(feeling) { sense_of(earlier, poem, :image(image)) == feeling }
  claim (result is :ignore) == not poem.subjects().has(:image(image))

  if not poem.subjects().has(:image(image)) { return :ignore }
  given = gives(poem, image) else return :echo
  if given == meaning(earlier, image) { :echo } else { :turn(given) }
}
