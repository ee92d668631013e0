// How images gather meanings. Nothing here is stored: a meaning is always read from the poems.
import ./phrase { Feeling, Image, Subject }
import ./poem { Poem }

must only panic explicitly

pub data Pairing { image: Image, feeling: Feeling }

spec fn has_image(subjects: [Subject]) -> Bool { subjects.any(it => it is :image(_)) }

spec fn has_feeling(subjects: [Subject]) -> Bool { subjects.any(it => it is :feeling(_)) }

// A plain feeling settles on the nearest image before it. If there is none before it, it settles
// on the first image after it.
pub fn pairing_of(subjects: [Subject]) -> Pairing? {
  claim if result is some(pairing) {
    subjects.has(:image(pairing.image)) and subjects.has(:feeling(pairing.feeling))
  }

  claim (result is not none) == (has_image(subjects) and has_feeling(subjects))

  // The first plain feeling goes to an image before it, if no other image comes between them.
  claim every at, subject in subjects {
    if subject is :feeling(feeling) and not has_feeling(subjects[..at]) {
      every near in 0..at {
        if subjects[near] is :image(image) and not has_image(subjects[near + 1..at]) {
          result == Pairing { image, feeling }
        }
      }
    }
  }

  // It goes to an image after it, if that is the poem's first image.
  claim every at, subject in subjects {
    if subject is :feeling(feeling) and not has_feeling(subjects[..at]) {
      every near in at + 1..subjects.size {
        if subjects[near] is :image(image) and not has_image(subjects[..near]) {
          result == Pairing { image, feeling }
        }
      }
    }
  }

  at = try subjects.find_where(it => it is :feeling(_))
  before = subjects[..at].find_last_where(it => it is :image(_))
  beside = before else try subjects.find_where(it => it is :image(_))
  Pairing { image: try subjects[beside].as_image(), feeling: try subjects[at].as_feeling() }
}

// Returns the feeling that this poem sets beside the image.
pub fn gives(poem: Poem, image: Image) -> Feeling? {
  claim every feeling: Feeling {
    (result == feeling) == (pairing_of(poem.subjects()) == Pairing { image, feeling })
  }

  pairing = try pairing_of(poem.subjects())
  if pairing.image == image { pairing.feeling } else { none }
}

// An image means the feeling that was most lately set beside it, by either walker.
pub fn meaning(poems: [Poem], image: Image) -> Feeling? {
  claim (result is none) == every poem in poems { gives(poem, image) is none }
  claim result is none or any at in 0..poems.size {
    gives(poems[at], image) == result
      and every later in at + 1..poems.size { gives(poems[later], image) is none }
  }

  at = try poems.find_last_where(poem => gives(poem, image) is not none)
  gives(poems[at], image)
}

// `poem` is the position in the correspondence of the poem that gave an image this meaning.
pub data Entry { meaning: Feeling, poem: Size }

// A poem establishes a meaning if it gives one that the image didn't have already.
spec fn establishes(poems: [Poem], at: Int, image: Image) -> Bool {
  gives(poems[at], image) is not none and gives(poems[at], image) != meaning(poems[..at], image)
}

// Returns every meaning that an image has had, the oldest first.
pub fn entries(poems: [Poem], image: Image) -> List<Entry> {
  // Each entry points to the poem that established it, and no such poem is left out.
  claim every entry in result {
    entry.poem < poems.size
      and gives(poems[entry.poem], image) == entry.meaning
      and establishes(poems, entry.poem, image)
  }

  claim every at in 0..poems.size {
    if establishes(poems, at, image) { result.any(entry => entry.poem == at) }
  }

  // They are in the order of the poems, so none is listed twice.
  claim every at in 1..result.size { result[at - 1].poem < result[at].poem }

  // The glossary never misleads: its last word on an image is how the image will be read.
  claim result.last()?.meaning == meaning(poems, image)

  var found = List<Entry>()
  for at, poem in poems {
    // The latest entry is always what the image has come to mean so far.
    invariant found.last()?.meaning == meaning(poems[..at], image)

    given = gives(poem, image) else continue
    if given != meaning(poems[..at], image) { found.push(Entry { meaning: given, poem: at }) }
  }

  found
}

// Returns the images that mean this feeling now.
pub fn images_for(poems: [Poem], feeling: Feeling) -> List<Image> {
  claim every image: Image { result.has(image) == (meaning(poems, image) == feeling) }

  Image.all.filter(image => meaning(poems, image) == feeling)
}
