// What goes into the book of an exchange, whether it is read on the page or downloaded.
import ./rules/exchange { Exchange, author }
import ./rules/glossary { Entry, entries, meaning }
import ./rules/lessons { Lesson }
import ./rules/phrase { Image }
import ./rules/poem { Poem }
import ./rules/reading { images_in }

fn capitalized(word: Str) -> Text { word[..1].upper_ascii() + word[1..] }

// A book is named for the images that brought about its meeting, or else for the two most used.
pub fn book_title(exchange: Exchange) -> Text {
  images = if exchange.ending is some(:meeting(meeting)) {
    [meeting.hour, meeting.place]
  } else {
    ranked = Image.all.sorted_by(it => -exchange.poems.count(poem => images_in(poem).has(it)))
    [ranked[0], ranked[1]]
  }

  "The {capitalized(images[0].name)} and the {capitalized(images[1].name)}"
}

pub fn poem_label(position: Int) -> Text {
  "Poem {position + 1} · {if author(position) == :you { "Yours" } else { "Theirs" }}"
}

// Says what a poem's images meant when it was written, whatever they came to mean later.
pub fn footnote(poems: [Poem], position: Int) -> Text {
  glosses = images_in(poems[position]).filter_map(image => {
    meaning(poems[..position + 1], image).map(feeling => "{image.name}: {feeling.name}")
  })

  glosses.join(" · ")
}

// Returns the plain words that were set beside an image, for the glossary to quote.
pub fn plain_words(poem: Poem) -> Text {
  poem.phrases().first_where(phrase => phrase.subject is :feeling(_))?.text else ""
}

// An image with its meanings, the latest first.
pub data Headword { key image: Image, entries: List<Entry> }

pub fn headwords(poems: [Poem]) -> List<Headword> {
  // The book lists every image that has a meaning, with just the entries that the rules give it.
  claim every word in result { word.entries == entries(poems, word.image).reversed() }
  claim every image: Image {
    result.any(word => word.image == image) == (meaning(poems, image) is not none)
  }

  meaningful = Image.all.filter(image => meaning(poems, image) is not none)
  alphabetical = meaningful.sorted_by(image => image.name)
  words = alphabetical.map(image => Headword { image, entries: entries(poems, image).reversed() })
  prove every image: Image {
    alphabetical.has(image) == (meaning(poems, image) is not none)
  }

  prove every at in 0..alphabetical.size { words[at].image == alphabetical[at] }
  prove every image in alphabetical { words.any(word => word.image == image) }
  words
}

pub const lessons_title = "What you learned of them"

// Returns a lesson's line, as far as the link to its poem.
pub fn lesson_text(lesson: Lesson) -> Text {
  outcome = if lesson.is_given { "gave" } else { "missed" }
  "After {lesson.after.name}, they hoped for {lesson.hope.name}. You {outcome} it in"
}
