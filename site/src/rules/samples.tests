// Short ways to write poems and histories, which all of the tests share.
import ./phrase { Feeling, Image, Phrase, Subject }
import ./phrasebook { all_phrases, phrases_about }
import ./poem { Line, Pattern, Poem, syllables }

fn subject_named(name: Str) -> Subject {
  if Image.from_name(name) is some(image) { return :image(image) }
  if Feeling.from_name(name) is some(feeling) { return :feeling(feeling) }
  if name != "-" { panic("there is no subject called {name}") }
  :scenery
}

fn phrase_of(subject: Subject, size: Int) -> Phrase {
  phrases_about(subject).first_where(it => it.syllables == size) else panic("no such phrase")
}

pub fn poem_on(subjects: [Subject], pattern: Pattern = :haiku) -> Poem {
  var poem = Poem {}
  for line in 0..3 {
    poem.lines[line].push(phrase_of(subjects[line], pattern.beats[line]))
  }

  poem
}

pub fn phrase_named(text: Str) -> Phrase {
  all_phrases().first_where(it => it.text == text) else panic("there is no phrase {text}")
}

// Makes a poem that has one phrase to a line, from its words, with " / " between the lines.
pub fn quoted(words: Str) -> Poem {
  var poem = Poem {}
  for line, text in words.split_text(" / ").list() { poem.lines[line].push(phrase_named(text)) }
  poem
}

// One subject fills its line. Several take two syllables each, and small words make up the rest.
fn line_on(subjects: [Subject], beats: Int) -> Line {
  if subjects is [only] { return [phrase_of(only, beats)] }
  var line: Line = subjects.map(subject => phrase_of(subject, 2))
  while syllables(line) < beats { line.push(phrase_of(:scenery, 1)) }
  line
}

// Makes a haiku from the subjects of its lines, such as "heron - apology". A dash is scenery, and
// a plus joins phrases that share a line, as in "moth+heron - apology+fox".
pub fn haiku(names: Str) -> Poem {
  var poem = Poem {}
  for line, joined in names.split(' ').list() {
    subjects = joined.split('+').list().map(name => subject_named(name))
    poem.lines[line] = line_on(subjects, Pattern.haiku.beats[line])
  }

  if not poem.keeps(:haiku) { panic("{names} doesn't fit in a haiku") }
  poem
}

// After these two poems, the bell means longing and the pine promise, as an invitation needs.
pub const bell_and_pine: [Str] = ["bell - longing", "pine - promise"]
