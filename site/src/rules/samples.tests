// Short ways to write poems in the tests of the rules.
import ./phrase { Feeling, Image, Phrase, Subject }
import ./phrasebook { phrases_about }
import ./poem { Pattern, Poem }

fn subject_named(name: Str) -> Subject {
  if Image.from_name(name) is some(image) { return :image(image) }
  if Feeling.from_name(name) is some(feeling) { return :feeling(feeling) }
  if name != "-" { panic("there is no subject called {name}") }
  :scenery
}

fn phrase_of(subject: Subject, size: Int) -> Phrase {
  phrases_about(subject).first_where(it => it.syllables == size) else panic("no such phrase")
}

pub fn poem_on(subjects: [Subject], pattern: Pattern = :haiku) -> Poem {
  var poem = Poem {}
  for line in 0..3 {
    poem.lines[line].push(phrase_of(subjects[line], pattern.beats[line]))
  }

  poem
}

// Makes a haiku from the subjects of its lines, such as "heron - apology". A dash is scenery.
pub fn haiku(names: Str) -> Poem {
  poem_on(names.split(' ').list().map(name => subject_named(name)))
}
