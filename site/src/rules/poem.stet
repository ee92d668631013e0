// A poem is three lines of phrases, and a pattern says how many syllables each line has.
import json { Json }
import ./phrase { Phrase, Subject, Syllables }

must only panic explicitly

pub table Pattern | title: Str | beats: [Syllables; 3] {
  haiku           | "Haiku"    | [5, 7, 5]
  katauta         | "Katauta"  | [5, 7, 7]
  whisper         | "Whisper"  | [3, 5, 3]
}

pub Pattern is Json

pub type LineNumber = Int where 0 <= it < 3

// No line has more than seven syllables, and so none has more than seven phrases.
pub type Line = List<Phrase> where it.size <= 7

// A poem's lines may fall short, since a draft is a poem too.
pub data Poem { lines: [Line; 3] = [[], [], []] }
pub Poem is Json

pub fn syllables(line: [Phrase]) -> Int { line.sum(phrase => Int(phrase.syllables)) }

pub fn Poem.keeps(self, pattern: Pattern) -> Bool {
  claim result == every line in 0..3 {
    @lines[line].sum(phrase => Int(phrase.syllables)) == pattern.beats[line]
  }

  syllables(@lines[0]) == pattern.beats[0]
    and syllables(@lines[1]) == pattern.beats[1]
    and syllables(@lines[2]) == pattern.beats[2]
}

pub fn Poem.phrases(self) -> List<Phrase> { @lines[0] + @lines[1] + @lines[2] }

// Returns what each phrase is about, in the order that they are read.
pub fn Poem.subjects(self) -> List<Subject> {
  claim result == subjects_of(@lines[0]) + subjects_of(@lines[1]) + subjects_of(@lines[2])

  @phrases().map(phrase => phrase.subject)
}

spec fn subjects_of(line: [Phrase]) -> [Subject] { line.map(phrase => phrase.subject) }

// Counts the phrases that say a feeling plainly.
pub fn Poem.plain_feelings(self) -> Int {
  claim result == @subjects().count(subject => subject is :feeling(_))

  plain_in(@lines[0]) + plain_in(@lines[1]) + plain_in(@lines[2])
}

fn plain_in(line: Line) -> Int { line.count(phrase => phrase.subject is :feeling(_)) }
