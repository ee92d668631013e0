pub fn all_phrases() -> List<Phrase> { all_subjects().flat_map(subject => phrases_about(subject)) }

fn words_of(text: Str) -> List<Text> {
  bare = text.lower_ascii().replace(",", "").replace("?", "")
  bare.split(' ').list().map(word => Text(word))
}

// These are the words that counting runs of vowels gets wrong.
const irregular: List<(Text, Int)> = [
  ("farewell", 2), ("carelessly", 3), ("goodbye", 2), ("studies", 2),
]

// Counts by spelling, which knows nothing of the counts that are stored.
fn count_aloud(word: Str) -> Int {
  if irregular.first_where(entry => entry.0 == word) is some(entry) { return entry.1 }
  var runs = 0, was_vowel = false
  for letter in word.bytes {
    is_vowel = "aeiouy".has(letter)
    if is_vowel and not was_vowel { runs += 1 }
    was_vowel = is_vowel
  }

  is_silent = ["e", "es", "ed"].any(ending => word.ends_with(ending))
  is_sounded = ["ple", "dles", "cles", "ses", "ted"].any(ending => word.ends_with(ending))
  if is_silent and not is_sounded and runs > 1 { runs - 1 } else { runs }
}

test "each stored count is the count of the phrase read aloud" {
  miscounted = all_phrases().filter(phrase => {
    words_of(phrase.text).sum(word => count_aloud(word)) != phrase.syllables
  })

  expect miscounted.map(phrase => phrase.text) == []
}

test "every subject can fill a line of any pattern alone" {
  for subject in all_subjects() {
    for size in [3, 5, 7] {
      expect phrases_about(subject).count(phrase => phrase.syllables == size) >= 2
    }
  }
}

test "a phrase names its own image and no other" {
  for phrase in all_phrases() {
    named = Image.all.filter(image => phrase.text.contains(image.name))
    expect named.size <= 1 and named.first() == phrase.subject.as_image()
  }
}

test "no two phrases have the same words" {
  expect Set.of(all_phrases().map(phrase => phrase.text)).size == all_phrases().size
}

test "no phrase speaks of meeting" {
  expect not all_phrases().any(phrase => phrase.text.contains("meet"))
}
