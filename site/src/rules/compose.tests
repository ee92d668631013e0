import ./samples { haiku, poem_on }

fn written(history: [Str], answer: Feeling, own: Feeling?) -> List<Subject> {
  var rng = random.new(1)
  compose(history.map(it => haiku(it)), :haiku, answer, own, edit rng).subjects()
}

test "a new feeling is said plainly, beside an image that you left loose" {
  expect written(["moth heron sorrow"], :comfort, :wonder)
    == [Subject.image(:heron), Subject.image(:moth), Subject.feeling(:comfort)]
}

test "a feeling that has an image is said by that alone, which makes room for more" {
  history = ["pine - comfort", "moth heron sorrow"]
  expect written(history, :comfort, :wonder)
    == [Subject.image(:pine), Subject.image(:moth), Subject.feeling(:wonder)]
  expect written(history, :comfort, :sorrow)
    == [Subject.image(:moth), Subject.image(:pine), Subject.image(:heron)]
}

test "the stranger turns your doubt into a promise" {
  expect written(["moth frost doubt"], :promise, none)
    == [Subject.image(:moth), Subject.image(:frost), Subject.feeling(:promise)]
}

test "with every image taken, the stranger turns one whose meaning has another image" {
  history = [
    "heron - wonder", "lantern - sorrow", "moth - doubt", "bridge - apology", "pine - longing",
    "bell - promise", "plum - parting", "frost - gladness", "boat - gladness", "fox - gladness",
  ]
  expect written(history, :comfort, none)[1] is :image(:frost | :boat | :fox)
}

test "the stranger never takes a feeling's only image while another has two" (seed: u8) {
  history = [
    "heron - wonder", "lantern - sorrow", "moth - doubt", "bridge - apology", "pine - longing",
    "bell - promise", "plum - parting", "frost - gladness", "boat - gladness", "fox - wonder",
  ]
  var rng = random.new(seed)
  poem = compose(history.map(it => haiku(it)), :haiku, :comfort, none, edit rng)
  expect poem.subjects()[1] is :image(:heron | :frost | :boat | :fox)
}

test "the stranger doesn't repeat a phrase while there is a fresh one" {
  var rng = random.new(1), poems = List<Poem>()
  for _ in 0..3 {
    poems.push(set_down(poems, :haiku, [:scenery, :image(:fox), :scenery], edit rng))
  }

  expect Set.of(poems.map(poem => poem.lines[1][0].text)).size == 3
}

test "a poem never pairs anything but what it set out to say" (
  history: List<[Subject; 3]>,
  pattern: Pattern,
  answer: Feeling,
  own: Feeling?,
  seed: u8,
) {
  var rng = random.new(seed)
  poems = history.map(subjects => poem_on(subjects, pattern))
  pairing = pairing_of(compose(poems, pattern, answer, own, edit rng).subjects()) else return
  expect pairing.feeling == answer or own == pairing.feeling
  expect images_for(poems, pairing.feeling).is_empty()
}
