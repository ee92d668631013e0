import ./samples { haiku, poem_on }

fn paired(names: Str) -> Text {
  pairing = pairing_of(haiku(names).subjects()) else return "nothing"
  "{pairing.image.name}={pairing.feeling.name}"
}

test "a feeling settles on the image before it, or else the one after" {
  expect paired("heron apology -") == "heron=apology"
  expect paired("heron - apology") == "heron=apology"
  expect paired("moth heron apology") == "heron=apology"
  expect paired("moth apology heron") == "moth=apology"
  expect paired("apology heron moth") == "heron=apology"
  expect paired("heron moth -") == "nothing"
  expect paired("- apology -") == "nothing"
}

test "nearness is counted in phrases, whichever lines they are on" {
  expect paired("moth+heron apology -") == "heron=apology"
  expect paired("- moth+heron+apology fox") == "heron=apology"
  expect paired("- moth+apology+heron -") == "moth=apology"
  expect paired("fox+moth - apology+heron") == "moth=apology"
  expect paired("-+apology -+heron+moth fox") == "heron=apology"
  expect paired("- - apology+heron") == "heron=apology"
}

// The stranger's goodbye is the only poem that can have two.
test "only the first of two plain feelings settles" {
  expect paired("heron+comfort - moth+parting") == "heron=comfort"
  expect paired("comfort parting heron") == "heron=comfort"
}

test "an entry points to the poem that gave the meaning, and not to one that repeats it" {
  poems = ["moth - -", "heron - apology", "heron - apology", "heron - -"].map(it => haiku(it))
  expect entries(poems, :heron) == [Entry { meaning: :apology, poem: 1 }]
  expect entries(poems, :moth) == []
}

test "an image that is turned, and turned back, has an entry for each turn" {
  poems = ["fox - doubt", "fox - promise", "bell - doubt", "fox - doubt"].map(it => haiku(it))
  expect entries(poems, :fox).map(it => (it.meaning, it.poem))
    == [(Feeling.doubt, 0), (Feeling.promise, 1), (Feeling.doubt, 3)]
  expect images_for(poems, :doubt) == [Image.bell, Image.fox]
  expect images_for(poems, :promise) == []
}

test "meanings match a notebook that is written up after each poem" (written: List<[Subject; 3]>) {
  var notebook = Map<Image, Feeling>()
  for subjects in written {
    if pairing_of(subjects) is some(pairing) { notebook[pairing.image] = pairing.feeling }
  }

  poems = written.map(subjects => poem_on(subjects))
  for image in Image.all { expect meaning(poems, image) == notebook.get(image) }
}
