import ./samples { haiku }

fn history() -> List<Poem> {
  ["heron - apology", "bell - longing", "pine - promise", "boat - parting"].map(it => haiku(it))
}

fn heard(names: Str) -> Message { message(history(), haiku(names)) }

test "the same poem says different things after different histories" {
  poem = haiku("- heron -")
  expect message([], poem) == :nothing
  expect message([haiku("heron - apology")], poem) == :feeling(:apology)
  expect message([haiku("heron - gladness")], poem) == :feeling(:gladness)
  expect message([haiku("heron - apology"), haiku("heron - doubt")], poem) == :feeling(:doubt)
}

test "a poem asks for an answer to the feeling that it ends on" {
  expect heard("heron bell -") == :feeling(:longing)
  expect heard("bell heron moth") == :feeling(:apology)
  expect heard("moth wonder heron") == :feeling(:apology)
  expect heard("- wonder heron") == :feeling(:wonder)
}

test "a line of several phrases is read to its end" {
  expect heard("- - heron+bell") == :feeling(:longing)
  expect heard("- - bell+heron") == :feeling(:apology)
  expect heard("bell+heron -+moth+- fox+-") == :feeling(:apology)
  expect heard("- moth+wonder+bell -") == :feeling(:longing)
  expect heard("bell moth+wonder heron+moth") == :feeling(:wonder)
  expect heard("- bell+moth+pine -") == :invitation(:pine, :bell)
  expect heard("- bell+pine+wonder -") == :feeling(:wonder)
  expect heard("- bell+boat+pine -") == :goodbye
}

test "an image that is turned has its new meaning all through the poem" {
  expect heard("heron+comfort bell heron") == :feeling(:comfort)
  expect last_feeling(history(), haiku("comfort+heron - -")) == Feeling.comfort
  expect not says(history(), haiku("heron bell heron+comfort"), :apology)
}

test "an invitation needs both images, and no plain words" {
  expect heard("bell - pine") == :invitation(:pine, :bell)
  expect heard("pine bell heron") == :invitation(:pine, :bell)
  expect heard("bell pine promise") == :feeling(:promise)
  expect heard("bell bell -") == :feeling(:longing)
  expect heard("bell pine boat") == :goodbye
}

test "parting is only a goodbye when an image says it alone" {
  expect heard("- - parting") == :feeling(:parting)
  expect heard("boat - parting") == :feeling(:parting)
  expect heard("boat - -") == :goodbye
}

test "an image is echoed, turned or ignored" {
  expect stance(history(), haiku("heron - -"), :heron) == :echo
  expect stance(history(), haiku("heron - apology"), :heron) == :echo
  expect stance(history(), haiku("heron moth comfort"), :heron) == :echo
  expect stance(history(), haiku("heron - comfort"), :heron) == :turn(:comfort)
  expect stance(history(), haiku("moth - comfort"), :heron) == :ignore
}
