import ./samples { haiku }

// The stranger's last poem ends on sorrow, and the pine already means comfort.
fn after(reply: Str, closeness: Closeness = 5) -> Closeness {
  earlier = ["fox - sorrow", "pine - comfort", "bell heron sorrow"].map(it => haiku(it))
  reception(earlier, haiku(reply)).move(closeness)
}

test "taking up an image counts for one, and ignoring them all costs one" {
  expect after("bell - -") == 6
  expect after("heron - wonder") == 6
  expect after("fox - -") == 4
}

test "meeting their hope counts for two, or for three with no plain words" {
  expect after("heron moth comfort") == 8
  expect after("- moth comfort") == 6
  expect after("heron - pine") == 9
}

test "a feeling that stings costs two, unless the poem also gives what was hoped for" {
  expect after("heron moth gladness") == 4
  expect after("- moth gladness") == 2
  expect after("pine bell gladness") == 8
  expect after("pine bell parting") == 4
}

test "an image or a feeling counts wherever it is in a line" {
  expect after("- fox+-+bell -") == 6
  expect after("- -+moth+pine -") == 7
  expect after("- - moth+heron") == 6
  expect after("- moth+gladness+pine -") == 6
}

// Lists the feelings that add to the moonbow, and then those that take from it, said plainly.
fn welcome_after(theirs: Feeling) -> Text {
  earlier = [haiku("- - {theirs.name}")]
  fits = Feeling.all.map(yours => (yours.name, reception(earlier, haiku("- - {yours.name}")).fit))
  [Fit.met, Fit.stung]
    .map(fit => fits.filter(it => it.1 == fit).map(it => Text(it.0)).join(" "))
    .join(" / ")
}

test welcome_after {
  :wonder   => "gladness sorrow longing / parting"
  :gladness => "wonder gladness longing / parting"
  :sorrow   => "comfort promise / gladness parting"
  :comfort  => "wonder gladness / parting"
  :doubt    => "comfort apology promise / gladness parting"
  :apology  => "gladness comfort / doubt parting"
  :longing  => "longing promise / doubt parting"
  :promise  => "gladness longing promise / doubt parting"
  :parting  => "sorrow apology / parting"
}

test "closeness stops at nothing and at the whole bow" {
  expect after("- moth gladness", closeness: 1) == 0
  expect after("heron - pine", closeness: 14) == whole_bow
}

test "nothing that is hoped for stings" {
  for theirs in Feeling.all { expect not hopes(theirs).any(yours => stings(theirs, yours)) }
}

expect mood(whole_bow) == :close and mood(whole_bow - 1) == :warm
expect mood(8) == :warm and mood(7) == :wary
