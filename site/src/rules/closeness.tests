import ./samples { haiku, quoted }

// The baker's last poem ends on sorrow, and the pine already means comfort.
fn after(reply: Str, closeness: Closeness = 5) -> Closeness {
  earlier = ["fox - sorrow", "pine - comfort", "bell heron sorrow"].map(it => haiku(it))
  reception(:baker, earlier, haiku(reply)).move(closeness)
}

test "taking up an image counts for one, and ignoring them all costs one, as does missing their hope" {
  expect after("bell - -") == 5
  expect after("heron - wonder") == 5
  expect after("fox - -") == 3
}

test "meeting their hope counts for two, or for three with no plain words" {
  expect after("heron moth comfort") == 8
  expect after("- moth comfort") == 6
  expect after("heron - pine") == 9
}

test "a feeling that stings costs two, unless the poem also gives what was hoped for" {
  expect after("heron moth gladness") == 4
  expect after("- moth gladness") == 2
  expect after("bell gladness pine") == 8
  expect after("bell parting pine") == 4
}

test "their hope isn't given unless the reply ends on it" {
  expect after("pine bell wonder") == 5
  expect after("pine - heron") == 5
  expect after("pine bell gladness") == 4
  expect after("pine bell parting") == 4
  expect after("pine bell -") == 9
}

test "an image or a feeling counts wherever it is in a line" {
  expect after("- fox+-+bell -") == 5
  expect after("- -+moth+pine -") == 7
  expect after("- - moth+heron") == 5
  expect after("- moth+gladness+pine -") == 6
}

// The baker is at 8, and the fox means sorrow, the heron comfort and the plum gladness.
fn bow_after(reply: Str) -> Closeness {
  history = ["fox - sorrow", "heron - comfort", "plum - gladness", "- - -"].map(it => haiku(it))
  letter = quoted("the water goes on / the falls talk on in the dark / a fox stops to drink")
  reception(:baker, history + [letter], quoted(reply)).move(8)
}

test bow_after {
  "fox eyes in the ferns / the falls talk on in the dark / a heron stands still"    => 12
  "a heron stands still / the falls talk on in the dark / fox eyes in the ferns"    => 8
  "the first plum blossom / the fox takes the long way home / a heron stands still" => 12
  "a heron stands still / the fox takes the long way home / the first plum blossom" => 7
  "fox eyes in the ferns / it is time I said goodbye / a heron stands still"        => 7
}

// Lists the feelings that are received in this way, when they are said plainly.
fn received_as(fit: Fit, stranger: Stranger, theirs: Feeling) -> Text {
  earlier = [haiku("- - {theirs.name}")]
  Feeling.all
    .filter(yours => reception(stranger, earlier, haiku("- - {yours.name}")).fit == fit)
    .map(yours => yours.name)
    .join(" ")
}

fn hoped_by_each(theirs: Feeling) -> Text {
  Stranger.all.map(stranger => received_as(:met, stranger, theirs)).join(", ")
}

test hoped_by_each {
  :wonder   => "gladness, sorrow, wonder"
  :gladness => "wonder, gladness, longing"
  :sorrow   => "comfort, sorrow, promise"
  :comfort  => "longing, wonder, gladness"
  :doubt    => "promise, comfort, longing"
  :apology  => "gladness, wonder, apology"
  :longing  => "longing, promise, comfort"
  :promise  => "gladness, longing, promise"
  :parting  => ", , "
}

test "the same feelings sting every stranger" {
  stranger = each(Stranger.all)
  (theirs, stinging) = each(
    (Feeling.wonder, "parting"),
    (Feeling.gladness, "parting"),
    (Feeling.sorrow, "gladness parting"),
    (Feeling.comfort, "parting"),
    (Feeling.doubt, "gladness parting"),
    (Feeling.apology, "doubt parting"),
    (Feeling.longing, "doubt parting"),
    (Feeling.promise, "doubt parting"),
    (Feeling.parting, "parting"),
  )
  expect received_as(:stung, stranger, theirs) == stinging
}

test "whoever is asking hopes for promise, whichever image their invitation ends on" {
  poems = ["bell - longing", "pine - promise", each("- bell pine", "- pine bell")]
  expect hope(each(Stranger.all), poems.map(it => haiku(it))) == Feeling.promise
}

test "closeness stops at nothing and at the whole bow" {
  expect after("- moth gladness", closeness: 1) == 0
  expect after("heron - pine", closeness: 14) == whole_bow
}

test "nothing that is hoped for stings" {
  theirs = each(Feeling.all)
  expect hope_after(each(Stranger.all), theirs) is not some(hoped) or not stings(theirs, hoped)
}

expect mood(whole_bow) == :close and mood(whole_bow - 1) == :warm
expect mood(8) == :warm and mood(7) == :wary
