// Returns the answers to a feeling when the stranger is wary, warm and close.
fn answers(heard: Feeling) -> Text {
  Mood.all.map(mood => answer(:feeling(heard), mood).name).join(" ")
}

test "the answer to a feeling warms with the stranger's mood" {
  expect answers(:wonder) == "sorrow gladness gladness"
  expect answers(:gladness) == "wonder gladness longing"
  expect answers(:doubt) == "apology promise promise"
  expect answers(:longing) == "doubt longing promise"
  expect answers(:promise) == "doubt gladness longing"
}

test "some feelings are answered alike in any mood" {
  expect answers(:comfort) == "gladness gladness gladness"
  expect answers(:parting) == "sorrow sorrow sorrow"
}

test "silence, a goodbye and an early invitation each have their answer" {
  for mood in Mood.all {
    expect answer(:nothing, mood) == :wonder and answer(:goodbye, mood) == :sorrow
    expect mood == :close or answer(:invitation(:pine, :bell), mood) == :doubt
  }
}
