fn all_clues() -> List<Text> {
  hopeful = Feeling.all.filter(feeling => feeling != :parting)
  Stranger.all.flat_map(stranger => hopeful.map(feeling => Text(clue(stranger, feeling))))
}

expect Set.of(all_clues()).size == 24

test "a clue is one or two sentences, and names no feeling or trade" {
  text = each(all_clues())
  expect text.ends_with(".") and text.bytes.count(byte => byte is '.' | '?' | '!') <= 2
  for stem in [
    "wonder", "glad", "sorr", "comfort", "doubt", "apolog", "long", "promis", "part", "bak", "nurs",
    "clock",
  ] {
    expect not text.lower_ascii().contains(stem)
  }
}
