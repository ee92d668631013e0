test "the moon is full on the fifth night, and lit from opposite sides before and after" {
  expect moon_outline(5).contains("0 0 1 0 34") and moon_outline(5).contains("A34.0 34")
  expect moon_outline(3).contains("0 0 1 0 34") and moon_outline(7).contains("0 0 0 0 34")
}
