import test_tabs { css }
import ../playing { open_midway }

test "the moon is full on the fifth night, and lit from opposite sides before and after" {
  expect moon_outline(5).contains("0 0 1 0 34") and moon_outline(5).contains("A34.0 34")
  expect moon_outline(3).contains("0 0 1 0 34") and moon_outline(7).contains("0 0 0 0 34")
}

test "the landscape shows each image that has a meaning, with what it means now" with test_tabs {
  tab = open_midway(["fox - wonder", "heron - doubt", "moth heron sorrow"])
  expect tab.texts(css(".spirit text")) == ["sorrow", "wonder"]
}
