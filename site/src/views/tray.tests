import test_tabs { css }
import ../playing { open_midway, write }

with test_tabs

test "the tray opens on the tab of their first image" {
  (first_line, name) = each(("a moth on my sleeve", "moth"), ("the water goes on", "fox"))
  tab = open_midway(["{first_line} / a fox curled beneath the ledge / grief walks me up here"])
  expect tab.texts(css("[role=tab][aria-selected=true] .name")) == [name]
}

test "the tray says why nothing can be added" {
  tab = open_midway(["moth heron sorrow"])
  write(tab, ["I am sorry, friend"])
  expect tab.texts(css(".obstacle"))
    == ["A reply says only one feeling plainly. Let images say the rest."]

  write(tab, ["a heron in the shallows", "the heron lifts"])
  expect tab.has_text(css(".obstacle"), "None of these fits")
  write(tab, ["now"])
  expect tab.has_text(css(".obstacle"), "Your poem is full")
}

test "each image's tab shows what it means now" {
  tab = open_midway(["heron - doubt", "fox - wonder", "moth heron sorrow"])
  expect tab.texts(css(".meaningful .name")) == ["heron", "fox"]
  expect tab.texts(css(".meaningful small")) == ["sorrow", "wonder"]
}
