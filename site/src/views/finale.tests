import test_tabs { BrowserTab, css }
import ../playing { draft_notes, leave, open_midway, open_when_asked, send, write }
import ../rules/samples { bell_and_pine, phrase_named }
import ../rules/stranger { Stranger }

with test_tabs

const invitation: [Str] = [
  "after the last bell",
  "one pine clinging to the cliff",
  "the water goes on",
]

test "your invitation sets the hour and the place, and a second walker comes" {
  tab = open_midway(bell_and_pine + ["moth fox gladness"], closeness: 15)
  expect tab.count(css(".walker")) == 1
  write(tab, invitation)
  expect tab.is_visible("This asks them to meet you.")
  tab.click(leave)

  expect tab.texts(css("h1")) == ["A meeting"] and tab.count(css(".walker")) == 2
  expect tab.texts(css(".finale > small")) == ["bell: longing · pine: promise"]
  expect tab.texts(css(".finale > p"))[0]
    == "You never asked, not in words. But the bell was longing and the pine was a promise, so as the night bell fades, you go up to the bent pine."
}

test "the stranger's invitation can be accepted as the hint says" {
  tab = open_midway(bell_and_pine + ["moth fox gladness"], closeness: 15)
  send(tab, ["a fox stops to drink", "a pale bow over the pool", "the water goes on"])
  expect tab.has_text(css(".letter .margin p"), "They are asking.")
  tab.click("Hint")
  expect tab.texts(css(".letter em"))
    == ["To say yes, end your poem on promise, and don't say parting."]

  write(tab, ["colors in the spray", "the falls talk on in the dark", "the pine leans closer"])
  expect tab.is_visible("This says yes.")
  tab.click(leave)
  expect tab.has_text(css(".finale"), "They never asked")
}

test "if your yes turns an image, the last screen, the book and the download name the invitation" {
  ending = "They never asked, not in words. But in poem 3 the bell was longing and the pine was a promise, so as the night bell fades, you go up to the bent pine."
  tab = open_when_asked()
  send(tab, ["the water goes on", "a bell across the valley", "I will not vanish"])
  expect tab.texts(css(".finale > p"))[0] == ending

  tab.click("Open the book")
  tab.click("Glossary")
  expect tab.has_text(css(".definition", showing: "bell"), "promise, from poem 4")
  tab.click("Previous page")
  expect tab.texts(css(".afterword p"))[0] == ending
  tab.click("Download")
  expect tab.downloads()[0].text().contains("<p>{ending}</p>")
}

test "if they asked twice, the ending names the invitation that you accepted" {
  history = bell_and_pine + ["- bell pine", "- bell -", "- bell pine"]
  tab = open_midway(history, closeness: 15)
  send(tab, ["the water goes on", "a bell across the valley", "I will not vanish"])
  expect tab.has_text(css(".finale"), "But in poem 5 the bell was longing")
}

test "if your yes turns neither image, the ending names no poem" {
  tab = open_when_asked()
  send(tab, ["colors in the spray", "the falls talk on in the dark", "the pine leans closer"])
  expect tab.texts(css(".finale > p"))[0]
    == "They never asked, not in words. But the bell was longing and the pine was a promise, so as the night bell fades, you go up to the bent pine."
}

test "a reply that says parting isn't a yes, though it ends on promise" {
  tab = open_when_asked()
  write(tab, ["a moth on my sleeve", "it is time I said goodbye", "wind high in the pine"])
  expect draft_notes(tab).last() == "It also says parting, so it isn't a yes."
  tab.click(leave)

  expect tab.texts(css("h1")) == ["The third night"]
  expect tab.texts(css(".progress h2")) == ["The moonbow 14 of 15"]
  expect tab.has_text(css(".letter .margin p"), "your pine as promise, and answered with longing.")
  tab.click("The book so far")
  expect tab.has_text(css(".definition", showing: "moth"), "parting, from poem 4")
}

test "a farewell is flagged before it is left, and puts out the moonbow" {
  tab = open_midway(["fox - wonder", "boat - parting", "moth heron sorrow"])
  write(tab, ["a heron stands still", "a leaf boat rounding the bend", "the water goes on"])
  expect tab.is_visible("This is a farewell. It will end the exchange.")
  tab.click(leave)

  expect tab.texts(css("h1")) == ["A farewell"] and tab.count(css(".walker")) == 1
  expect tab.has_text(css(".finale"), "only the two of you know")
  expect tab.attribute(css(".band:last-child"), "stroke-dasharray") == "0 16"
}

// Returns what each line of their last poem says, in plain words or by the gloss of its image.
fn last_feelings(tab: BrowserTab) -> List<Text> {
  gloss = tab.texts(css(".finale > small"))[0]
  tab.texts(css(".finale .verse p")).filter_map(line => {
    match phrase_named(line).subject {
      :feeling(feeling) => some(Text(feeling.name))
      :image(image) => some(Text((try gloss.cut_text("{image.name}: ").1).cut(' ').0))
      :scenery => none
    }
  })
}

test "a farewell answers your doubt with sorrow, and not with a promise" {
  (third, said) =
    each(("fox - -", "sorrow sorrow parting"), ("fox - sorrow", "sorrow parting parting"))
  history = bell_and_pine + [third] + List.filled(14, "moth - wonder")
  tab = open_midway(history, closeness: 10)
  send(tab, ["a moth on my sleeve", "the falls talk on in the dark", "my courage falters"])
  expect last_feelings(tab).join(" ") == said
  expect tab.has_text(css(".finale"), "The moon has grown too thin")
}

fn open_when_asked_on_last_night(stranger: Stranger) -> BrowserTab {
  history = bell_and_pine + List.filled(14, "moth fox sorrow") + ["- bell pine"]
  open_midway(history, closeness: 15, stranger: stranger)
}

test "a yes on the ninth night is a meeting, and their answer comes after the last night" {
  tab = open_when_asked_on_last_night(:nurse)
  expect tab.texts(css("h1")) == ["The ninth night"]
  expect tab.texts(css(".next")) == [
    "They are asking. To say yes, put the bell and the pine in one poem, with no plain feeling.",
  ]
  send(tab, ["after the last bell", "the falls talk on in the dark", "wind high in the pine"])
  expect tab.texts(css("h1")) == ["A meeting"]
  expect tab.texts(css(".finale > p"))[1].contains("It is the night nurse from the hospice")

  tab.click("Open the book")
  expect tab.texts(css(".label > *"))[..2] == ["The Bell and the Pine", "19 poems in 5–7–5"]
  tab.click("Glossary")
  tab.click("Previous page")
  expect tab.texts(css(".poem h2, .folio")) == ["After the last night", "Poem 19 · Theirs"]
}

test "a ninth reply that isn't a yes is a farewell, though they asked" {
  tab = open_when_asked_on_last_night(:clockmaker)
  send(tab, ["after the last bell", "the falls talk on in the dark", "the water goes on"])
  expect tab.texts(css("h1")) == ["A farewell"]
  [leaving, glimpse] = tab.texts(css(".finale > p")) else panic("there should be two paragraphs")
  expect leaving.starts_with("The moon has grown too thin")
  expect glimpse.starts_with("In spring, your watch comes back from the mender")
}
