import json
import ./samples { haiku }

// Loads an exchange with the nurse, whose other fields are in `rest` as JSON.
fn saved(history: [Str], rest: Str = `"closeness":15,"teaches_from":1`) -> Exchange {
  poems = json.encode(history.map(names => haiku(names)))
  json.decode<Exchange>(
    `{"stranger":"nurse","pattern":"haiku","seed":7,"poems":` + "{poems},{rest}\}"
  )
}

// Lists each lesson with the number of its poem, as in "sorrow > sorrow, given in 2".
fn learned(exchange: Exchange) -> List<Text> {
  lessons(exchange).map(it => {
    "{it.after.name} > {it.hope.name}, {if it.is_given { "given" } else { "missed" }} in {it.poem + 1}"
  })
}

test "an exchange starts with nothing learned, and its first reply teaches" {
  var exchange = Exchange(:baker, :haiku, 1)
  expect learned(exchange) == [] and learned_hope(exchange) is none
  exchange.reply(haiku("- - comfort"))
  expect learned(exchange) == ["sorrow > comfort, given in 2"]
}

test "a lesson points to the first miss until the hope is first given, and keeps its place" {
  var history: List<Str> = [
    "moth fox sorrow", "moth heron comfort", "- - wonder", "- - fox", "- - fox",
  ]
  expect learned(saved(history)) == ["sorrow > sorrow, missed in 2", "wonder > sorrow, given in 4"]

  history += ["fox - heron", "- - fox"]
  expect learned(saved(history)) == ["sorrow > sorrow, missed in 2", "wonder > sorrow, given in 4"]

  // After it is given, each hope is missed and given again, and the fox is turned.
  for more in [
    ["- - fox", "- - fox"],
    ["- - fox", "- - wonder"],
    ["fox - gladness", "- - sorrow"],
    ["- - fox", "- - wonder"],
    ["- - sorrow", "- - doubt"],
  ] {
    history += more
    expect learned(saved(history)) == ["sorrow > sorrow, given in 8", "wonder > sorrow, given in 4"]
  }
}

test "a reply that says parting misses the hope that it ends on, and a goodbye still teaches" {
  expect learned(saved(["- fox sorrow", "moth parting fox", "- - doubt"]))
    == ["sorrow > sorrow, missed in 2"]

  var exchange = saved(["- boat parting", "- - -", "- fox sorrow"])
  exchange.reply(haiku("boat - fox"))
  expect exchange.ending is some(:farewell(_))
    and learned(exchange) == ["sorrow > sorrow, missed in 4"]
}

const both_words: [Str] = ["bell - longing", "- - wonder", "pine - promise", "- - wonder"]
const both_missed: List<Text> = ["longing > promise, missed in 2", "promise > longing, missed in 4"]

test "a reply to their invitation teaches nothing, whether or not it is a yes" {
  var exchange = saved(both_words + ["- bell pine"])
  expect learned_hope(exchange) is none
  exchange.reply(haiku(each("- - pine", "pine moth gladness", "- - bell", "- pine bell")))
  expect learned(exchange) == both_missed
}

test "an invitation of yours teaches only if it comes too soon" {
  theirs = each("- - bell", "- - doubt")
  var accepted = saved(both_words + [theirs])
  accepted.reply(haiku("bell - pine"))
  expect accepted.ending is some(:meeting(_)) and learned(accepted) == both_missed

  var early = saved(both_words + ["- - bell"], rest: `"closeness":14,"teaches_from":1`)
  early.reply(haiku("bell - pine"))
  expect learned(early) == ["longing > promise, given in 6", both_missed[1]]
}

test "the replies in an older save teach nothing, even after the next one has" {
  var exchange =
    saved(["- fox sorrow", "- - fox", "- - wonder", "- - fox", "- - fox"], rest: `"closeness":9`)
  expect learned(exchange) == [] and learned_hope(exchange) is none
  exchange.reply(haiku("fox - wonder"))
  expect learned(json.decode<Exchange>(json.encode(exchange))) == ["sorrow > sorrow, missed in 6"]
}
