import json
import ./samples { haiku }
import ./saves { midway, saved_midway }

fn with_nurse(history: [Str], closeness: Int = 15) -> Exchange {
  midway(history, closeness: closeness, stranger: :nurse)
}

// Lists each lesson with the number of its poem, as in "sorrow > sorrow, given in 2".
fn learned(exchange: Exchange) -> List<Text> {
  lessons(exchange).map(it => {
    "{it.after.name} > {it.hope.name}, {if it.is_given { "given" } else { "missed" }} in {it.poem + 1}"
  })
}

test "an exchange starts with nothing learned, and its first reply teaches" {
  var exchange = Exchange(:baker, :haiku, 1)
  expect learned(exchange) == [] and learned_hope(exchange) is none
  exchange.reply(haiku("- - comfort"))
  expect learned(exchange) == ["sorrow > comfort, given in 2"]
}

test "a lesson points to the first miss until the hope is first given, and keeps its position" {
  var history: List<Str> = [
    "moth fox sorrow", "moth heron comfort", "- - wonder", "- - fox", "- - fox",
  ]
  expect learned(with_nurse(history))
    == ["sorrow > sorrow, missed in 2", "wonder > sorrow, given in 4"]

  history += ["fox - heron", "- - fox"]
  expect learned(with_nurse(history))
    == ["sorrow > sorrow, missed in 2", "wonder > sorrow, given in 4"]

  // After it is given, each hope is missed and given again, and the fox is turned.
  for more in [
    ["- - fox", "- - fox"],
    ["- - fox", "- - wonder"],
    ["fox - gladness", "- - sorrow"],
    ["- - fox", "- - wonder"],
    ["- - sorrow", "- - doubt"],
  ] {
    history += more
    expect learned(with_nurse(history))
      == ["sorrow > sorrow, given in 8", "wonder > sorrow, given in 4"]
  }
}

test "a reply that says parting misses the hope that it ends on, and a goodbye still teaches" {
  expect learned(with_nurse(["- fox sorrow", "moth parting fox", "- - doubt"]))
    == ["sorrow > sorrow, missed in 2"]

  var exchange = with_nurse(["- boat parting", "- - -", "- fox sorrow"])
  exchange.reply(haiku("boat - fox"))
  expect exchange.ending is some(:farewell(_))
    and learned(exchange) == ["sorrow > sorrow, missed in 4"]
}

// The bell comes to mean longing and the pine promise, and each reply misses their hope.
const two_misses: [Str] = ["bell - longing", "- - wonder", "pine - promise", "- - wonder"]

const their_lessons: List<Text> = [
  "longing > promise, missed in 2",
  "promise > longing, missed in 4",
]

test "a reply to their invitation teaches nothing, whether or not it is a yes" {
  var exchange = with_nurse(two_misses + ["- bell pine"])
  expect learned_hope(exchange) is none
  exchange.reply(haiku(each("- - pine", "pine moth gladness", "- - bell", "- pine bell")))
  expect learned(exchange) == their_lessons
}

test "an invitation of yours teaches only if it comes too soon" {
  theirs = each("- - bell", "- - doubt")
  var accepted = with_nurse(two_misses + [theirs])
  accepted.reply(haiku("bell - pine"))
  expect accepted.ending is some(:meeting(_)) and learned(accepted) == their_lessons

  var early = with_nurse(two_misses + ["- - bell"], closeness: 14)
  early.reply(haiku("bell - pine"))
  expect learned(early) == ["longing > promise, given in 6", their_lessons[1]]
}

test "the replies in an older save teach nothing, even after the next one has" {
  history = ["- fox sorrow", "- - fox", "- - wonder", "- - fox", "- - fox"]
  var exchange = saved_midway(history, closeness: 9, stranger: :nurse).under_earlier_rules().load()
  expect learned(exchange) == [] and learned_hope(exchange) is none
  exchange.reply(haiku("fox - wonder"))
  expect learned(json.decode<Exchange>(json.encode(exchange))) == ["sorrow > sorrow, missed in 6"]
}
