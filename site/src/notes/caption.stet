// The moonbow's caption: how your last reply landed, and what is left to do.
import ../rules/closeness { first_closeness, hope, reception, whole_bow }
import ../rules/exchange { Exchange }
import ../rules/glossary { images_for }
import ../rules/phrase { Image }
import ../rules/stranger { nights }

must only panic explicitly

// Says why the moonbow grew or shrank, and what they had hoped for if you didn't give it.
pub fn how_it_landed(exchange: Exchange) -> Text {
  if exchange.poems.size < 3 or exchange.is_from_earlier_rules(exchange.poems.size - 2) {
    return "It grows when you take up their images, and meet their hopes."
  }

  (earlier, yours) = exchange.your_latest()
  landed = reception(exchange.stranger, earlier, yours)
  attention = if landed.is_attentive {
    "You took up their image"
  } else {
    "You ignored their images"
  }

  fit = match landed.fit {
    :met_wordlessly => "met their hope without a plain word"
    :met => "met their hope"
    :missed => "didn't meet their hope"
    :stung => "said something that stung"
  }

  is_given = landed.fit is :met | :met_wordlessly
  verdict = "{attention}, {if landed.is_attentive == is_given { "and" } else { "but" }} {fit}."
  if is_given { return verdict }

  hoped = hope(exchange.stranger, earlier) else return verdict
  "{verdict} They had hoped that it would end on {hoped.name}."
}

const out_of_reach =
  "The moonbow can't be whole in time for a meeting, but there are still poems to write."

const too_late = "This is the last night, and too late for a meeting."
const going_out = "If it goes out, they will stop coming."

// Says how to propose or accept a meeting, what is still needed first, or that it is too late.
pub fn next_step(exchange: Exchange) -> Text {
  // Before the ninth night, it gives up exactly when the best replies would fall short.
  spec best_bow = exchange.closeness + 4 * (9 - exchange.night())
  claim if exchange.night() < 9 {
    (result == out_of_reach or result == "{out_of_reach} {going_out}") == (best_bow < 15)
  }

  // On the ninth, it gives up only if the whole bow or one of the two images is lacking.
  claim if result == too_late {
    exchange.night() == 9
      and (exchange.closeness < 15
        or images_for(exchange.poems, :longing).is_empty()
        or images_for(exchange.poems, :promise).is_empty())
  }

  hour = images_for(exchange.poems, :longing).first()
  place = images_for(exchange.poems, :promise).first()
  match (exchange.closeness == whole_bow, hour, place) {
    (true, some(longed), some(promised)) => how_to_meet(exchange, longed, promised)
    (is_whole, _, _) => shortfall(exchange, needs(is_whole, hour, place))
  }
}

// They ask only once nothing is lacking. A yes should then use their images, and not any others.
fn how_to_meet(exchange: Exchange, hour: Image, place: Image) -> Text {
  match exchange.latest_message() {
    :invitation(their_place, their_hour) =>
      "They are asking. To say yes, {recipe(their_hour, their_place)}"
    else => "To ask, {recipe(hour, place)}"
  }
}

fn recipe(hour: Image, place: Image) -> Text {
  "put the {hour.name} and the {place.name} in one poem, with no plain feeling."
}

// No two of these cases overlap, so their order doesn't matter.
fn shortfall(exchange: Exchange, needed: [Text]) -> Text {
  is_last_night = exchange.night() == nights
  is_dim = exchange.closeness < first_closeness
  match (is_last_night, exchange.is_out_of_reach(), is_dim) {
    (true, _, _) => too_late
    (false, true, true) => "{out_of_reach} {going_out}"
    (false, true, false) => out_of_reach
    (false, false, true) => going_out
    (false, false, false) => "To meet by the ninth night, you still need {listed(needed)}."
  }
}

fn needs(is_whole: Bool, hour: Image?, place: Image?) -> List<Text> {
  var needed = List<Text>()
  if not is_whole { needed.push("the whole bow") }
  if hour is none { needed.push("an image for longing") }
  if place is none { needed.push("an image for promise") }
  needed
}

// Joins words as in "this, that and the other".
fn listed(words: [Text]) -> Text {
  last = words.last() else return ""
  if words.size == 1 { last } else { "{words[..words.size - 1].join(", ")} and {last}" }
}
