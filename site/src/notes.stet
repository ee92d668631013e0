// The notes in the margins, which put the rules' findings into sentences.
import ./clues { clue }
import ./rules/closeness { first_closeness, gives_hope, hope, reception, whole_bow }
import ./rules/ending { Meeting }
import ./rules/exchange { Exchange }
import ./rules/glossary { entries, gives, images_for, meaning }
import ./rules/lessons { has_learned, learned_hope }
import ./rules/phrase { Image }
import ./rules/poem { Poem }
import ./rules/reading { Stance, image_saying, images_in, message, says }
import ./rules/stranger { nights }

must only panic explicitly

// Joins words as in "this, that and the other".
fn listed(words: [Text]) -> Text {
  last = words.last() else return ""
  if words.size == 1 { last } else { "{words[..words.size - 1].join(", ")} and {last}" }
}

pub fn gloss(poems: [Poem], image: Image) -> Text {
  entry = entries(poems, image).last() else return "no meaning yet"
  "{entry.meaning.name}, from poem {entry.poem + 1}"
}

pub fn stance_label(stance: Stance) -> Str {
  match stance {
    :echo => "echoed"
    :turn(_) => "turned"
    :ignore => "ignored"
  }
}

// Says how the stranger read your last poem, and what they answered. It is empty at the start.
pub fn how_they_read(exchange: Exchange) -> Text {
  answered = exchange.answered else return ""
  (earlier, yours) = exchange.your_latest()
  match message(earlier, yours) {
    :nothing => "They found no meaning in your poem."
    :invitation(_, _) => "They understood what you were asking, but it is too soon."
    :goodbye => "They understood that it was goodbye."
    :feeling(feeling) => if image_saying(earlier, yours, feeling) is some(image) {
      "They read your {image.name} as {feeling.name}, and answered with {answered.name}."
    } else {
      "They heard your {feeling.name}, and answered with {answered.name}."
    }
  }
}

pub fn what_they_say(exchange: Exchange) -> Text {
  match exchange.latest_message() {
    :feeling(feeling) => "Their poem ends on {feeling.name}."
    :invitation(_, _) => "Longing, a promise, and not one plain word. They are asking."
    :nothing | :goodbye => ""
  }
}

// The Hint names a hope once you have learned it, and until then is only a clue.
pub fn what_they_hope(exchange: Exchange) -> Text {
  claim if exchange.latest_message() is :feeling(theirs) {
    if has_learned(exchange, theirs) {
      hope(exchange.stranger, exchange.poems) is some(hoped)
        and result == "They hope for {hoped.name}."
    } else {
      result == clue(exchange.stranger, theirs)
    }
  }

  if learned_hope(exchange) is some(hoped) { return "They hope for {hoped.name}." }
  match exchange.latest_message() {
    :feeling(theirs) => clue(exchange.stranger, theirs)
    :invitation(_, _) => "To say yes, end your poem on promise, and don't say parting."
    :nothing | :goodbye => ""
  }
}

const as_hoped = "This is what they hope for."

// Says how the stranger would read a draft, one finding to a sentence.
pub fn preview(exchange: Exchange, draft: Poem) -> List<Text> {
  // That note is true, and comes only for a hope that you have learned.
  claim result.has(as_hoped)
    == (exchange.latest_message() is :feeling(theirs)
      and has_learned(exchange, theirs)
      and hope(exchange.stranger, exchange.poems) is some(hoped)
      and gives_hope(exchange.poems, draft, hoped))

  // While they are asking, a finished draft's last note tells of the meeting that it would bring.
  claim if exchange.ending is none
      and exchange.latest_message() is :invitation(place, hour)
      and draft.keeps(exchange.pattern)
      and draft.plain_feelings() <= 1
      and meeting_after(exchange, draft) returns met {
    note = result.last()
    (note == "This says yes.") == (met == Meeting { place, hour, proposer: :stranger })
      and (note == "This says yes, but at another hour.")
        == (met is some(it) and it.place == place and it.hour != hour)
      and (note == "This says yes, but at another place.")
        == (met is some(it) and it.place != place and it.hour == hour)
      and (note == "This says yes, but at another place and hour.")
        == (met is some(it) and it.place != place and it.hour != hour)
  }

  if draft == Poem {} {
    return [
      "Pick phrases from the tray below. Echo one of their images by using it, turn it by putting a new feeling after it, or ignore it and bring your own.",
    ]
  }

  var notes = images_in(draft).map(image => image_note(exchange.poems, draft, image))
  if learned_hope(exchange) is some(hoped) and gives_hope(exchange.poems, draft, hoped) {
    notes.push(as_hoped)
  }

  notes + [upshot(exchange, draft)]
}

fn image_note(poems: [Poem], draft: Poem, image: Image) -> Text {
  given = gives(draft, image)
  match (meaning(poems, image), given) {
    (none, none) => "The {image.name} has no meaning yet."
    (none, some(new)) => "The {image.name} will come to mean {new.name}."
    (some(held), some(new)) if held != new =>
      "The {image.name} will turn from {held.name} to {new.name}."
    (some(held), _) => "The {image.name} says {held.name}."
  }
}

fn upshot(exchange: Exchange, draft: Poem) -> Text {
  theirs = exchange.latest_message()
  is_asked = theirs is :invitation(_, _)
  match message(exchange.poems, draft) {
    :nothing => "So far, it says nothing that they can answer."
    :goodbye => "This is a farewell. It will end the exchange."
    :feeling(:promise) if is_asked and says(exchange.poems, draft, :parting) =>
      "It also says parting, so it isn't a yes."
    :feeling(:promise) if is_asked => "This says yes."
    :invitation(place, hour) if theirs is :invitation(their_place, their_hour) =>
      yes_note(place == their_place, hour == their_hour)
    :invitation(_, _) if exchange.closeness == whole_bow => "This asks them to meet you."
    :invitation(_, _) => "This asks them to meet you, though the moonbow isn't whole."
    :feeling(feeling) => "It ends on {feeling.name}, so that is what they will answer."
  }
}

// An invitation of your own says yes too, and being the latest, it decides the meeting.
table yes_note(keeps_place: Bool, keeps_hour: Bool) -> Str {
  true  | true  => "This says yes."
  true  | false => "This says yes, but at another hour."
  false | true  => "This says yes, but at another place."
  false | false => "This says yes, but at another place and hour."
}

// Returns the meeting that leaving this draft would bring.
fn meeting_after(take exchange: Exchange, draft: Poem) -> Meeting? {
  exchange.reply(draft) catch _ { return none }
  if exchange.ending is some(:meeting(meeting)) { meeting } else { none }
}

// Says why the moonbow grew or shrank, and what they had hoped for if you didn't give it.
pub fn how_it_landed(exchange: Exchange) -> Text {
  if exchange.poems.size < 3 or exchange.is_from_earlier_rules(exchange.poems.size - 2) {
    return "It grows when you take up their images, and meet their hopes."
  }

  (earlier, yours) = exchange.your_latest()
  landed = reception(exchange.stranger, earlier, yours)
  attention = if landed.is_attentive {
    "You took up their image"
  } else {
    "You ignored their images"
  }

  fit = match landed.fit {
    :met_wordlessly => "met their hope without a plain word"
    :met => "met their hope"
    :missed => "didn't meet their hope"
    :stung => "said something that stung"
  }

  is_given = landed.fit is :met | :met_wordlessly
  verdict = "{attention}, {if landed.is_attentive == is_given { "and" } else { "but" }} {fit}."
  if is_given { return verdict }

  hoped = hope(exchange.stranger, earlier) else return verdict
  "{verdict} They had hoped that it would end on {hoped.name}."
}

const out_of_reach =
  "The moonbow can't be whole in time for a meeting, but there are still poems to write."

const too_late = "This is the last night, and too late for a meeting."
const going_out = "If it goes out, they will stop coming."

// Says how to propose or accept a meeting, what is still needed first, or that it is too late.
pub fn next_step(exchange: Exchange) -> Text {
  // Before the ninth night, it gives up exactly when the best replies would fall short.
  spec best_bow = exchange.closeness + 4 * (9 - exchange.night())
  claim if exchange.night() < 9 {
    (result == out_of_reach or result == "{out_of_reach} {going_out}") == (best_bow < 15)
  }

  // On the ninth, it gives up only if the whole bow or one of the two images is lacking.
  claim if result == too_late {
    exchange.night() == 9
      and (exchange.closeness < 15
        or images_for(exchange.poems, :longing).is_empty()
        or images_for(exchange.poems, :promise).is_empty())
  }

  is_whole = exchange.closeness == whole_bow
  if is_whole and exchange.latest_message() is :invitation(promised, longed) {
    return "They are asking. To say yes, put the {longed.name} and the {promised.name} in one poem, with no plain feeling."
  }

  hour = images_for(exchange.poems, :longing).first()
  place = images_for(exchange.poems, :promise).first()
  if is_whole and hour is some(longed) and place is some(promised) {
    return "To ask, put the {longed.name} and the {promised.name} in one poem, with no plain feeling."
  }

  if exchange.night() == nights { return too_late }

  is_dim = exchange.closeness < first_closeness
  if exchange.is_out_of_reach() {
    return if is_dim { "{out_of_reach} {going_out}" } else { out_of_reach }
  }

  if is_dim { return going_out }

  var needs = List<Text>()
  if not is_whole { needs.push("the whole bow") }
  if hour is none { needs.push("an image for longing") }
  if place is none { needs.push("an image for promise") }
  "To meet by the ninth night, you still need {listed(needs)}."
}
