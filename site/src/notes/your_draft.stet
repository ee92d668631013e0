// The notes under your draft, which say how the stranger would read it.
import ../rules/closeness { gives_hope, hope, whole_bow }
import ../rules/ending { Meeting }
import ../rules/exchange { Exchange }
import ../rules/glossary { gives, meaning }
import ../rules/lessons { has_learned, learned_hope }
import ../rules/phrase { Image }
import ../rules/poem { Poem }
import ../rules/reading { images_in, message, says }

must only panic explicitly

const as_hoped = "This is what they hope for."

// Says how the stranger would read a draft, one finding to a sentence.
pub fn preview(exchange: Exchange, draft: Poem) -> List<Text> {
  // That note is true, and comes only for a hope that you have learned.
  claim result.has(as_hoped)
    == (exchange.latest_message() is :feeling(theirs)
      and has_learned(exchange, theirs)
      and hope(exchange.stranger, exchange.poems) is some(hoped)
      and gives_hope(exchange.poems, draft, hoped))

  // While they are asking, a finished draft's last note tells of the meeting that it would bring.
  claim if exchange.ending is none
      and exchange.latest_message() is :invitation(place, hour)
      and draft.keeps(exchange.pattern)
      and draft.plain_feelings() <= 1
      and meeting_after(exchange, draft) returns met {
    note = result.last()
    (note == "This says yes.") == (met == Meeting { place, hour, proposer: :stranger })
      and (note == "This says yes, but at another hour.")
        == (met is some(it) and it.place == place and it.hour != hour)
      and (note == "This says yes, but at another place.")
        == (met is some(it) and it.place != place and it.hour == hour)
      and (note == "This says yes, but at another place and hour.")
        == (met is some(it) and it.place != place and it.hour != hour)
  }

  if draft == Poem {} {
    return [
      "Pick phrases from the tray below. Echo one of their images by using it, turn it by putting a new feeling after it, or ignore it and bring your own.",
    ]
  }

  var notes = images_in(draft).map(image => image_note(exchange.poems, draft, image))
  if learned_hope(exchange) is some(hoped) and gives_hope(exchange.poems, draft, hoped) {
    notes.push(as_hoped)
  }

  notes + [upshot(exchange, draft)]
}

fn image_note(poems: [Poem], draft: Poem, image: Image) -> Text {
  given = gives(draft, image)
  match (meaning(poems, image), given) {
    (none, none) => "The {image.name} has no meaning yet."
    (none, some(new)) => "The {image.name} will come to mean {new.name}."
    (some(held), some(new)) if held != new =>
      "The {image.name} will turn from {held.name} to {new.name}."
    (some(held), _) => "The {image.name} says {held.name}."
  }
}

fn upshot(exchange: Exchange, draft: Poem) -> Text {
  theirs = exchange.latest_message()
  is_asked = theirs is :invitation(_, _)
  match message(exchange.poems, draft) {
    :nothing => "So far, it says nothing that they can answer."
    :goodbye => "This is a farewell. It will end the exchange."
    :feeling(:promise) if is_asked and says(exchange.poems, draft, :parting) =>
      "It also says parting, so it isn't a yes."
    :feeling(:promise) if is_asked => "This says yes."
    :invitation(place, hour) if theirs is :invitation(their_place, their_hour) =>
      yes_note(place == their_place, hour == their_hour)
    :invitation(_, _) if exchange.closeness == whole_bow => "This asks them to meet you."
    :invitation(_, _) => "This asks them to meet you, though the moonbow isn't whole."
    :feeling(feeling) => "It ends on {feeling.name}, so that is what they will answer."
  }
}

// An invitation of your own says yes too, and being the latest, it decides the meeting.
table yes_note(keeps_place: Bool, keeps_hour: Bool) -> Str {
  true  | true  => "This says yes."
  true  | false => "This says yes, but at another hour."
  false | true  => "This says yes, but at another place."
  false | false => "This says yes, but at another place and hour."
}

// --- For the claims alone ---

// Returns the meeting that leaving this draft would bring. Only the claim about a yes calls it, and
// the page never does. It isn't a `spec fn`, since the proof would then assume that a reply
// returns.
fn meeting_after(take exchange: Exchange, draft: Poem) -> Meeting? {
  exchange.reply(draft) catch _ { return none }
  if exchange.ending is some(:meeting(meeting)) { meeting } else { none }
}
