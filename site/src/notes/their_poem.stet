// The words under their poem: what its images mean, how they read yours, and the Hint.
import ../clues { clue }
import ../rules/closeness { hope }
import ../rules/exchange { Exchange }
import ../rules/glossary { entries }
import ../rules/lessons { has_learned, learned_hope }
import ../rules/phrase { Image }
import ../rules/poem { Poem }
import ../rules/reading { Stance, image_saying, message }

must only panic explicitly

pub fn gloss(poems: [Poem], image: Image) -> Text {
  entry = entries(poems, image).last() else return "no meaning yet"
  "{entry.meaning.name}, from poem {entry.poem + 1}"
}

pub fn stance_label(stance: Stance) -> Str {
  match stance {
    :echo => "echoed"
    :turn(_) => "turned"
    :ignore => "ignored"
  }
}

// Says how the stranger read your last poem, and what they answered. It is empty at the start.
pub fn how_they_read(exchange: Exchange) -> Text {
  answered = exchange.answered else return ""
  (earlier, yours) = exchange.your_latest()
  match message(earlier, yours) {
    :nothing => "They found no meaning in your poem."
    :invitation(_, _) => "They understood what you were asking, but it is too soon."
    :goodbye => "They understood that it was goodbye."
    :feeling(feeling) => if image_saying(earlier, yours, feeling) is some(image) {
      "They read your {image.name} as {feeling.name}, and answered with {answered.name}."
    } else {
      "They heard your {feeling.name}, and answered with {answered.name}."
    }
  }
}

pub fn what_they_say(exchange: Exchange) -> Text {
  match exchange.latest_message() {
    :feeling(feeling) => "Their poem ends on {feeling.name}."
    :invitation(_, _) => "Longing, a promise, and not one plain word. They are asking."
    :nothing | :goodbye => ""
  }
}

// The Hint names a hope once you have learned it, and until then is only a clue.
pub fn what_they_hope(exchange: Exchange) -> Text {
  claim if exchange.latest_message() is :feeling(theirs) {
    if has_learned(exchange, theirs) {
      hope(exchange.stranger, exchange.poems) is some(hoped)
        and result == "They hope for {hoped.name}."
    } else {
      result == clue(exchange.stranger, theirs)
    }
  }

  if learned_hope(exchange) is some(hoped) { return "They hope for {hoped.name}." }
  match exchange.latest_message() {
    :feeling(theirs) => clue(exchange.stranger, theirs)
    :invitation(_, _) => "To say yes, end your poem on promise, and don't say parting."
    :nothing | :goodbye => ""
  }
}
