// What the notes say of a draft is compared with what happens once it is sent.
import ../rules/closeness { mood }
import ../rules/ending { Ending, Meeting }
import ../rules/games { sample_games }
import ../rules/glossary { meaning }
import ../rules/phrase { Feeling, Image }
import ../rules/reading { message }
import ../rules/samples { haiku }
import ../rules/saves { midway }
import ../rules/stranger { answer }
import ./caption { how_it_landed, next_step }
import ./their_poem { how_they_read, what_they_hope }
import ./your_draft { preview }

test "a reply brings a meeting or a goodbye exactly when its last note said that it would" {
  for desks in sample_games() {
    for night in 1..desks.size {
      (desk, ending) = (desks[night - 1], desks[night].exchange.ending)
      notes = preview(desk.exchange, desk.draft)
      proposer = if ending is some(:meeting(meeting)) { meeting.proposer.name } else { "nobody" }
      expect notes.any(note => note.starts_with("This says yes")) == (proposer == "stranger")
      expect notes.has("This asks them to meet you.") == (proposer == "you")
      expect notes.has("This is a farewell. It will end the exchange.")
        == (ending == Ending.farewell(:chosen))
      opening = if proposer == "you" { "To ask" } else { "They are asking. To say yes" }
      expect proposer == "nobody" or next_step(desk.exchange).starts_with(opening)
    }
  }
}

// The sample games seldom have two images for one feeling, so this draws the glossary.
test "doing as the caption says brings the meeting that they proposed" (
  longed: Image,
  promised: Image,
  hour: Image,
  place: Image,
  aside: Image,
) {
  if hour == place { return }
  history = [
    "{longed.name} - longing",
    "{promised.name} - promise",
    "{hour.name} - longing",
    "{place.name} - promise",
    "{aside.name} {hour.name} {place.name}",
  ]
  var exchange = midway(history.map(it => it[..]), closeness: 15)
  named = next_step(exchange).words().list().filter(word => Image.from_name(word) is not none)
  exchange.reply(haiku("{named[0]} - {named[1]}"))
  expect exchange.ending == Ending.meeting(Meeting { place, hour, proposer: :stranger })
}

test "a note blames parting exactly when a promise in answer to their invitation brings no meeting" {
  var blamed = 0
  for desks in sample_games() {
    for night in 1..desks.size {
      (desk, ending) = (desks[night - 1], desks[night].exchange.ending)
      is_spoiled = desk.exchange.latest_message() is :invitation(_, _)
        and message(desk.exchange.poems, desk.draft) is :feeling(:promise)
        and ending is not some(:meeting(_))
      note = preview(desk.exchange, desk.draft).last()
      expect (note == "It also says parting, so it isn't a yes.") == is_spoiled
      if is_spoiled { blamed += 1 }
    }
  }

  expect blamed > 0
}

test "no meeting follows a caption that called it out of reach" {
  var given_up = 0
  for desks in sample_games() {
    for desk in desks[..desks.size - 1] {
      caption = next_step(desk.exchange)
      if caption.contains("can't be whole in time") or caption.contains("too late") {
        expect desks[desks.size - 1].exchange.ending is some(:farewell(_))
        given_up += 1
      }
    }
  }

  expect given_up > 0
}

test "the feeling that a note names is the one that they answer, and say that they heard" {
  for desks in sample_games() {
    for night in 1..desks.size {
      (desk, after) = (desks[night - 1], desks[night].exchange)
      notes = preview(desk.exchange, desk.draft)
      named = Feeling.all.first_where(it => {
        notes.has("It ends on {it.name}, so that is what they will answer.")
      })

      feeling = named else continue
      var due = answer(:feeling(feeling), mood(desk.exchange.closeness))
      if due == :promise and after.ending is some(:farewell(_)) { due = :sorrow }
      expect after.answered == due
      expect how_they_read(after).ends_with(" {feeling.name}, and answered with {due.name}.")
    }
  }
}

test "a reply changes what an image means exactly when a note said that it would" {
  for desks in sample_games() {
    for desk in desks[..desks.size - 1] {
      notes = preview(desk.exchange, desk.draft)
      sent = desk.exchange.poems + [desk.draft]
      for image in Image.all {
        (before, after) = (meaning(desk.exchange.poems, image), meaning(sent, image))
        warning = notes.first_where(note => note.starts_with("The {image.name} will "))
        expect (warning is none) == (before == after)
        if warning is some(note) { expect after is some(new) and note.ends_with(" {new.name}.") }
      }
    }
  }
}

test "a hope is told only after a reply to its feeling, and then the caption bears it out" {
  var foretold = 0
  for desks in sample_games() {
    var answered = Set<Feeling>()
    for night in 1..desks.size {
      (desk, caption) = (desks[night - 1], how_it_landed(desks[night].exchange))
      is_given = caption.contains(" met their hope")
      expect caption.contains("They had hoped that it would end on ") == not is_given

      theirs = desk.exchange.latest_message()
      is_learned = theirs is :feeling(feeling) and answered.has(feeling)
      named = what_they_hope(desk.exchange).strip_prefix("They hope for ")
      expect (named is not none) == is_learned
      expect named is not some(name) or is_given or caption.ends_with(" end on {name}")

      has_note = preview(desk.exchange, desk.draft).has("This is what they hope for.")
      expect has_note == (is_learned and is_given)
      if has_note { foretold += 1 }
      if theirs is :feeling(feeling) { answered.add(feeling) }
    }
  }

  expect foretold > 0
}
