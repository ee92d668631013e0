// How each exchange ends, in prose.
import ./rules/ending { Ending, Farewell, Meeting }
import ./rules/exchange { Exchange }
import ./rules/glossary { meaning }
import ./rules/phrase { Feeling, Image }
import ./rules/poem { Poem }
import ./rules/reading { message }
import ./rules/stranger { Stranger }

pub fn ending_title(ending: Ending) -> Str {
  if ending is :meeting(_) { "A meeting" } else { "A farewell" }
}

pub fn epilogue(exchange: Exchange, ending: Ending) -> List<Text> {
  stranger = exchange.stranger
  match ending {
    :meeting(meeting) => [rendezvous(exchange.poems, meeting), Text(in_person(stranger))]
    :farewell(farewell) => [Text(leaving(farewell)), Text(glimpse(stranger))]
  }
}

fn rendezvous(poems: [Poem], meeting: Meeting) -> Text {
  asking = if meeting.proposer == :you { "You never asked" } else { "They never asked" }
  when = if poem_to_cite(poems, meeting) is some(at) { "in poem {at + 1} " } else { "" }
  "{asking}, not in words. But {when}the {meeting.hour.name} was longing and the {meeting.place.name} was a promise, so {hour(meeting.hour)}, you go {place(meeting.place)}."
}

// Returns where the meeting was proposed, if either of its images has another meaning by the end.
fn poem_to_cite(poems: [Poem], meeting: Meeting) -> Size? {
  // What the ending says of its images is true in the poem that it names, or else in the glossary.
  claim if result is some(at) {
    at < poems.size - 1
      and proposes(poems, at, meeting)
      and keeps_meanings(poems[..at + 1], meeting)
  }

  // Only a save that was edited by hand has a meeting that no poem proposed.
  claim if (any at in 0..poems.size - 1 { proposes(poems, at, meeting) }) {
    (result is none) == keeps_meanings(poems, meeting)
  }

  if keeps_meanings(poems, meeting) { return none }

  // The latest invitation is the one that was accepted. Their last poem can only say it back.
  for at in reverse 0..poems.size - 1 {
    if proposes(poems, at, meeting) { return at }
  }

  none
}

fn proposes(poems: [Poem], at: Int, meeting: Meeting) -> Bool {
  message(poems[..at], poems[at]) == :invitation(meeting.place, meeting.hour)
}

fn keeps_meanings(poems: [Poem], meeting: Meeting) -> Bool {
  meaning(poems, meeting.hour) == Feeling.longing
    and meaning(poems, meeting.place) == Feeling.promise
}

table hour(image: Image) -> Str {
  :heron   => "at the hour when the heron goes out to fish"
  :lantern => "as the first lantern is lit"
  :moth    => "when the first moth is out"
  :bridge  => "when the last cart has crossed the bridge"
  :pine    => "when the moon clears the pine"
  :bell    => "as the night bell fades"
  :plum    => "when it is dark enough to smell the plum"
  :frost   => "just as the frost begins to form"
  :boat    => "when the last boat is tied up"
  :fox     => "at the hour when the fox comes down to drink"
}

table place(image: Image) -> Str {
  :heron   => "to the shallows where the heron stands"
  :lantern => "to the stone lantern at the turn of the path"
  :moth    => "to the lit doorway where the moths gather"
  :bridge  => "to the middle of the old bridge"
  :pine    => "up to the bent pine"
  :bell    => "to the steps beneath the bell"
  :plum    => "to the bench under the plum tree"
  :frost   => "to the hollow where the frost lies longest"
  :boat    => "down to where the boat is moored"
  :fox     => "along the fox's track to the spring"
}

table in_person(stranger: Stranger) -> Str {
  :baker      => "Someone is there already, with flour on one sleeve. It is the baker, who walks before the ovens are lit, and who has brought two rolls, still warm. Neither of you can think of a single thing to say. It doesn't matter."
  :nurse      => "Someone is there already, in a coat thrown over a uniform. It is the night nurse from the hospice, who climbs up here between the last round and the first. “I have forty minutes,” they say, and stay until it is light."
  :clockmaker => "Someone is there already, and has been for eleven minutes. It is the clockmaker, who can't sleep in a house that ticks. They take out a watch, look at you, and let it run down."
}

table leaving(farewell: Farewell) -> Str {
  :chosen    => "You said it in a word that only the two of you know, and they understood. You leave the stone a little straighter than you found it."
  :estranged => "Too much went unanswered. On the next night there is nothing under the stone but the cold shape of the stone."
  :moonset   => "The moon has grown too thin to color the spray. There was more that each of you might have said, and both of you know it."
}

table glimpse(stranger: Stranger) -> Str {
  :baker      => "Months later, a loaf is handed to you in brown paper, folded in a way that you know. By the time you look up, the baker is serving someone else."
  :nurse      => "That winter, a tired nurse on the first bus is counting something on one hand, and stops, and starts again. You get off at your usual stop."
  :clockmaker => "In spring, your watch comes back from the mender with a ticket folded exactly in four. There is no charge, and nothing is written on the back."
}
