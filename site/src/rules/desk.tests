import ./phrase { Subject }
import ./phrasebook { all_subjects, phrases_about }
import ./poem { Pattern }

fn fresh_desk(pattern: Pattern = :haiku) -> Desk { Desk(Exchange(:baker, pattern, 1)) }

fn phrase(text: Str) -> Phrase {
  known = all_subjects().flat_map(subject => phrases_about(subject))
  known.first_where(it => it.text == text) else panic("there is no phrase {text}")
}

fn Desk.add_all(edit self, texts: [Str]) {
  for text in texts { @add(phrase(text)) }
}

fn Desk.text(self) -> Text {
  @draft.lines.map(line => line.map(it => it.text).join(" ")).join(" / ")
}

test "phrases fill a line, and then go on to the next" {
  var desk = fresh_desk()
  desk.add_all(["gray heron", "at dusk", "forgive me"])
  expect desk.text() == "gray heron at dusk / forgive me / "
  expect (desk.room(0), desk.room(1), desk.room(2)) == (0, 4, 5)
}

test "a phrase that is too long for its line goes to the next one with room, or nowhere" {
  var desk = fresh_desk()
  desk.add_all(["a heron in the shallows", "a bell across the valley", "a fox"])
  expect desk.text() == " / a heron in the shallows / a fox"
}

test "the phrase that is taken back is the one that was pressed" {
  var desk = fresh_desk()
  desk.add_all(["a fox", "and", "a bell"])
  desk.take_back(0, 1)
  expect desk.text() == "a fox a bell /  / "
}

test "a second plain feeling waits until the first is taken back" {
  var desk = fresh_desk()
  desk.add_all(["forgive me", "I miss you"])
  expect desk.text() == "forgive me /  / "
  desk.take_back(0, 0)
  desk.add(phrase("I miss you"))
  expect desk.text() == "I miss you /  / "
}

test "a saved draft or reply with two plain feelings can't be read" {
  var desk = fresh_desk()
  desk.add_all(["gray heron", "at dusk", "a pine", "you are not alone", "the water goes on"])
  for _ in 0..2 {
    saved = json.encode(desk)
    damaged = saved.replace(json.encode(phrase("at dusk")), json.encode(phrase("sorry")))
    expect json.try_decode<Desk>(saved) == desk and json.try_decode<Desk>(damaged) is none
    desk.send()
  }
}

type Step = add(Subject, u8) | take_back(LineNumber, u8) | choose(LineNumber) | send

test "any draft can be finished with small words, and sent just once" (
  pattern: Pattern,
  steps: List<Step>,
) {
  var desk = fresh_desk(pattern: pattern)
  for step in steps {
    match step {
      :add(subject, pick) => {
        choices = phrases_about(subject)
        desk.add(choices[pick % choices.size])
      }
      :take_back(line, at) => desk.take_back(line, at)
      :choose(line) => desk.choose_line(line)
      :send => desk.send()
    }
  }

  if desk.exchange.ending is not none { return }
  expect desk.draft.subjects().count(it => it is :feeling(_)) <= 1
  while desk.can_add(phrase("still")) { desk.add(phrase("still")) }

  before = desk.exchange.poems.size
  desk.send()
  desk.send()
  expect desk.exchange.poems.size == before + 2 and desk.draft == Poem {}
}
