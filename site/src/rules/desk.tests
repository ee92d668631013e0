import ./phrase { Subject }
import ./phrasebook { phrases_about }
import ./poem { Pattern }
import ./samples { phrase_named }

fn fresh_desk(pattern: Pattern = :haiku) -> Desk { Desk(Exchange(:baker, pattern, 1)) }

fn Desk.add_all(edit self, texts: [Str]) {
  for text in texts { @add(phrase_named(text)) }
}

fn Desk.text(self) -> Text {
  @draft.lines.map(line => line.map(it => it.text).join(" ")).join(" / ")
}

test "phrases fill a line, and then go on to the next" {
  var desk = fresh_desk()
  desk.add_all(["gray heron", "at dusk", "forgive me"])
  expect desk.text() == "gray heron at dusk / forgive me / "
  expect (desk.room(0), desk.room(1), desk.room(2)) == (0, 4, 5)
}

test "a phrase that is too long for its line goes to the next one with room, or nowhere" {
  var desk = fresh_desk()
  desk.add_all(["a heron in the shallows", "a bell across the valley", "a fox"])
  expect desk.text() == " / a heron in the shallows / a fox"
}

test "the phrase that is taken back is the one that was pressed" {
  var desk = fresh_desk()
  desk.add_all(["a fox", "and", "a bell"])
  desk.take_back(0, 1)
  expect desk.text() == "a fox a bell /  / "
}

test "a second plain feeling waits until the first is taken back" {
  var desk = fresh_desk()
  desk.add_all(["forgive me", "I miss you"])
  expect desk.text() == "forgive me /  / "
  desk.take_back(0, 0)
  desk.add(phrase_named("I miss you"))
  expect desk.text() == "I miss you /  / "
}

test "a saved draft or reply with two plain feelings can't be read" {
  var desk = fresh_desk()
  desk.add_all(["gray heron", "at dusk", "a pine", "you are not alone", "the water goes on"])
  for _ in 0..2 {
    saved = json.encode(desk)
    damaged =
      saved.replace(json.encode(phrase_named("at dusk")), json.encode(phrase_named("sorry")))
    expect json.try_decode<Desk>(saved) == desk and json.try_decode<Desk>(damaged) is none
    desk.send()
  }
}

fn desk_with(pattern: Pattern, lines: [List<Text>]) -> Desk {
  var desk = fresh_desk(pattern: pattern)
  for line in 0..3 {
    desk.choose_line(line)
    for text in lines[line] { desk.add(phrase_named(text)) }
  }

  desk
}

test "after a swap, you are working on the first line that has room" {
  (five, seven) = ("the water goes on", "a pale bow over the pool")
  for (desk, line) in [
    (desk_with(:haiku, [[five], [], ["a fox"]]), 0),
    (desk_with(:haiku, [["a fox"], [], [five]]), 1),
    (desk_with(:haiku, [["a fox"], [seven], [five]]), 2),
    (desk_with(:katauta, [["a fox stops to drink"], [seven], [five]]), 2),
  ] {
    expect swapped(desk).line == line
  }
}

test "a katauta swaps only while its last line would fit in its first" {
  var desk = desk_with(:katauta, [["a fox", "at dusk"], [], ["the water goes on"]])
  expect swapped(desk).text() == "the water goes on /  / a fox at dusk"
  for _ in 0..2 {
    desk.add(phrase_named("still"))
    expect not desk.can_swap() and swapped(desk) == desk
  }
}

test "two lines that are the same can't be swapped, and you stay on your line" {
  desk = desk_with(:haiku, [["a fox"], [], ["a fox"]])
  expect desk.line == 2 and not desk.can_swap() and swapped(desk) == desk
}

type Step = add(Subject, u8) | take_back(LineNumber, u8) | choose(LineNumber) | swap | send

fn desk_after(pattern: Pattern, steps: [Step]) -> Desk {
  var desk = fresh_desk(pattern: pattern)
  for step in steps {
    match step {
      :add(subject, pick) => {
        choices = phrases_about(subject)
        desk.add(choices[pick % choices.size])
      }
      :take_back(line, at) => desk.take_back(line, at)
      :choose(line) => desk.choose_line(line)
      :swap => desk.swap()
      :send => desk.send()
    }
  }

  desk
}

test "a swapped draft is the one that you would have written in that order" (
  pattern: Pattern,
  steps: List<Step>,
) {
  desk = desk_after(pattern, steps)
  var written = Desk(desk.exchange)
  for line in 0..3 {
    written.choose_line(line)
    for each_phrase in desk.draft.lines[2 - line] { written.add(each_phrase) }
  }

  // If the last line doesn't fit in the first, it can't be written there either.
  fits = written.draft.lines[0] == desk.draft.lines[2]
  expect swapped(desk).draft == if fits { written.draft } else { desk.draft }
  expect desk.can_swap() == (swapped(desk) != desk)
  expect swapped(swapped(desk)).draft == desk.draft and swapped(desk).exchange == desk.exchange
}

test "any draft can be finished with small words, and sent just once" (
  pattern: Pattern,
  steps: List<Step>,
) {
  var desk = desk_after(pattern, steps)
  if desk.exchange.ending is not none { return }
  expect desk.draft.subjects().count(it => it is :feeling(_)) <= 1
  while desk.can_add(phrase_named("still")) { desk.add(phrase_named("still")) }

  before = desk.exchange.poems.size
  desk.send()
  desk.send()
  expect desk.exchange.poems.size == before + 2 and desk.draft == Poem {}
}
