// README.md's rules, written out again with a notebook, and compared with whole games.
// It takes only two tables from the rules, `hope_after` and `answer`, which have their own tests.
import ./closeness { Mood, hope_after }
import ./desk { Desk }
import ./ending { Ending, Meeting, Walker }
import ./games { Care, play, sample_games }
import ./glossary { Entry, entries }
import ./lessons { Lesson, learned_hope, lessons }
import ./phrase { Feeling, Image }
import ./poem { Pattern, Poem }
import ./reading { Message }
import ./stranger { Stranger, answer }

type Notebook {
  meanings: Map<Image, List<Entry>> = Map(),
  poems: Size = 0,
  learned: Map<Feeling, Lesson> = Map(),
}

// `said` has the feelings of a poem in order, each with the image that said it, if one did.
data Heard { images: List<Image>, said: List<(Feeling, Image?)>, plain: Int }

fn Notebook.means(self, image: Image) -> Feeling? { (try @meanings.get(image)).last()?.meaning }

fn Notebook.hear(edit self, poem: Poem) -> Heard {
  var images = List<Image>(), plain = List<Feeling>()
  var bearer: Image? = none
  for line in poem.lines {
    for phrase in line {
      if phrase.subject is :feeling(feeling) { plain.push(feeling) }
      if phrase.subject is :image(image) {
        images.push(image)
        if plain.is_empty() or bearer is none { bearer = image }
      }
    }
  }

  if bearer is some(image) and plain.first() is some(feeling) and @means(image) != feeling {
    @meanings.get_or_insert(image, []).push(Entry { meaning: feeling, poem: @poems })
  }

  @poems += 1
  var said = List<(Feeling, Image?)>()
  for line in poem.lines {
    for phrase in line {
      if phrase.subject is :feeling(feeling) { said.push((feeling, none)) }
      if phrase.subject is :image(image) and @means(image) is some(feeling) {
        said.push((feeling, image))
      }
    }
  }

  Heard { images, said, plain: plain.size }
}

fn Heard.has(self, feeling: Feeling) -> Bool { @said.any(it => it.0 == feeling) }

fn Heard.image(self, feeling: Feeling) -> Image? { (try @said.last_where(it => it.0 == feeling)).1 }

fn Heard.message(self) -> Message {
  if @plain == 0 and @has(:parting) { return :goodbye }
  if @plain == 0 and @image(:promise) is some(place) and @image(:longing) is some(hour) {
    return :invitation(place, hour)
  }

  if @said.last() is some(last) { :feeling(last.0) } else { :nothing }
}

fn Heard.ends_on(self) -> Feeling? { (try @said.last()).0 }

fn hoped_for(stranger: Stranger, theirs: Heard) -> Feeling? {
  if theirs.message() is :invitation(_, _) { return :promise }
  hope_after(stranger, try theirs.ends_on())
}

fn bow_after(stranger: Stranger, bow: Int, theirs: Heard, yours: Heard) -> Int {
  asked = theirs.said[theirs.said.size - 1].0
  is_stung = (asked is :sorrow | :doubt and yours.has(:gladness))
    or (asked is :apology | :longing | :promise and yours.has(:doubt))

  var change = if theirs.images.any(image => yours.images.has(image)) { 1 } else { -1 }
  if yours.has(:parting) {
    change -= 2
  } else if yours.ends_on() == hoped_for(stranger, theirs) {
    change += if yours.plain == 0 { 3 } else { 2 }
  } else {
    change -= if is_stung { 2 } else { 1 }
  }

  (bow + change).clamp(0, 15)
}

fn ending_after(stranger: Stranger, bow: Int, night: Int, theirs: Heard, yours: Heard) -> Ending? {
  proposer: Walker = if theirs.message() is :invitation(_, _) { :stranger } else { :you }
  match (theirs.message(), yours.message()) {
    (_, :goodbye) => Ending.farewell(:chosen)
    (_, :invitation(place, hour)) if bow == 15 => Ending.meeting(Meeting { place, hour, proposer })
    (:invitation(place, hour), :feeling(:promise)) if not yours.has(:parting) =>
      Ending.meeting(Meeting { place, hour, proposer })
    _ if bow_after(stranger, bow, theirs, yours) == 0 => Ending.farewell(:estranged)
    _ if night == 9 => Ending.farewell(:moonset)
    else => none
  }
}

// Notes what your reply, which was the last poem to be heard, has shown of them.
fn Notebook.learn(edit self, stranger: Stranger, theirs: Heard, yours: Heard) {
  :feeling(after) = theirs.message() else return
  hope = hoped_for(stranger, theirs) else panic("they hope for nothing")
  is_given = yours.ends_on() == hope and not yours.has(:parting)
  if not @learned.has(after) or (is_given and @learned.get(after)?.is_given == false) {
    @learned[after] = Lesson { after, hope, poem: @poems - 1, is_given }
  }
}

fn expect_agreement(desks: [Desk]) {
  stranger = desks[0].exchange.stranger
  var notebook = Notebook {}, bow = 4
  var theirs = notebook.hear(desks[0].exchange.poems[0])
  for night in 1..desks.size {
    exchange = desks[night].exchange
    yours = notebook.hear(desks[night - 1].draft)
    mood: Mood = if bow == 15 { :close } else if bow >= 8 { :warm } else { :wary }
    var due = answer(yours.message(), mood)
    ending = ending_after(stranger, bow, night, theirs, yours)
    if ending is some(:farewell(_)) and due == :promise { due = :sorrow }
    bow = if ending is some(:meeting(_)) { 15 } else { bow_after(stranger, bow, theirs, yours) }
    if ending is not some(:meeting(_)) { notebook.learn(stranger, theirs, yours) }
    theirs = notebook.hear(exchange.poems[2 * night])

    expect yours.plain <= 1 and exchange.poems[2 * night - 1] == desks[night - 1].draft
    expect exchange.answered == due and theirs.has(due)
    expect exchange.closeness == bow
    expect exchange.ending == ending
    expect exchange.latest_message() == theirs.message()
    expect lessons(exchange) == notebook.learned.values()
    expect learned_hope(exchange) == match theirs.message() {
      :feeling(after) => notebook.learned.get(after)?.hope
      else => none
    }

    for image in Image.all {
      expect entries(exchange.poems, image) == (notebook.meanings.get(image) else [])
    }
  }
}

test "a game goes as the notebook says" (
  stranger: Stranger,
  pattern: Pattern,
  care: Care,
  seed: u32,
) {
  expect_agreement(play(stranger, pattern, care, seed))
}

test "the sample games go as the notebook says, and come to every kind of ending" {
  var endings = Set<Text>()
  for desks in sample_games() {
    expect_agreement(desks)
    endings.add(match desks[desks.size - 1].exchange.ending {
      some(:meeting(meeting)) => meeting.proposer.name
      some(:farewell(farewell)) => farewell.name
      none => "unfinished"
    })
  }

  expect endings.keys().sorted() == ["chosen", "estranged", "moonset", "stranger", "you"]
}

test "over a third of the sample replies have a line with two images or feelings" {
  drafts = sample_games().flat_map(desks => desks[..desks.size - 1].map(desk => desk.draft))
  crowded = drafts.count(draft => {
    draft.lines.any(line => line.count(phrase => phrase.subject != :scenery) >= 2)
  })

  expect crowded * 3 > drafts.size
}
