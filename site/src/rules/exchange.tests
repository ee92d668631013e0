import ./closeness { hope }
import ./ending { Meeting }
import ./glossary { meaning }
import ./phrase { Image, Subject }
import ./reading { images_in }
import ./samples { bell_and_pine, haiku, poem_on }
import ./saves { midway }

fn with_bell_and_pine(closeness: Closeness) -> Exchange {
  midway(bell_and_pine + ["fox - gladness"], closeness: closeness)
}

fn Exchange.latest_says(self) -> List<Feeling> {
  Feeling.all.filter(feeling => says(@poems[..@poems.size - 1], @latest(), feeling))
}

test "one poem gets different answers after different histories" {
  for (history, expected) in [
    ("heron - apology", Feeling.comfort),
    ("heron - comfort", Feeling.gladness),
    ("heron - doubt", Feeling.apology),
    ("heron - -", Feeling.wonder),
  ] {
    var exchange = midway([history])
    exchange.reply(haiku("- heron -"))
    expect exchange.latest_message() == :feeling(expected)
  }
}

test "a poem in another pattern is refused" {
  var exchange = Exchange(:nurse, :katauta, 1)
  expect exchange.reply(haiku("- heron -")) fails Refusal.breaks_pattern
  expect exchange.reply(Poem {}) fails Refusal.breaks_pattern
}

test "a reply with two plain feelings is refused, on one line or on two" {
  var exchange = midway(["moth heron sorrow"])
  expect exchange.reply(haiku("comfort heron promise")) fails Refusal.too_plain
  expect exchange.reply(haiku("heron comfort+comfort -")) fails Refusal.too_plain
  expect exchange.reply(haiku("heron+moth comfort+fox -")) succeeds
}

test "an invitation is accepted in your own images, and then nothing more can be left" {
  var exchange = with_bell_and_pine(whole_bow)
  exchange.reply(haiku("pine - bell"))
  expect exchange.ending == Ending.meeting(Meeting { place: :pine, hour: :bell, proposer: :you })
  expect exchange.latest_message() == :invitation(:pine, :bell)
  expect exchange.reply(haiku("- - -")) fails Refusal.has_ended
}

test "an invitation with two promises or two longings is accepted at its own place and hour" {
  history = ["bell - longing", "pine - promise", "moth - longing", "boat - promise", "fox - wonder"]
  for (invitation, place, hour) in [
    ("pine bell boat", Image.boat, Image.bell),
    ("boat bell pine", Image.pine, Image.bell),
    ("bell pine moth", Image.pine, Image.moth),
    ("moth pine bell", Image.pine, Image.bell),
  ] {
    var exchange = midway(history, closeness: whole_bow)
    exchange.reply(haiku(invitation))
    expect exchange.ending == Ending.meeting(Meeting { place, hour, proposer: :you })
    expect exchange.latest_message() == :invitation(place, hour)
  }
}

test "an invitation that comes too soon is met with doubt" {
  var exchange = with_bell_and_pine(whole_bow - 1)
  exchange.reply(haiku("fox pine bell"))
  expect exchange.ending is none and exchange.latest_says().has(:doubt)
}

test "the stranger asks if you don't, and a promise says yes" {
  var exchange = with_bell_and_pine(whole_bow)
  exchange.reply(haiku("- fox -"))
  expect exchange.ending is none and exchange.latest_message() == :invitation(:pine, :bell)

  var hesitant = copy exchange
  hesitant.reply(haiku("pine moth doubt"))
  expect hesitant.ending is none

  exchange.reply(haiku("- pine -"))
  expect exchange.ending
    == Ending.meeting(Meeting { place: :pine, hour: :bell, proposer: :stranger })
  expect exchange.latest_says() == [Feeling.gladness, Feeling.longing]
}

fn ending_when_asked(reply: Str) -> Ending? {
  history = ["bell - longing", "pine - promise", "boat - parting", "fox - wonder", "- bell pine"]
  var exchange = midway(history, closeness: whole_bow)
  exchange.reply(haiku(reply))
  exchange.ending
}

test "a yes has to end on promise or ask them back, and must not say parting" {
  agreed = Ending.meeting(Meeting { place: :pine, hour: :bell, proposer: :stranger })
  for yes in [
    "- - promise",
    "- - fox+pine",
    "moth+doubt - pine+-",
    "bell+promise - -",
    "boat+promise - -",
    "pine - bell",
  ] {
    expect ending_when_asked(yes) == agreed
  }

  expect ending_when_asked("- - pine+fox") is none
  expect ending_when_asked("- - pine+doubt") is none
  expect ending_when_asked("moth parting pine") is none
  expect ending_when_asked("boat moth promise") is none
  expect ending_when_asked("boat - pine") == Ending.farewell(:chosen)
}

test "with all ten images taken, their last poem leaves the place and the hour as they were" {
  history = [
    "bell - longing", "pine - promise", "boat - promise", "heron - wonder", "lantern - sorrow",
    "moth - comfort", "bridge - doubt", "plum - apology", "frost - parting", "fox - longing",
    "- bell pine",
  ]
  for seed in 0..40 {
    var exchange = Exchange { ..midway(history, closeness: whole_bow), seed: u32(seed) }
    exchange.reply(haiku("- - pine"))
    expect exchange.ending is some(:meeting(_)) and exchange.latest_says().has(:gladness)
    expect meaning(exchange.poems, :bell) == Feeling.longing
    expect meaning(exchange.poems, :pine) == Feeling.promise
    expect Feeling.all.all(feeling => not images_for(exchange.poems, feeling).is_empty())
  }
}

test "a saved invitation of the stranger's can be read only if the bow is whole" {
  asked = midway(["bell - longing", "pine - promise", "- bell pine"], closeness: whole_bow)
  saved = json.encode(asked)
  expect json.try_decode<Exchange>(saved) == asked
  expect json.try_decode<Exchange>(saved.replace(`"closeness":15`, `"closeness":14`)) is none
}

test "the stranger leaves the first chance of asking to you" {
  var exchange = with_bell_and_pine(whole_bow - 1)
  exchange.reply(haiku("fox moth wonder"))
  expect exchange.closeness == whole_bow and exchange.latest_message() is :feeling(_)
}

test "the stranger goes on to confide in you, or to doubt you if you drew away" {
  history = ["fox - sorrow", "pine - comfort", "- fox -"]
  var kind = midway(history), careless = midway(history)
  kind.reply(haiku("pine - fox"))
  careless.reply(haiku("moth - sorrow"))
  expect kind.latest_says() == [Feeling.gladness, Feeling.comfort]
  expect careless.latest_says() == [Feeling.comfort, Feeling.doubt]
}

test "once the bow is whole, the stranger supplies an image that an invitation lacks" {
  for (known, lacking) in [
    ("bell - longing", Feeling.promise),
    ("pine - promise", Feeling.longing),
  ] {
    var exchange = midway([known, "moth - comfort", "fox - sorrow"], closeness: whole_bow)
    exchange.reply(haiku("- fox -"))
    expect images_for(exchange.poems, lacking).size == 1
  }
}

// Longing is on the baker's mind on the sixth night.
test "a wary stranger confides doubt in place of longing" {
  history = List.filled(8, "pine - comfort") + ["fox - sorrow"]
  for (closeness, confided) in [(7, Feeling.doubt), (8, Feeling.longing)] {
    var exchange = midway(history, closeness: closeness)
    exchange.reply(haiku("- fox -"))
    expect exchange.latest_says() == [Feeling.comfort, confided]
  }
}

test "parting is a warning in plain words, and a farewell as an image alone" {
  var exchange = with_bell_and_pine(10)
  exchange.reply(haiku("fox boat parting"))
  expect exchange.ending is none
  exchange.reply(haiku("- boat -"))
  expect exchange.ending == Ending.farewell(:chosen)
  expect exchange.latest_says().has(:sorrow)
}

test "one clumsy first reply doesn't end the exchange" {
  var exchange = Exchange(:baker, :haiku, 3)
  exchange.reply(haiku("- - gladness"))
  expect exchange.closeness == 1 and exchange.ending is none
}

test "a stranger who is ignored twice leaves" (stranger: Stranger, seed: u32) {
  var exchange = Exchange(stranger, :haiku, seed)
  for _ in 0..2 { exchange.reply(haiku("- - -")) }
  expect exchange.ending == Ending.farewell(:estranged)
}

test "echoes alone last until the ninth night" {
  var exchange = midway(["heron - sorrow"])
  while exchange.ending is none { exchange.reply(haiku("heron - sorrow")) }
  expect exchange.ending == Ending.farewell(:moonset) and exchange.poems.size == 19
}

fn ending_on_last_night(reply: Str, closeness: Closeness) -> Ending? {
  var history: List<Str> = ["bell - longing", "pine - promise", "boat - parting"]
  while history.size < 17 { history.push("fox - sorrow") }
  var exchange = midway(history, closeness: closeness)
  exchange.reply(haiku(reply))
  exchange.ending
}

test "on the last night, a meeting, a goodbye and a dark bow each come before the moonset" {
  expect ending_on_last_night("bell - pine", whole_bow) is some(:meeting(_))
  expect ending_on_last_night("bell - pine", whole_bow - 1) == Ending.farewell(:moonset)
  expect ending_on_last_night("- boat -", 1) == Ending.farewell(:chosen)
  expect ending_on_last_night("- - -", 2) == Ending.farewell(:estranged)
  expect ending_on_last_night("- - -", 3) == Ending.farewell(:moonset)
}

test "a ninth reply that would be a yes but for parting ends in the moonset" {
  history = List.filled(15, "bell - longing") + ["pine - promise", "- bell pine"]
  var exchange = midway(history, closeness: whole_bow)
  exchange.reply(haiku("moth parting pine"))
  expect exchange.ending == Ending.farewell(:moonset) and exchange.closeness == 14
}

// Writes as a thoughtful player would: echo them, give what they hope for, and ask when it's time.
fn thoughtful_reply(exchange: Exchange) -> Poem {
  poems = exchange.poems
  echo = Subject.image(images_in(exchange.latest())[0])
  if exchange.closeness == whole_bow
      and images_for(poems, :promise).first() is some(place)
      and images_for(poems, :longing).first() is some(hour) {
    return poem_on([:scenery, :image(hour), :image(place)], exchange.pattern)
  }

  hoped = hope(exchange.stranger, poems) else panic("they hope for nothing")
  if images_for(poems, hoped).first() is some(word) {
    return poem_on([echo, :scenery, :image(word)], exchange.pattern)
  }

  spare = Image.all.first_where(image => meaning(poems, image) is none) else Image.heron
  poem_on([echo, :image(spare), :feeling(hoped)], exchange.pattern)
}

test "a thoughtful player always comes to a meeting, with nights to spare" (
  stranger: Stranger,
  pattern: Pattern,
  seed: u32,
) {
  var exchange = Exchange(stranger, pattern, seed)
  while exchange.ending is none { exchange.reply(thoughtful_reply(exchange)) }
  expect exchange.ending is some(:meeting(_))
  expect 5 <= exchange.night() <= nights
}

test "a player who gives every hope always meets, and one who never does gets no closer" {
  for seed in 0..100 {
    for stranger in Stranger.all {
      for pattern in Pattern.all {
        var attentive = Exchange(stranger, pattern, u32(seed)), heedless = copy attentive
        while attentive.ending is none { attentive.reply(thoughtful_reply(attentive)) }
        expect attentive.ending is some(:meeting(_))

        while heedless.ending is none {
          others = Feeling.all.filter(it => it != hope(stranger, heedless.poems))
          last = Subject.feeling(others[(seed + heedless.night()) % others.size])
          echo = Subject.image(images_in(heedless.latest())[0])
          heedless.reply(poem_on([echo, :image(Image.all[seed % 10]), last], pattern))
          expect heedless.closeness <= 4
        }
      }
    }
  }
}

// A turn of none is played thoughtfully, so that the exchange often gets far.
test "the stranger never invites or says goodbye by accident" (
  stranger: Stranger,
  pattern: Pattern,
  seed: u32,
  turns: [[Subject; 3]?; nights],
) {
  var exchange = Exchange(stranger, pattern, seed)
  for turn in turns {
    var poem = if turn is some(it) { poem_on(it, pattern) } else { thoughtful_reply(exchange) }
    if poem.subjects().count(it => it is :feeling(_)) > 1 {
      expect exchange.reply(poem) fails Refusal.too_plain
      poem = thoughtful_reply(exchange)
    }

    exchange.reply(poem)
    if exchange.ending is not none { break }
    expect exchange.latest_message() is :feeling(_) | :invitation(_, _)
    expect exchange.latest_message() is not :invitation(_, _) or exchange.closeness == whole_bow
    expect not exchange.latest_says().has(:parting)
  }

  expect exchange.ending is not none
  expect json.decode<Exchange>(json.encode(exchange)) == exchange
}
