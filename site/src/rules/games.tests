// Whole games, put together phrase by phrase at the desk, as a player does.
import random { Rng }
import ./closeness { hope, whole_bow }
import ./desk { Desk }
import ./exchange { Exchange }
import ./glossary { images_for }
import ./phrase { Feeling, Image, Subject }
import ./phrasebook { all_subjects, phrases_about }
import ./poem { LineNumber, Pattern }
import ./reading { images_in }
import ./stranger { Stranger }

// How many replies in four are meant to please. Without those, a game seldom gets far.
pub type Care = Int where 0 <= it <= 4

fn pick<T: Copy>(choices: [T], edit rng: Rng) -> T { choices[rng.below(choices.size)] }

// Says a feeling by one of its images, or else plainly.
fn word(exchange: Exchange, feeling: Feeling, edit rng: Rng) -> Subject {
  :image(rng.choice(images_for(exchange.poems, feeling)) else return :feeling(feeling))
}

fn ideas(exchange: Exchange, care: Care, edit rng: Rng) -> List<Subject> {
  stray = Subject.image(pick(Image.all, edit rng))
  if rng.below(4) >= care {
    var jumble: List<Subject> = [stray]
    for _ in 0..rng.below(7) { jumble.push(pick(all_subjects(), edit rng)) }
    return jumble
  }

  // An answer to their invitation may say something else on its way to a promise.
  if exchange.latest_message() is :invitation(place, hour) and rng.below(2) == 0 {
    image = pick([stray, :image(place), :image(hour)], edit rng)
    aside = pick([Feeling.parting, :doubt, :promise], edit rng)
    return [image, :feeling(aside), word(exchange, :promise, edit rng)]
  }

  if exchange.closeness >= whole_bow - 1 and rng.below(2) == 0 {
    first = pick([Feeling.longing, :longing, :gladness, :parting], edit rng)
    return [word(exchange, first, edit rng), word(exchange, :promise, edit rng)]
  }

  hoped = hope(exchange.stranger, exchange.poems) else panic("they hope for nothing")
  echo = Subject.image(pick(images_in(exchange.latest()), edit rng))
  [echo, stray, word(exchange, hoped, edit rng)]
}

fn add_short_phrase(edit desk: Desk, subject: Subject, line: LineNumber, edit rng: Rng) {
  desk.choose_line(line)
  desk.add(pick(phrases_about(subject).filter(it => it.syllables <= 3), edit rng))
}

// Returns the desk as it was just before each reply was sent, and then as the game left it.
pub fn play(stranger: Stranger, pattern: Pattern, care: Care, seed: u32) -> List<Desk> {
  var rng = random.new(seed), desk = Desk(Exchange(stranger, pattern, seed)), desks = List<Desk>()
  while desk.exchange.ending is none {
    // The last idea is tried on the last line, since a hope is given only by ending on it.
    subjects = ideas(desk.exchange, care, edit rng)
    for at, subject in subjects {
      line = if at == subjects.size - 1 { 2 } else { rng.below(3) }
      add_short_phrase(edit desk, subject, line, edit rng)
    }

    while not desk.is_finished() {
      add_short_phrase(edit desk, :scenery, rng.below(3), edit rng)
    }

    desks.push(desk)
    desk.send()
    if desk.exchange.poems.size != 2 * desks.size + 1 { panic("a finished draft wasn't sent") }
  }

  desks.push(desk)
  desks
}

// These are the same on every run, so a test can expect what they cover. Many are played with
// full care, since few others get as far as an invitation.
pub fn sample_games() -> List<List<Desk>> {
  List.filled_by(180, n => {
    play(Stranger.all[n % 3], Pattern.all[n / 3 % 3], min(n % 7, 4), u32(n))
  })
}
