// How a reply brings the stranger closer, or doesn't. The page draws closeness as the moonbow.
import ./phrase { Feeling, Image }
import ./poem { Poem }
import ./reading { ends_on, images_in, is_wordless, last_feeling, message, says, stance }
import ./stranger { Stranger }

must only panic explicitly

pub const whole_bow = 15
pub const first_closeness = 4

// This is the most that one reply can add.
pub const best_gain = 4

pub type Closeness = Int where 0 <= it <= whole_bow

pub type Mood = wary | warm | close

pub table mood(closeness: Closeness) -> Mood {
  0..=7  => :wary
  8..=14 => :warm
  else   => :close
}

// What each stranger hopes for when their poem ends on a feeling. Only a farewell ends on parting.
pub table hope_after(stranger: Stranger, theirs: Feeling) -> Feeling? {
  :baker      | :wonder   => :gladness
  :baker      | :gladness => :wonder
  :baker      | :sorrow   => :comfort
  :baker      | :comfort  => :longing
  :baker      | :doubt    => :promise
  :baker      | :apology  => :gladness
  :baker      | :longing  => :longing
  :baker      | :promise  => :gladness
  :nurse      | :wonder   => :sorrow
  :nurse      | :gladness => :gladness
  :nurse      | :sorrow   => :sorrow
  :nurse      | :comfort  => :wonder
  :nurse      | :doubt    => :comfort
  :nurse      | :apology  => :wonder
  :nurse      | :longing  => :promise
  :nurse      | :promise  => :longing
  :clockmaker | :wonder   => :wonder
  :clockmaker | :gladness => :longing
  :clockmaker | :sorrow   => :promise
  :clockmaker | :comfort  => :gladness
  :clockmaker | :doubt    => :longing
  :clockmaker | :apology  => :apology
  :clockmaker | :longing  => :comfort
  :clockmaker | :promise  => :promise
  _           | :parting  => none
}

// Returns what they hope for in a reply to the last of these poems.
pub fn hope(stranger: Stranger, poems: [Poem]) -> Feeling? {
  proved require not poems.is_empty()
  spec before = poems[..poems.size - 1]
  spec letter = poems[poems.size - 1]
  claim if message(before, letter) is :invitation(_, _) {
    result == Feeling.promise
  } else {
    every theirs: Feeling {
      if ends_on(before, letter, theirs) and not says(before, letter, :parting) {
        result is not none and result == hope_after(stranger, theirs)
      }
    }
  }

  // Every hope can be given, and giving it never stings.
  claim result != Feeling.parting
  claim every theirs: Feeling {
    if ends_on(before, letter, theirs) and result is some(hoped) { not stings(theirs, hoped) }
  }

  match message(poems[..poems.size - 1], poems[poems.size - 1]) {
    :feeling(theirs) => hope_after(stranger, theirs)
    :invitation(_, _) => :promise
    :nothing | :goodbye => none
  }
}

pub fn gives_hope(earlier: [Poem], reply: Poem, hoped: Feeling) -> Bool {
  claim result == (ends_on(earlier, reply, hoped) and not says(earlier, reply, :parting))

  last_feeling(earlier, reply) == hoped and not says(earlier, reply, :parting)
}

table stings(theirs: Feeling, yours: Feeling) -> Bool {
  _                                | :parting  => true
  :sorrow or :doubt                | :gladness => true
  :apology or :longing or :promise | :doubt    => true
  _                                | _         => false
}

// How well a reply suits the feeling that the stranger ended on.
pub table Fit    | worth: Int {
  met_wordlessly | 3
  met            | 2
  missed         | -1
  stung          | -2
}

// A reply is attentive if it echoes or turns at least one of the stranger's images.
pub data Reception { is_attentive: Bool, fit: Fit }

// `earlier` ends with the stranger's poem that is being replied to.
pub fn reception(stranger: Stranger, earlier: [Poem], reply: Poem) -> Reception {
  proved require not earlier.is_empty()
  spec before = earlier[..earlier.size - 1]
  spec letter = earlier[earlier.size - 1]
  claim result.is_attentive == any image: Image {
    letter.subjects().has(:image(image)) and stance(earlier, reply, image) != :ignore
  }

  claim every feeling: Feeling {
    if ends_on(before, letter, feeling) {
      result.fit.worth == worth_of(earlier, reply, feeling, hope(stranger, earlier))
    }
  }

  theirs = earlier[earlier.size - 1]
  is_attentive = images_in(theirs).any(image => images_in(reply).has(image))
  asked = last_feeling(earlier[..earlier.size - 1], theirs)
  hoped = hope(stranger, earlier)
  fit = if asked is some(feeling) { fit_of(earlier, reply, feeling, hoped) } else { :missed }
  Reception { is_attentive, fit }
}

// A reply that ends on what was hoped for is forgiven whatever else it says, except for parting.
spec fn worth_of(earlier: [Poem], reply: Poem, asked: Feeling, hoped: Feeling?) -> Int {
  if says(earlier, reply, :parting) { return -2 }
  if hoped is some(feeling) and ends_on(earlier, reply, feeling) {
    return if is_wordless(reply) { 3 } else { 2 }
  }

  if any said: Feeling { says(earlier, reply, said) and stings(asked, said) } { -2 } else { -1 }
}

fn fit_of(earlier: [Poem], reply: Poem, asked: Feeling, hoped: Feeling?) -> Fit {
  claim result.worth == worth_of(earlier, reply, asked, hoped)

  if hoped is some(feeling) and gives_hope(earlier, reply, feeling) {
    return if is_wordless(reply) { :met_wordlessly } else { :met }
  }

  said = Feeling.all.filter(feeling => says(earlier, reply, feeling))
  if said.any(feeling => stings(asked, feeling)) { :stung } else { :missed }
}

pub fn Reception.move(self, closeness: Closeness) -> Closeness {
  spec sum = closeness + @fit.worth + if @is_attentive { 1 } else { -1 }
  claim result == min(max(sum, 0), 15)

  // A reply that is both attentive and kind never drives the stranger away.
  claim if @is_attentive and @fit != :stung { result >= closeness }

  // Nothing but giving their hope brings them closer.
  claim result <= closeness or @fit is :met | :met_wordlessly

  // No one reply loses a stranger from where they began. Below that, the page gives a warning.
  claim closeness < first_closeness or result > 0

  attention = if @is_attentive { 1 } else { -1 }
  (closeness + attention + @fit.worth).clamp(0, whole_bow)
}
