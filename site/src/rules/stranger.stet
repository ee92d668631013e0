// What the stranger means to say: an answer to your poem, and something of their own.
import json { Json }
import ./closeness { Mood }
import ./phrase { Feeling }
import ./reading { Message }

must only panic explicitly

pub const nights = 9

pub type Stranger = baker | nurse | clockmaker
pub Stranger is Json

// Returns what is on a stranger's mind on each night.
pub fn confidences(stranger: Stranger) -> [Feeling; nights] {
  match stranger {
    :baker => [:sorrow, :wonder, :gladness, :apology, :doubt, :longing, :sorrow, :longing, :doubt]
    :nurse => [:apology, :sorrow, :wonder, :doubt, :gladness, :longing, :apology, :wonder, :longing]
    :clockmaker => [:wonder, :doubt, :sorrow, :apology, :longing, :doubt, :sorrow, :longing, :doubt]
  }
}

pub fn answer(heard: Message, mood: Mood) -> Feeling {
  // Nothing that you say is answered by parting, and a sorrow or an apology is always comforted.
  claim result != :parting
  claim if heard is :feeling(:sorrow | :apology) { result == :comfort }

  // A wary stranger never leads you on, and an invitation gets a promise only from one who is
  // close.
  claim if mood == :wary { result is not :longing | :promise }
  claim if heard is :invitation(_, _) { (result == :promise) == (mood == :close) }

  match heard {
    :nothing => :wonder
    :feeling(feeling) => answer_to_feeling(feeling, mood)
    :invitation(_, _) => if mood == :close { :promise } else { :doubt }
    :goodbye => :sorrow
  }
}

table answer_to_feeling(heard: Feeling, mood: Mood) -> Feeling {
  :sorrow or :apology  | _      => :comfort
  :comfort             | _      => :gladness
  :parting             | _      => :sorrow
  :wonder              | :wary  => :sorrow
  :wonder              | _      => :gladness
  :gladness            | :wary  => :wonder
  :gladness            | :warm  => :gladness
  :gladness            | :close => :longing
  :doubt               | :wary  => :apology
  :doubt               | _      => :promise
  :longing or :promise | :wary  => :doubt
  :longing             | :warm  => :longing
  :longing             | :close => :promise
  :promise             | :warm  => :gladness
  :promise             | :close => :longing
}
