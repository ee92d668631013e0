// Every phrase that either walker can use, each with its count of syllables.
import ./phrase { Feeling, Image, Phrase, Subject, Syllables }

must only panic explicitly

type Counted = List<(Syllables, Text)>

// Every subject has phrases of three, five and seven syllables, which can fill any line alone.
pub fn phrases_about(subject: Subject) -> List<Phrase> {
  claim every phrase in result { phrase.subject == subject }

  counted = match subject {
    :image(image) => showing(image)
    :feeling(feeling) => saying(feeling)
    :scenery => scenery
  }

  counted.map(((syllables, text)) => Phrase { text, syllables, subject })
}

pub fn all_subjects() -> List<Subject> {
  images = Image.all.map(image => Subject.image(image))
  feelings = Feeling.all.map(feeling => Subject.feeling(feeling))
  images + feelings + [Subject.scenery]
}

// These are kept free of feeling, so that any of them can come to mean anything.
fn showing(image: Image) -> Counted {
  match image {
    :heron => [
      (2, "heron"),
      (3, "a heron"),
      (3, "gray heron"),
      (3, "heron's wing"),
      (4, "the heron lifts"),
      (5, "a heron stands still"),
      (5, "one heron, wading"),
      (5, "the heron's slow wings"),
      (7, "a heron in the shallows"),
      (7, "heron tracks along the bank"),
      (7, "the heron studies the pool"),
    ]
    :lantern => [
      (2, "lantern"),
      (3, "my lantern"),
      (3, "lantern light"),
      (3, "one lantern"),
      (4, "a lantern sways"),
      (5, "a paper lantern"),
      (5, "my lantern burns low"),
      (5, "lantern in the mist"),
      (7, "one lantern climbing the path"),
      (7, "the lantern warm in my hands"),
      (7, "a lantern hung on a branch"),
    ]
    :moth => [
      (2, "a moth"),
      (3, "one white moth"),
      (3, "moth wing dust"),
      (3, "a moth stirs"),
      (4, "a moth circles"),
      (5, "a moth on my sleeve"),
      (5, "the moth dries its wings"),
      (5, "one moth, wide awake"),
      (7, "a moth asleep on the page"),
      (7, "a moth mistakes me for light"),
      (7, "the moth opens like a book"),
    ]
    :bridge => [
      (2, "the bridge"),
      (3, "the old bridge"),
      (3, "bridge in fog"),
      (3, "a rope bridge"),
      (4, "the bridge creaks once"),
      (5, "moss on the old bridge"),
      (5, "wet planks of the bridge"),
      (5, "the bridge hums with rain"),
      (7, "the bridge holds on to both banks"),
      (7, "footsteps on the cedar bridge"),
      (7, "the bridge and its reflection"),
    ]
    :pine => [
      (2, "a pine"),
      (3, "the bent pine"),
      (3, "scent of pine"),
      (3, "one pine cone"),
      (4, "pine needles fall"),
      (5, "wind high in the pine"),
      (5, "the pine leans closer"),
      (5, "pine sap on my thumb"),
      (7, "one pine clinging to the cliff"),
      (7, "the pine combs mist from the air"),
      (7, "a star snagged in the black pine"),
    ]
    :bell => [
      (2, "a bell"),
      (3, "distant bell"),
      (3, "temple bell"),
      (3, "the bell fades"),
      (4, "the bell rings twice"),
      (5, "a bell, far downhill"),
      (5, "the bell's long echo"),
      (5, "after the last bell"),
      (7, "a bell across the valley"),
      (7, "the bell still hums in my ribs"),
      (7, "rain tapping the great bronze bell"),
    ]
    :plum => [
      (2, "white plum"),
      (3, "plum blossom"),
      (3, "the plum tree"),
      (3, "plum in bud"),
      (4, "plum petals drift"),
      (5, "the first plum blossom"),
      (5, "plum scent in the dark"),
      (5, "a plum branch, dripping"),
      (7, "plum petals ride the current"),
      (7, "the old plum blooms anyway"),
      (7, "a plum petal in my hair"),
    ]
    :frost => [
      (2, "first frost"),
      (3, "thin white frost"),
      (3, "frost on moss"),
      (3, "the frost gleams"),
      (4, "frost on the path"),
      (5, "frost furs the handrail"),
      (5, "footprints in the frost"),
      (5, "frost on each fern tip"),
      (7, "frost has silvered all the steps"),
      (7, "a handprint melts through the frost"),
      (7, "frost writes on the fallen leaves"),
    ]
    :boat => [
      (2, "a boat"),
      (3, "paper boat"),
      (3, "one moored boat"),
      (3, "the boat rocks"),
      (4, "an empty boat"),
      (5, "a boat tugs its rope"),
      (5, "the boat turns slowly"),
      (5, "stars fill the small boat"),
      (7, "a leaf boat rounding the bend"),
      (7, "the boat knocks against the rocks"),
      (7, "a boat with its oars drawn in"),
    ]
    :fox => [
      (2, "a fox"),
      (3, "a young fox"),
      (3, "fresh fox tracks"),
      (3, "the fox blinks"),
      (4, "the fox looks back"),
      (5, "a fox stops to drink"),
      (5, "fox eyes in the ferns"),
      (5, "the fox, ears lifted"),
      (7, "a fox crosses, light as smoke"),
      (7, "the fox takes the long way home"),
      (7, "a fox curled beneath the ledge"),
    ]
  }
}

fn saying(feeling: Feeling) -> Counted {
  match feeling {
    :wonder => [
      (2, "tell me"),
      (3, "who are you?"),
      (3, "tell me more"),
      (4, "what brings you here?"),
      (5, "what keeps you awake?"),
      (5, "whose hand will find this?"),
      (5, "what do you dream of?"),
      (7, "I wonder what you are like"),
      (7, "what do you see on your way?"),
    ]
    :gladness => [
      (2, "such joy"),
      (3, "I am glad"),
      (3, "how I laughed"),
      (4, "my heart is light"),
      (5, "I hummed all day long"),
      (5, "how lucky I am"),
      (5, "joy, out of nowhere"),
      (7, "I laughed the whole way uphill"),
      (7, "I had forgotten gladness"),
    ]
    :sorrow => [
      (2, "I grieve"),
      (3, "it still hurts"),
      (3, "I have wept"),
      (4, "I have lost much"),
      (5, "my house is so still"),
      (5, "grief walks me up here"),
      (5, "no one waits at home"),
      (7, "I still set out two teacups"),
      (7, "some losses will not lie down"),
    ]
    :comfort => [
      (2, "rest now"),
      (3, "lean on me"),
      (3, "it's all right"),
      (4, "be easy, friend"),
      (5, "set it down, and breathe"),
      (5, "you are not alone"),
      (5, "all of this will mend"),
      (7, "let me carry half of it"),
      (7, "you need not be brave with me"),
    ]
    :doubt => [
      (2, "dare I?"),
      (3, "I'm afraid"),
      (3, "is this wise?"),
      (4, "I am not sure"),
      (5, "I dare not trust this"),
      (5, "what if I am wrong?"),
      (5, "my courage falters"),
      (7, "I fear you would not like me"),
      (7, "perhaps I have said too much"),
    ]
    :apology => [
      (2, "sorry"),
      (3, "forgive me"),
      (3, "I was wrong"),
      (4, "the fault was mine"),
      (5, "forgive my silence"),
      (5, "I spoke carelessly"),
      (5, "I am sorry, friend"),
      (7, "forgive these clumsy verses"),
      (7, "I wish I had been kinder"),
    ]
    :longing => [
      (2, "I yearn"),
      (3, "I miss you"),
      (3, "if only"),
      (4, "I think of you"),
      (5, "I ache for your voice"),
      (5, "you fill all my thoughts"),
      (5, "the days are too long"),
      (7, "I miss a face I've not seen"),
      (7, "all day I wait for the dark"),
    ]
    :promise => [
      (2, "I'll stay"),
      (3, "I promise"),
      (3, "count on me"),
      (4, "you have my word"),
      (5, "I will not vanish"),
      (5, "my word will hold fast"),
      (5, "I mean to be true"),
      (7, "whatever comes, I will stay"),
      (7, "I will not let this thread drop"),
    ]
    :parting => [
      (2, "farewell"),
      (3, "I must go"),
      (3, "let me go"),
      (4, "this has to end"),
      (5, "our paths divide here"),
      (5, "I cannot stay long"),
      (5, "think of me kindly"),
      (7, "I must take another road"),
      (7, "it is time I said goodbye"),
    ]
  }
}

// The words of one syllable let a line be finished whatever room it has left.
const scenery: Counted = [
  (1, "and"),
  (1, "but"),
  (1, "yet"),
  (1, "still"),
  (1, "here"),
  (1, "now"),
  (2, "tonight"),
  (2, "again"),
  (2, "at dusk"),
  (2, "slowly"),
  (3, "in the spray"),
  (3, "by the falls"),
  (3, "before dawn"),
  (3, "moonlit mist"),
  (4, "under the stone"),
  (4, "across the pool"),
  (5, "the water goes on"),
  (5, "colors in the spray"),
  (5, "ink blurred by the mist"),
  (7, "moonlight bending through the spray"),
  (7, "the falls talk on in the dark"),
  (7, "a pale bow over the pool"),
]
