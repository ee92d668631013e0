// Phrases are the pieces that every poem is made from.
import json { Json }

must only panic explicitly

// An image means nothing until a correspondence gives it a meaning.
pub type Image = heron | lantern | moth | bridge | pine | bell | plum | frost | boat | fox
pub Image is Json

// There is no feeling for "let us meet", so nobody can ever say that outright.
pub type Feeling =
  | wonder
  | gladness
  | sorrow
  | comfort
  | doubt
  | apology
  | longing
  | promise
  | parting

pub Feeling is Json

// A phrase shows an image, says a feeling plainly, or only sets the scene.
pub type Subject = image(Image) | feeling(Feeling) | scenery
pub Subject is Json

pub type Syllables = Int where 1 <= it <= 7

pub data Phrase { text: Text, syllables: Syllables, subject: Subject }
pub Phrase is Json

pub fn Subject.as_image(self) -> Image? {
  if self is :image(image) { image } else { none }
}

pub fn Subject.as_feeling(self) -> Feeling? {
  if self is :feeling(feeling) { feeling } else { none }
}
