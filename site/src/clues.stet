// What the Hint says of a hope that you haven't learned yet. No clue names a feeling or a trade.
import ./rules/phrase { Feeling }
import ./rules/stranger { Stranger }

// `theirs` is the feeling that their poem ends on. Nothing is hoped for after parting.
pub table clue(stranger: Stranger, theirs: Feeling) -> Str {
  :baker      | :wonder   => "When they ask after you, it is good news that they are fishing for. Tell them that something has made you smile."
  :baker      | :gladness => "When they are happy, they are bursting to be asked about it."
  :baker      | :sorrow   => "They carry everything alone. For once, they would like someone to offer a shoulder."
  :baker      | :comfort  => "They are always the one who looks after people. They would love to hear that someone misses them, too."
  :baker      | :doubt    => "Soothing words slide off them when they are afraid. They believe people who give their word and stay."
  :baker      | :apology  => "They can't bear a solemn pardon. They know that all is well when they hear you laugh."
  :baker      | :longing  => "It cost them something to admit that they miss you. They don't want to be the only one who aches."
  :baker      | :promise  => "They give their word as they would a present, and then watch for your face to light up."
  :nurse      | :wonder   => "They hear “I'm fine” all day, and never believe it. When they ask about you, they want to know where it hurts."
  :nurse      | :gladness => "Happy hours are rare for them, and they don't want this one examined. Just laugh with them."
  :nurse      | :sorrow   => "They don't want mending. They want to know that you have lost something too."
  :nurse      | :comfort  => "They listen to everyone, and nobody asks them a thing in return. Be curious about them."
  :nurse      | :doubt    => "They have heard too many vows to trust one. When they are frightened, they want a hand to hold, and to be told to breathe."
  :nurse      | :apology  => "Being let off lightly means little to them. They would rather you asked what lay behind it."
  :nurse      | :longing  => "They have watched too many people slip away. When they miss you, they need to hear that you will stay."
  :nurse      | :promise  => "They are used to being relied on. What they never hear is that someone counts the hours until they are back."
  :clockmaker | :wonder   => "To them, an answer is where a conversation stops. They like a question best when it is met with another."
  :clockmaker | :gladness => "Even their best day seems to them to lack one piece. They want to hear that you ached to be there."
  :clockmaker | :sorrow   => "Kind words didn't keep the last person from leaving. They want something that will hold, such as your word that you won't."
  :clockmaker | :comfort  => "When they have tried to set something right, they need to see that it worked. Show them that your heart is lighter."
  :clockmaker | :doubt    => "They can't be reasoned out of their fears. What settles them is evidence that you miss them when they are gone."
  :clockmaker | :apology  => "They believe that a fault is seldom all on one side. Having owned their half, they are waiting for you to own yours."
  :clockmaker | :longing  => "Missing someone keeps them from sleeping. They don't need to hear that you ache too, only that they can rest."
  :clockmaker | :promise  => "They like things to balance exactly. They have given their word, and are waiting for yours."
  _           | :parting  => ""
}
