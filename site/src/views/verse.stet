// A finished poem. Images are written in blue, and plain feelings in red.
import ../rules/phrase { Phrase }
import ../rules/poem { Poem }

pub view Verse(poem: Poem) {
  <div class="verse">
    for number, line in poem.lines key number {
      <p>
        for at, phrase in line key at {
          if at > 0 { " " }
          <Words phrase={phrase}/>
        }
      </p>
    }
  </div>
}

pub view Words(phrase: Phrase) {
  match phrase.subject {
    :image(image) => {
      (before, after) = phrase.text.cut_text(image.name)
      <span>{before} <b>{image.name}</b> {after else ""}</span>
    }
    :feeling(_) => <i>{phrase.text}</i>
    :scenery => <span>{phrase.text}</span>
  }
}
