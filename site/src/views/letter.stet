// The stranger's latest poem, with its images and what your draft does with each.
import ../binding { poem_label }
import ../notes/their_poem { gloss, how_they_read, stance_label, what_they_hope, what_they_say }
import ../rules/desk { Desk }
import ../rules/exchange { Exchange }
import ../rules/phrase { Image }
import ../rules/poem { Poem }
import ../rules/reading { images_in, stance }
import ./glyph { Glyph }
import ./verse { Verse }

// `on.look_up` is told which of their images was pressed, so that the tray can show its phrases.
pub view Letter(desk: Desk, on.look_up: Image) {
  var shows_hint = false

  <section class="letter" aria-label="Their poem">
    <TheirSlip exchange={desk.exchange}/>
    <div class="margin">
      <ul>
        for image in images_in(desk.exchange.latest()) {
          <li><TheirImage desk={desk} image={image} on.look_up={on.look_up(image)}/></li>
        }
      </ul>
      <p>
        "{how_they_read(desk.exchange)} {what_they_say(desk.exchange)} "
        if @shows_hint { <em>"{what_they_hope(desk.exchange)} "</em> }
        <button class="link" on.click={@shows_hint = not @shows_hint}>
          if @shows_hint { "Hide hint" } else { "Hint" }
        </button>
      </p>
    </div>
  </section>
}

pub view TheirSlip(exchange: Exchange) {
  <div class="slip light">
    <h2>{poem_label(exchange.poems.size - 1)}</h2>
    <Verse poem={exchange.latest()}/>
  </div>
}

view TheirImage(desk: Desk, image: Image, on.look_up) {
  live taken = stance(desk.exchange.poems, desk.draft, image)

  <button class="plain their-image" on.click={on.look_up()}>
    <Glyph image={image}/>
    <span class="gloss"><b>{image.name}</b> " {gloss(desk.exchange.poems, image)}"</span>
    if desk.draft != Poem {} {
      <span class="stance" class.taken={@taken != :ignore}>{stance_label(@taken)}</span>
    }
  </button>
}
