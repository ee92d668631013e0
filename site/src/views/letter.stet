// The stranger's latest poem.
import ../rules/exchange { Exchange }
import ./verse { Verse }

pub view Letter(exchange: Exchange) {
  <section class="letter" aria-label="Their poem">
    <div class="slip light">
      <h2>"They wrote"</h2>
      <Verse poem={exchange.latest()}/>
    </div>
  </section>
}
