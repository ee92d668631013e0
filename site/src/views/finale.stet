// The last screen of an exchange, with the stranger's last poem and what came of it.
import ../binding { footnote }
import ../epilogue { ending_title, epilogue }
import ../reader
import ../rules/ending { Ending }
import ../rules/exchange { Exchange }
import ../walk
import ./letter { TheirSlip }

pub view Finale(exchange: Exchange, ending: Ending) {
  <div class="finale">
    <h1 id="heading" tabindex="-1">{ending_title(ending)}</h1>
    <TheirSlip exchange={exchange}/>
    <small>{footnote(exchange.poems, exchange.poems.size - 1)}</small>
    for paragraph in epilogue(exchange, ending) { <p>{paragraph}</p> }
    <footer>
      <button class="primary" on.click={reader.open(exchange)}>"Open the book"</button>
      <button on.click={walk.go_home(exchange.seed)}>"Shelve it and walk home"</button>
    </footer>
  </div>
}
