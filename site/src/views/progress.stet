// The caption under the picture, which says how near the two of you are to a meeting.
import ../notes/caption { how_it_landed, next_step }
import ../rules/closeness { whole_bow }
import ../rules/exchange { Exchange }

pub view Progress(exchange: Exchange) {
  <aside class="progress" aria-label="The moonbow">
    <h2>"The moonbow " <span>"{exchange.closeness} of {whole_bow}"</span></h2>
    <p>{how_it_landed(exchange)}</p>
    <p class="next">{next_step(exchange)}</p>
  </aside>
}
