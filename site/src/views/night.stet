// One night at the stone.
import ../prose { night_title, traces }
import ../rules/desk { Desk }
import ./letter { Letter }

pub view Night(desk: Desk) {
  live exchange = desk.exchange

  <div class="evening">
    <header>
      <hgroup>
        <h1>{night_title(@exchange.night())}</h1>
        <p>{traces(@exchange.stranger)[@exchange.night() - 1]}</p>
      </hgroup>
    </header>
    <div class="papers"><Letter exchange={@exchange}/></div>
  </div>
}
