// One night at the stone.
import icons { Icon }
import ../prose { night_title, traces }
import ../reader { glossary_spread }
import ../rules/desk { Desk }
import ../rules/phrase { Subject }
import ../rules/reading { images_in }
import ../walk
import ./draft { Draft }
import ./letter { Letter }
import ./shelf { ShelfDialog }
import ./stray_presses { SecondTapGuard }
import ./tray { Tray }

pub view Night(desk: Desk) {
  live exchange = desk.exchange
  var subject = Subject.image(images_in(desk.exchange.latest()).first() else :heron)
  var shows_shelf = false
  var footer_guard = SecondTapGuard()

  <div class="evening">
    <header>
      <hgroup>
        <h1 id="heading" tabindex="-1">{night_title(@exchange.night())}</h1>
        <p>{traces(@exchange.stranger)[@exchange.night() - 1]}</p>
      </hgroup>
      <div class="row">
        <button on.click={reader.open(@exchange, spread: glossary_spread(@exchange))}>
          <Icon name={icons.book_open}/>
          "The book so far"
        </button>
        if not walk.shelf.is_empty() {
          <button on.click={@shows_shelf = true}><Icon name={icons.library}/>"Your shelf"</button>
        }
      </div>
    </header>
    <div class="papers">
      <Letter desk={desk} on.look_up={@subject = :image(value)}/>
      <Draft desk={desk}/>
    </div>
    <Tray desk={desk} subject={edit @subject} on.pick={@footer_guard.note_pick(value)}/>
    <footer>
      <button
        class="ghost"
        on.click={if @footer_guard.allows(event) { walk.start_over(@exchange.seed) }}
      >
        "Start over"
      </button>
      <button
        class="primary"
        disabled={not desk.is_finished()}
        on.click={if @footer_guard.allows(event) { walk.send() }}
      >
        "Leave it under the stone"
      </button>
    </footer>
    if @shows_shelf {
      <ShelfDialog books={walk.shelf} on.close={@shows_shelf = false}/>
    }
  </div>
}
