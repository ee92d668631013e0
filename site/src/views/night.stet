// One night at the stone.
import icons { Icon }
import ../prose { night_title, traces }
import ../reader { glossary_spread }
import ../rules/desk { Desk }
import ../rules/phrase { Subject }
import ../rules/reading { images_in }
import ../walk
import ./draft { Draft }
import ./letter { Letter }
import ./shelf { ShelfDialog }
import ./tray { Tray }

const second_tap_ms = 1500.0

// A finger drifts, and a browser moves each tap by up to 16 pixels toward the nearest button.
const fingertip_pixels = 32.0

// Whether a press is another tap on the spot of an earlier one. A key counts no clicks, and has no
// spot.
fn repeats(press: PointerEvent, earlier: PointerEvent) -> Bool {
  (right, down) = (press.client_x - earlier.client_x, press.client_y - earlier.client_y)
  press.click_count > 0
    and earlier.click_count > 0
    and press.time_stamp - earlier.time_stamp <= second_tap_ms
    and (right * right + down * down).sqrt() <= fingertip_pixels
}

pub view Night(desk: Desk) {
  live exchange = desk.exchange
  var subject = Subject.image(images_in(desk.exchange.latest()).first() else :heron)
  var shows_shelf = false
  var picks = List<PointerEvent>()

  // The footer can appear under the finger that finishes a draft, so its buttons ask this first.
  fn is_aimed(press: PointerEvent) -> Bool { not @picks.any(pick => repeats(press, pick)) }

  <div class="evening">
    <header>
      <hgroup>
        <h1 id="heading" tabindex="-1">{night_title(@exchange.night())}</h1>
        <p>{traces(@exchange.stranger)[@exchange.night() - 1]}</p>
      </hgroup>
      <div class="row">
        <button on.click={reader.open(@exchange, spread: glossary_spread(@exchange))}>
          <Icon name={icons.book_open}/>
          "The book so far"
        </button>
        if not walk.shelf.is_empty() {
          <button on.click={@shows_shelf = true}><Icon name={icons.library}/>"Your shelf"</button>
        }
      </div>
    </header>
    <div class="papers">
      <Letter desk={desk} on.pick={@subject = :image(value)}/>
      <Draft desk={desk}/>
    </div>
    <Tray desk={desk} subject={edit @subject} on.pick={@picks.push(value)}/>
    <footer>
      <button class="ghost" on.click={if is_aimed(event) { walk.start_over(@exchange.seed) }}>
        "Start over"
      </button>
      <button
        class="primary"
        disabled={not desk.is_finished()}
        on.click={if is_aimed(event) { walk.send() }}
      >
        "Leave it under the stone"
      </button>
    </footer>
    if @shows_shelf {
      <ShelfDialog books={walk.shelf} on.close={@shows_shelf = false}/>
    }
  </div>
}
