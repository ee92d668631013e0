// Which book is open, and where. Its first spread is the cover, and its last is the glossary.
// Between them, there is a spread for each night.
import browser
import ./printing { file_name, printed_book }
import ./rules/exchange { Exchange, night_of }

// `marked` is the poem that a glossary entry has just pointed to.
pub data Reading { exchange: Exchange, spread: Int, marked: Int? = none }

pub var reading: Reading? = none

pub fn glossary_spread(exchange: Exchange) -> Int { exchange.night() + 1 }

pub fn open(exchange: Exchange, spread: Int = 0) { @reading = Reading { exchange, spread } }

pub fn close() { @reading = none }

pub fn turn_to(spread: Int) {
  if edit @reading is some(reading) {
    reading.spread = spread.clamp(0, glossary_spread(reading.exchange))
    reading.marked = none
  }
}

pub fn show_poem(place: Int) {
  if edit @reading is some(reading) {
    reading.spread = night_of(place)
    reading.marked = place
  }
}

pub fn download(exchange: Exchange) {
  Files.download(File([printed_book(exchange).text()], file_name(exchange)))
}
