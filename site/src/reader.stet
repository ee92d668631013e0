// Which book is open, and where. After the cover, there is a spread for each night, then the
// glossary, and then what you learned of them, if you learned anything.
import browser
import ./printing { file_name, printed_book }
import ./rules/exchange { Exchange, night_of }
import ./rules/lessons { lessons }

// `marked` is the poem that a glossary entry or a lesson has just pointed to.
pub data Reading { exchange: Exchange, spread: Int, marked: Int? = none }

pub var reading: Reading? = none

pub fn glossary_spread(exchange: Exchange) -> Int { exchange.night() + 1 }

pub fn last_spread(exchange: Exchange) -> Int {
  glossary_spread(exchange) + if lessons(exchange).is_empty() { 0 } else { 1 }
}

pub fn open(exchange: Exchange, spread: Int = 0) { @reading = Reading { exchange, spread } }

pub fn close() { @reading = none }

pub fn turn_to(spread: Int) {
  if edit @reading is some(reading) {
    reading.spread = spread.clamp(0, last_spread(reading.exchange))
    reading.marked = none
  }
}

pub fn show_poem(position: Int) {
  if edit @reading is some(reading) {
    reading.spread = night_of(position)
    reading.marked = position
  }
}

pub fn download(exchange: Exchange) {
  Files.download(File([printed_book(exchange).text()], file_name(exchange)))
}
