// The page's state. It is saved after every change, and is the same in every tab.
import storage
import widgets/dialog
import ./rules/keepsakes { Keepsakes }
import ./rules/phrase { Phrase }
import ./rules/poem { LineNumber, Pattern }

// Only the area :unsent outlasts a killed browser. Earlier versions saved in :local, so what they
// left there stands in until the first change.
live earlier = storage.slot("waterfall", Keepsakes {}, from_text: read_saved)
live saved = storage.slot("waterfall", @earlier.value, from_text: read_saved, area: :unsent)

pub live desk = @saved.value.desk
pub live shelf = @saved.value.shelf
pub live has_unread = not @saved.value.unread.is_empty()

fn read_saved(text: Str) -> Keepsakes? { Keepsakes.from_saved(text) }

pub fn begin(pattern: Pattern) {
  seed = u32.wrap(Random.below(1 << 32))
  @saved.change(it => it.begin(pattern, seed))
  show_top()
}

pub fn add(phrase: Phrase) {
  @saved.change(it => if edit it.desk is some(desk) { desk.add(phrase) })
}

pub fn take_back(line: LineNumber, at: Int) {
  @saved.change(it => if edit it.desk is some(desk) { desk.take_back(line, at) })
}

pub fn choose_line(line: LineNumber) {
  @saved.change(it => if edit it.desk is some(desk) { desk.choose_line(line) })
}

pub fn swap() {
  @saved.change(it => if edit it.desk is some(desk) { desk.swap() })
}

pub fn clear() {
  @saved.change(it => if edit it.desk is some(desk) { desk.clear() })
}

pub fn send() {
  @saved.change(it => if edit it.desk is some(desk) { desk.send() })
  show_top()
}

pub fn go_home(seed: u32) {
  @saved.change(it => it.put_away(seed))
  show_top()
}

pub action start_over(seed: u32) {
  skip if running

  detail = "These poems will be lost, and won't be bound as a book."
  if await dialog.confirm(
    "Start over?",
    detail: detail,
    accept: "Give them up",
    decline: "Keep writing",
    is_destructive: true,
  ) {
    go_home(seed)
  }
}

// A new screen is read from its top, whether by eye or by a screen reader.
action show_top() {
  restart if running

  await next_draw()
  Window.focus("heading")
  Window.scroll_to("heading")
}
