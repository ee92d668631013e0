// The three guards against a press that wasn't meant. Each protects a button that acts at once.

// A browser moves a tap by up to this much, toward the nearest button.
const nudge_pixels = 16.0

// --- A second tap where a phrase was picked ---

// The footer can appear under the finger that finishes a draft, and another tap there would leave
// the poem for good, or offer to start over.
pub type SecondTapGuard { recent_picks: List<PointerEvent> = [] }

const second_tap_ms = 1500.0

// A finger drifts, and two taps on one spot may be nudged in opposite directions.
const spot_pixels = 2.0 * nudge_pixels

pub fn SecondTapGuard.new() -> SecondTapGuard { SecondTapGuard {} }

pub fn SecondTapGuard.note_pick(edit self, pick: PointerEvent) {
  @recent_picks.retain(earlier => is_soon_after(pick, earlier))
  @recent_picks.push(pick)
}

pub fn SecondTapGuard.allows(self, press: PointerEvent) -> Bool {
  not @recent_picks.any(pick => is_soon_after(press, pick) and is_on_spot_of(press, pick))
}

fn is_soon_after(press: PointerEvent, earlier: PointerEvent) -> Bool {
  press.time_stamp - earlier.time_stamp <= second_tap_ms
}

// A key counts no clicks, and has no spot.
fn is_on_spot_of(press: PointerEvent, earlier: PointerEvent) -> Bool {
  (right, down) = (press.client_x - earlier.client_x, press.client_y - earlier.client_y)
  press.click_count > 0
    and earlier.click_count > 0
    and (right * right + down * down).sqrt() <= spot_pixels
}

// --- A double click on a phrase in the draft ---

// The first click takes a phrase back, and the second would take whichever has slid under the
// pointer. Each line has a guard of its own.
pub type DoubleClickGuard { last_taken: Int? = none }

pub fn DoubleClickGuard.new() -> DoubleClickGuard { DoubleClickGuard {} }

// Whether a press may take back the phrase at this position, which is remembered if so. A browser
// also counts quick taps on two neighbors as a double, though each of those was aimed.
pub fn DoubleClickGuard.admit(edit self, press: PointerEvent, position: Int) -> Bool {
  if press.click_count > 1 and (not press.touch or @last_taken == position) { return false }
  @last_taken = position
  true
}

// --- A tap that just misses the swap ---

// "Clear" is beside the swap, and asks nothing. A tap that misses the swap by 16 pixels, and is
// then nudged, must still fall short of it. With their row's own gap, this sets them 34 pixels
// apart.
pub const clear_margin_pixels = 26
