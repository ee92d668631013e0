// These try each guard at its edges. night.tests and draft.tests press the buttons themselves.
fn click(x: F64, y: F64, ms: F64) -> PointerEvent {
  PointerEvent { client_x: x, client_y: y, time_stamp: ms, click_count: 1 }
}

test "a pick guards 32 px around its spot, for a second and a half" {
  var guard = SecondTapGuard()
  guard.note_pick(click(100.0, 100.0, 0.0))
  expect not guard.allows(click(132.0, 100.0, 1500.0))
  expect guard.allows(click(100.0, 100.0, 1501.0))
  expect guard.allows(click(100.0, 133.0, 0.0)) and guard.allows(click(123.0, 123.0, 0.0))
}

test "a later pick elsewhere doesn't lift the guard early, and old picks are forgotten" {
  var guard = SecondTapGuard()
  guard.note_pick(click(100.0, 100.0, 0.0))
  guard.note_pick(click(300.0, 100.0, 1500.0))
  expect not guard.allows(click(100.0, 100.0, 1500.0))
  guard.note_pick(click(500.0, 100.0, 1501.0))
  expect guard.recent_picks.map(pick => pick.client_x) == [300.0, 500.0]
}

test "a key is never a second tap, and a pick by key guards no spot" {
  (key, tap) = (PointerEvent {}, click(0.0, 0.0, 0.0))
  (pick, press) = each((tap, key), (key, tap))
  var guard = SecondTapGuard()
  guard.note_pick(pick)
  expect guard.allows(press)
}

test "the rest of a double press takes nothing back, unless a finger has moved to a neighbor" {
  (touch, position) = (each(false, true), each(0, 1))
  var guard = DoubleClickGuard()
  expect guard.admit(PointerEvent { touch, click_count: 1 }, 0)
  expect guard.admit(PointerEvent { touch, click_count: 2 }, position) == (touch and position == 1)
  expect guard.admit(PointerEvent { touch, click_count: 1 }, position)
}
