fn finger_at(x: F64, y: F64, ms: F64 = 0.0) -> PointerEvent {
  PointerEvent { touch: true, client_x: x, client_y: y, time_stamp: ms }
}

// A press on the third card that began at the window's corner.
fn moved_to(event: PointerEvent, may_scroll: Bool = false) -> Press {
  Press { start: finger_at(0.0, 0.0), card: 2, may_scroll }.moved_to(event)
}

fn is_drag(x: F64, y: F64, may_scroll: Bool = false) -> Bool {
  event = finger_at(x, y)
  moved_to(event, may_scroll: may_scroll).card_to_drag(event) == 2
}

test "a drag goes over 12 px, and more across than down wherever the page could scroll" {
  expect not is_drag(12.0, 0.0) and is_drag(9.0, 9.0) and is_drag(0.0, -13.0)
  expect is_drag(-21.0, 20.0, may_scroll: true) and not is_drag(20.0, -20.0, may_scroll: true)
}

fn is_unsure(release: PointerEvent) -> Bool { moved_to(release).is_unsure_tap(release) }

test "a finger's tap is unsure if it slips or lingers, and a mouse's never is" {
  expect not is_unsure(finger_at(6.0, 0.0, ms: 300.0))
  expect is_unsure(finger_at(7.0, 0.0)) and is_unsure(finger_at(0.0, 0.0, ms: 301.0))
  expect is_unsure(finger_at(12.0, 0.0)) and not is_unsure(finger_at(13.0, 0.0))
  expect not is_unsure(PointerEvent { client_x: 7.0, time_stamp: 301.0 })
}
