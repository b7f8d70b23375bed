// Tells a click from a drag or a scroll, by how far a pointer has gone and which way.

// A press that stays within this many pixels of where it began is a click.
const slack = 12.0

// A phone may send no click for a finger that goes further than this, or stays down longer.
const sure_tap_pixels = 6.0
const sure_tap_ms = 300.0

// `card` is the card that was under the pointer, if there was one. `may_scroll` is whether going up
// or down would scroll the page, and `furthest` is the most that the pointer has been from `start`.
pub data Press { start: PointerEvent, card: Int?, may_scroll: Bool, furthest: F64 = 0.0 }

// A pen taps and scrolls as a finger does.
pub fn is_finger(event: PointerEvent) -> Bool { event.touch or event.pen }

fn Press.offset_of(self, event: PointerEvent) -> (F64, F64) {
  (event.client_x - @start.client_x, event.client_y - @start.client_y)
}

pub fn Press.moved_to(self, event: PointerEvent) -> Press {
  (across, down) = @offset_of(event)
  Press { ..self, furthest: max(@furthest, (across * across + down * down).sqrt()) }
}

// The page hears the start of a scroll too, before the browser takes it over.
fn Press.is_scroll(self, event: PointerEvent) -> Bool {
  (across, down) = @offset_of(event)
  @may_scroll and down.abs() >= across.abs()
}

// The card to carry, if the press has become a drag by this event.
pub fn Press.card_to_drag(self, event: PointerEvent) -> Int? {
  if @furthest > slack and not @is_scroll(event) { @card } else { none }
}

// Whether the press is a click to the player, though the browser may not count it as one.
pub fn Press.is_unsure_tap(self, release: PointerEvent) -> Bool {
  is_sure = @furthest <= sure_tap_pixels and release.time_stamp - @start.time_stamp <= sure_tap_ms
  is_finger(release) and @furthest <= slack and not is_sure
}
