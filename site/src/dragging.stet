// Carries a card from the hand to a beat, or from one beat to another.
import browser
import page
import ./conductor
import ./music { Beat, beat_count, syllable }
import ./picking

// A press that stays within this many pixels of where it began is a click.
const slack = 12.0

// A phone may send no click for a finger that goes further than this, or stays down longer.
const sure_tap_pixels = 6.0
const sure_tap_ms = 300.0

// `card` is the card that was under the pointer, if there was one. `reach` is the furthest that the
// press has gone, and `at` is none until it has become a drag.
data Grip {
  start: PointerEvent,
  card: Int?,
  may_scroll: Bool,
  reach: F64 = 0.0,
  at: (F64, F64)? = none,
}

var grip: Grip? = none

// Whether the latest press has had its effect, so that the browser's click for it mustn't have one.
var is_spent = false

// On the board, a finger that goes up or down scrolls the page, unless it began on a placed note.
pub fn press_beat(event: PointerEvent, card: Int?) {
  press(event, card, may_scroll: is_finger(event) and not is_on_placed_note(event))
}

// This asks which element was touched, since a browser may take a finger to mean one that's nearby.
fn is_on_placed_note(event: PointerEvent) -> Bool {
  browser.event_of(event.handle)?.target?.as<Element>()?.closest(".movable") is not none
}

pub fn press(event: PointerEvent, card: Int?, may_scroll: Bool = false) {
  is_second_finger = @grip is some(held) and held.start.id != event.id and @carried is not none
  if event.button != 0 or is_second_finger { return }
  @is_spent = false
  @grip = Grip { start: event, card, may_scroll }
}

pub fn move(event: PointerEvent) {
  held = grip_of(event) else return

  // A card that's removed while it's pressed never hears the release.
  buttons = browser.event_of(event.handle)?.as<MouseEvent>()?.buttons
  if not is_finger(event) and buttons == 0 { return cancel(event) }
  (across, down) = (event.client_x - held.start.client_x, event.client_y - held.start.client_y)
  reach = max(held.reach, (across * across + down * down).sqrt())
  @grip = Grip { ..held, reach }
  if reach <= slack { return }
  card = held.card else return
  if held.at is none {
    // The page hears the start of a scroll too, before the browser takes it over.
    if held.may_scroll and down.abs() >= across.abs() { return }
    picking.begin_drag(card)
  }

  @is_spent = true
  @grip = Grip { ..held, reach, at: (event.client_x, event.client_y) }
}

// A card that's dropped off the board goes back to the hand. Returns true for a tap that the
// browser may not count as one. The others are left to `on.click`, which ignores the second half of
// a double tap on a control that has gone.
pub fn release(event: PointerEvent) -> Bool {
  held = grip_of(event) else return false
  if @carried?.card is some(card) {
    if beat_under(event) is some(beat) { picking.place(card, beat) } else { picking.put_down() }
    conductor.wake()
  }

  @grip = none
  is_sure =
    held.reach <= sure_tap_pixels and event.time_stamp - held.start.time_stamp <= sure_tap_ms
  is_tap = is_finger(event) and held.reach <= slack and not is_sure
  if is_tap { @is_spent = true }
  is_tap
}

// A drag that's interrupted leaves every card as it was.
pub fn cancel(event: PointerEvent) {
  if grip_of(event) is none { return }
  if @carried is not none { picking.call_off_drag() }
  @grip = none
}

// A browser sends a click after a drag or a tap too. One from the keyboard has no `click_count`.
pub fn is_plain_click(event: PointerEvent) -> Bool { event.click_count == 0 or not @is_spent }

// A drag is over if its card has been put down in some other way.
live carried = if @grip is some(held)
    and held.at is not none
    and held.card is some(card)
    and picking.picked == card {
  @grip
} else {
  none
}

// A pen taps and scrolls as a finger does.
fn is_finger(event: PointerEvent) -> Bool { event.touch or event.pen }

fn grip_of(event: PointerEvent) -> Grip? {
  if @grip?.start.id == event.id { @grip } else { none }
}

fn beat_under(event: PointerEvent) -> Beat? {
  box = try page.rect(".stage .beats")
  if not (box.y <= event.client_y <= box.y + box.height) { return none }
  Beat.of(try ((event.client_x - box.x) / box.width * F64(beat_count)).floor().to_int())
}

pub view CarriedCard() {
  (x, y) = @carried?.at else return
  pitch = picking.picked_pitch else return

  <div class="carried" aria-hidden="true" style.left="{x}px" style.top="{y}px">
    {syllable(pitch)}
  </div>
}
