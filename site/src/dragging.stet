// Carries a card from the hand to a beat, or from one beat to another.
import page
import extra/gestures
import ./conductor
import ./music { Beat, beat_count, syllable }
import ./session

// `at` is none until the press has become a drag.
data Grip { pointer: Int, card: Int, at: (F64, F64)? = none }

var pointers = gestures.Pointers.new()
var grip: Grip? = none
var has_dragged = false

// `card` is the card under the pointer, if there is one.
pub fn press(event: PointerEvent, card: Int?) {
  is_second_finger = @grip is some(held) and held.pointer != event.id and @carried is not none
  if event.button != 0 or is_second_finger { return }
  @has_dragged = false
  @grip = card.map(it => Grip { pointer: event.id, card: it })
  @pointers = gestures.Pointers.new()
  @pointers.press(event)
}

pub fn move(event: PointerEvent) {
  held = grip_of(event) else return
  if @pointers.move(event) is none { return }
  if not @has_dragged and session.picked != held.card { session.pick(held.card, is_dragged: true) }
  @has_dragged = true
  @grip = Grip { ..held, at: (event.client_x, event.client_y) }
}

// A card that's dropped off the board goes back to the hand.
pub fn drop(event: PointerEvent) {
  if grip_of(event) is none { return }
  if @carried is some(held) {
    if beat_under(event) is some(beat) {
      session.place(held.card, beat)
    } else {
      session.put_down()
    }

    conductor.wake()
  }

  @grip = none
}

// A drag that's interrupted leaves the card where it was.
pub fn cancel(event: PointerEvent) {
  if grip_of(event) is none { return }
  if @carried is not none { session.put_back() }
  @grip = none
}

// A browser sends a click at the end of a drag too. One from the keyboard has no `click_count`.
pub fn is_plain_click(event: PointerEvent) -> Bool { event.click_count == 0 or not @has_dragged }

// A drag is over if its card has been put down in some other way.
live carried = if @grip is some(held) and held.at is not none and session.picked == held.card {
  @grip
} else {
  none
}

fn grip_of(event: PointerEvent) -> Grip? {
  if @grip?.pointer == event.id { @grip } else { none }
}

fn beat_under(event: PointerEvent) -> Beat? {
  box = try page.rect(".stage .beats")
  if not (box.y <= event.client_y <= box.y + box.height) { return none }
  Beat.of(try ((event.client_x - box.x) / box.width * F64(beat_count)).floor().to_int())
}

pub view CarriedCard() {
  (x, y) = @carried?.at else return
  pitch = session.picked_pitch else return

  <div class="carried" aria-hidden="true" style.left="{x}px" style.top="{y}px">
    {syllable(pitch)}
  </div>
}
