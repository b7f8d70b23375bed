// Follows a pointer that's pressed on a card or a beat. A click chooses that button, and a drag
// carries a card from the hand to a beat, or from one beat to another.
import browser
import page
import ./conductor
import ./music { Beat, beat_count, syllable }
import ./picking
import ./press { Press, is_finger }

data Drag { pointer: Int, card: Int, x: F64, y: F64 }

// A press begins `down`, and may go on to `dragging`. It ends as `handled` if it has had its
// effect, so that the browser's click for it mustn't have another, and otherwise as `up`.
type Phase = up | down(Press) | dragging(Drag) | handled

var phase = Phase.up

// The one pointer that's being followed.
live pointer: Int? = match @phase {
  :down(it) => it.start.id
  :dragging(drag) => drag.pointer
  :up | :handled => none
}

// A drag carries nothing if its card has been put down in some other way.
live carried: Drag? = if @phase is :dragging(drag) and picking.picked == drag.card {
  drag
} else {
  none
}

// A card or a beat. `card` is the card that a drag from here would carry.
pub view Pressable(
  card: Int?,
  is_on_board: Bool = false,
  disabled: Bool = false,
  on.choose,
  children: view(),
  ...button,
) {
  // Most taps are left to the browser's click, which ignores the second half of a double tap on a
  // control that has gone. The page sees only to those that the browser might miss.
  fn release(event: PointerEvent) {
    match @phase {
      :dragging(_) => drop(event)
      :down(it) if it.is_unsure_tap(event) => {
        @phase = :handled
        on.choose()
      }
      else => @phase = :up
    }
  }

  // A click from the keyboard has no `click_count`, and belongs to no press.
  fn click(event: PointerEvent) {
    if event.click_count == 0 or @phase is :up | :down(_) { on.choose() }
  }

  <button
    ...
    disabled={disabled}
    on.pointerdown={if not disabled { begin(event, card, is_on_board) }}
    on.pointermove={if event.id == @pointer { move(event) }}
    on.pointerup={if event.id == @pointer { release(event) }}
    on.pointercancel={if event.id == @pointer { cancel() }}
    on.click={click(event)}
  >
    children()
  </button>
}

fn begin(event: PointerEvent, card: Int?, is_on_board: Bool) {
  is_second_finger = @carried is some(drag) and drag.pointer != event.id
  if event.button != 0 or is_second_finger { return }

  // On the board, a finger that goes up or down scrolls the page, unless it began on a placed note.
  may_scroll = is_on_board and is_finger(event) and not is_on_placed_note(event)
  @phase = :down(Press { start: event, card, may_scroll })
}

// This asks which element was touched, since a browser may take a finger to mean one that's nearby.
fn is_on_placed_note(event: PointerEvent) -> Bool {
  browser.event_of(event.handle)?.target?.as<Element>()?.closest(".movable") is not none
}

fn move(event: PointerEvent) {
  match @phase {
    _ if has_missed_release(event) => cancel()
    :down(it) => watch_for_drag(it.moved_to(event), event)
    :dragging(drag) => carry(drag.card, event)
    :up | :handled => {}
  }
}

// A card that's removed while it's pressed never hears the release.
fn has_missed_release(event: PointerEvent) -> Bool {
  not is_finger(event) and browser.event_of(event.handle)?.as<MouseEvent>()?.buttons == 0
}

fn watch_for_drag(moved: Press, event: PointerEvent) {
  if moved.card_to_drag(event) is some(card) {
    picking.begin_drag(card)
    carry(card, event)
  } else {
    @phase = :down(moved)
  }
}

fn carry(card: Int, event: PointerEvent) {
  @phase = :dragging(Drag { pointer: event.id, card, x: event.client_x, y: event.client_y })
}

// A card that's dropped off the board goes back to the hand.
fn drop(event: PointerEvent) {
  if @carried?.card is some(card) {
    if beat_under(event) is some(beat) { picking.place(card, beat) } else { picking.put_down() }
    conductor.wake()
  }

  @phase = :handled
}

// A press that's interrupted leaves every card as it was.
fn cancel() {
  if @carried is not none { picking.call_off_drag() }
  @phase = if @phase is :dragging(_) { :handled } else { :up }
}

fn beat_under(event: PointerEvent) -> Beat? {
  box = try page.rect(".stage .beats")
  if not (box.y <= event.client_y <= box.y + box.height) { return none }
  Beat.of(try ((event.client_x - box.x) / box.width * F64(beat_count)).floor().to_int())
}

pub view CarriedCard() {
  drag = @carried else return
  pitch = picking.picked_pitch else return

  <div class="carried" aria-hidden="true" style.left="{drag.x}px" style.top="{drag.y}px">
    {syllable(pitch)}
  </div>
}
