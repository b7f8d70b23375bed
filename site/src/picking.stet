// The card that the player has picked up, and the ways to put it down. It isn't saved with the
// game, where a picked card is just one in the hand.
import ./conductor
import ./music { Beat, Voice }
import ./notice
import ./session

// A card by its position in the hand, and the beat that it was on.
data Pick { card: Int, home: Beat? }

// A drag may be called off, so it keeps the pick that it took the place of.
type Holding = nothing | chosen(Pick) | dragged(pick: Pick, instead_of: Pick?)

var holding = Holding.nothing

live held: Pick? = match @holding {
  :nothing => none
  :chosen(it) | :dragged(it, _) => it
}

pub live picked = @held?.card

pub live picked_pitch = if @picked is some(card) {
  session.round?.hand.cards.get(card)?.pitch
} else {
  none
}

// Picks a card up from the hand or the board, or puts it down if it's picked already.
pub fn pick(card: Int) {
  if @picked == card { return put_down() }
  found = find(card) else return
  conductor.wake()
  lift(card)
  @holding = :chosen(found)
}

// This leaves the choir asleep, since a browser won't start a sound in the middle of a drag.
pub fn begin_drag(card: Int) {
  if @picked == card { return }
  found = find(card) else return
  instead_of = @held
  lift(card)
  @holding = :dragged(found, instead_of)
}

// The dragged card goes back to where it was, and one that was picked before it is picked again.
pub fn call_off_drag() {
  before = if @holding is :dragged(_, instead_of) { instead_of } else { none }
  put_back()
  if before is some(it) { @holding = :chosen(it) }
}

// Returns none if there's no such card, as there's no fifth after a redraw.
fn find(card: Int) -> Pick? {
  session.round?.hand.cards.get(card).map(it => Pick { card, home: it.beat })
}

// Sings the card, and takes it off its beat.
fn lift(card: Int) {
  round = session.round else return
  conductor.audition(Voice { singer: round.singer, pitch: round.hand.cards[card].pitch })
  session.play(:lift(card))
}

// The picked card stays in the hand, even if it came from the board.
pub fn put_down() { @holding = :nothing }

// The picked card goes back to where it was.
pub fn put_back() {
  if @held is some(it) and it.home is some(beat) { place(it.card, beat) } else { put_down() }
}

// Places the picked card on a beat. If there's none, this picks up the card that's there.
pub fn choose_beat(beat: Beat) {
  hand = session.round?.hand else return
  if @picked is some(card) {
    place(card, beat)
  } else if hand.card_on(beat) is some(card) {
    pick(card)
  } else {
    notice.show("Pick a card first, and then a beat.")
  }
}

pub fn place(card: Int, beat: Beat) {
  put_down()
  session.play(:place(card, beat))
  if session.round?.hand.card_on(beat) != card {
    notice.show("A layer has four notes. To use this card, put it on a beat that has one of them.")
  }
}
