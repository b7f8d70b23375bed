import ./notation { notes_of }

const deck: List<Pitch> = [0, 1, 2, 3, 4, 5, 5, 0, 0]

test "a card takes the place of the one on its beat" {
  var hand = Hand(deck)
  expect hand.place(0, 2) and hand.place(4, 2)
  expect hand.notes() == notes_of("..s.....")
}

test "a fifth card can replace a note, but can't be added" {
  var hand = Hand(deck)
  for card in 0..4 { expect hand.place(card, card) }
  expect not hand.place(4, 7)
  expect hand.place(3, 6) and hand.place(4, 6)
  expect hand.notes() == notes_of("drm...s.")
}

test "a redraw keeps the placed cards, and leaves no spare" {
  var hand = Hand(deck)
  expect hand.place(3, 1)
  hand.redraw()
  expect hand.cards.map(card => card.pitch) == [3, 5, 5, 0]
  expect hand.notes() == notes_of(".f......")
}

type Position = Int where -1 <= it <= 5
type Step = place(Position, Beat) | lift(Position) | redraw

test "a hand never sings more than four notes, or two on a beat" (steps: List<Step>) {
  var hand = Hand(deck)
  for step in steps {
    match step {
      :place(card, beat) => _ = hand.place(card, beat)
      :lift(card) => _ = hand.lift(card)
      :redraw => hand.redraw()
    }

    beats = hand.notes().map(note => note.beat)
    expect beats.size <= 4 and Set.of(beats).size == beats.size
  }
}
