// The cards of one round, and where the player has put them.
import json { Json }
import random { Rng }
import ./music { Beat, Note, Pitch, are_on_different_beats, pitch_count }

pub const hand_size = 5
pub const notes_per_layer = 4
const copies_of_each_card = 3

pub fn full_deck() -> List<Pitch> {
  claim result.size == 18
  claim every pitch: Pitch { result.count_of(pitch) == 3 }

  var deck = List<Pitch>()
  for pitch in 0..pitch_count {
    invariant every other: Pitch {
      deck.count_of(other) == if other < pitch { 3 } else { 0 }
    }

    deck.grow_by(copies_of_each_card, pitch)
  }

  deck
}

pub fn shuffled_deck(edit rng: Rng) -> List<Pitch> {
  claim result.size == 18
  claim every pitch: Pitch { result.count_of(pitch) == 3 }

  var deck = full_deck()
  rng.shuffle(edit deck)
  deck
}

// A card has no beat until it's placed.
pub data Card is Json { pitch: Pitch, beat: Beat? = none }

// `stock` is the rest of the deck. It's shuffled at the deal, so a reload can't change a redraw.
pub type Hand { pub readonly cards: List<Card>, stock: List<Pitch> }
  // There are always enough cards to finish a layer, even by redrawing them all.
  claim 4 <= @cards.size <= 5 and @stock.size >= 4
  // At most four are placed, and no two on one beat.
  claim @cards.count(card => card.beat is not none) <= 4
  // allow(slow-guard): a hand of more than five cards has been refused by now.
  claim every i, card in @cards {
    every j, other in @cards { i == j or card.beat is none or card.beat != other.beat }
  }

pub Hand is Json

pub fn Hand.new(deck: [Pitch]) -> Hand {
  require deck.size >= hand_size + notes_per_layer
  claim result.pitches() == deck[..5] and result.stock == deck[5..]
  claim every card in result.cards { card.beat is none }

  Hand { cards: deck[..hand_size].map(pitch => Card { pitch }), stock: deck[hand_size..] }
}

pub spec fn Hand.pitches(self) -> [Pitch] { @cards.map(card => card.pitch) }

pub fn Hand.notes(self) -> List<Note> {
  // The notes are the placed cards, each once, at its own pitch and on its own beat.
  claim every note in result { @cards.has(Card { pitch: note.pitch, beat: note.beat }) }
  claim every card in @cards {
    if card.beat is some(beat) { result.has(Note { beat, pitch: card.pitch }) }
  }

  claim result.size == @cards.count(card => card.beat is not none)
  claim are_on_different_beats(result)

  @cards.filter_map(card => card.beat.map(beat => Note { beat, pitch: card.pitch }))
}

pub fn Hand.placed(self) -> Int { @cards.count(card => card.beat is not none) }
pub fn Hand.unplaced(self) -> Int { @cards.size - @placed() }

pub fn Hand.is_ready(self) -> Bool {
  claim result == (@notes().size == 4)

  @placed() >= notes_per_layer
}

pub fn Hand.card_on(self, beat: Beat) -> Int? { @cards.find_where(card => card.beat == beat) }

// Only a fifth note is refused.
pub spec fn Hand.has_room_for(self, card: Int, beat: Beat) -> Bool {
  0 <= card < @cards.size
    and (@notes().size < 4 or @cards[card].beat is not none or @cards.any(it => it.beat == beat))
}

// The card is now on `to`. No card has changed its pitch, and no other has moved unless it was on
// that beat.
pub spec fn Hand.has_moved(self, before: Hand, card: Int, to: Beat?) -> Bool {
  @pitches() == before.pitches() and @stock == before.stock and every at, was in before.cards {
    @cards[at].beat == if at == card { to } else if was.beat == to { none } else { was.beat }
  }
}

// A singer has one note to a beat, so a card that was there comes back to the hand. Returns false
// if there's no such card, or if the layer has no room for it.
pub fn Hand.place(edit self, card: Int, beat: Beat) -> Bool {
  claim result or identical(self, old self)
  claim if result { @cards[card].beat == beat }
  claim result == old @has_room_for(card, beat)
  claim if result { @has_moved(old self, card, beat) }

  if not (0 <= card < @cards.size) { return false }
  if @card_on(beat) is some(other) {
    @cards[other].beat = none
  } else if @cards[card].beat is none and @is_ready() {
    return false
  }

  @cards[card].beat = beat
  true
}

pub fn Hand.lift(edit self, card: Int) -> Bool {
  claim result == (0 <= card < @cards.size)
  claim @has_moved(old self, card, none)

  if not (0 <= card < @cards.size) { return false }
  @cards[card].beat = none
  true
}

// The placed cards stay on their beats, and the top of the stock makes them up to four.
pub spec fn Hand.is_redraw_of(self, before: Hand) -> Bool {
  kept = before.cards.filter(card => card.beat is not none)
  @cards == kept + before.stock[..4 - kept.size].map(pitch => Card { pitch })
}

// Swaps the cards that aren't placed for just enough to finish the layer, which leaves no spare.
pub fn Hand.redraw(edit self) {
  claim @is_redraw_of(old self)
  claim @notes() == old @notes()

  @cards.retain(card => card.beat is not none)
  for pitch in @stock[..notes_per_layer - @cards.size] { @cards.push(Card { pitch }) }
}
