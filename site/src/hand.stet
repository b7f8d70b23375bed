// The cards of one round, and where the player has put them.
import json { Json }
import random { Rng }
import ./music { Beat, Note, Pitch, pitch_count }

pub const hand_size = 5
pub const notes_per_layer = 4
const copies_of_each_card = 3

pub fn shuffled_deck(edit rng: Rng) -> List<Pitch> {
  var deck = List<Pitch>()
  for pitch in 0..pitch_count { deck.grow_by(copies_of_each_card, pitch) }
  rng.shuffle(edit deck)
  deck
}

// A card has no beat until it's placed.
pub data Card is Json { pitch: Pitch, beat: Beat? = none }

// `stock` is the rest of the deck. It's shuffled at the deal, so a reload can't change a redraw.
pub type Hand { pub readonly cards: List<Card>, stock: List<Pitch> }

pub Hand is Json

pub fn Hand.new(deck: [Pitch]) -> Hand {
  Hand { cards: deck[..hand_size].map(pitch => Card { pitch }), stock: deck[hand_size..] }
}

pub fn Hand.notes(self) -> List<Note> {
  @cards.filter_map(card => card.beat.map(beat => Note { beat, pitch: card.pitch }))
}

pub fn Hand.placed(self) -> Int { @cards.count(card => card.beat is not none) }
pub fn Hand.unplaced(self) -> Int { @cards.size - @placed() }
pub fn Hand.is_ready(self) -> Bool { @placed() >= notes_per_layer }

pub fn Hand.card_on(self, beat: Beat) -> Int? { @cards.find_where(card => card.beat == beat) }

// A singer has one note to a beat, so a card that was there comes back to the hand. Returns false
// if there's no such card, or if the layer has no room for it.
pub fn Hand.place(edit self, card: Int, beat: Beat) -> Bool {
  claim result or identical(self, old self)
  claim if result { @cards[card].beat == beat }

  if not (0 <= card < @cards.size) { return false }
  if @card_on(beat) is some(other) {
    @cards[other].beat = none
  } else if @cards[card].beat is none and @is_ready() {
    return false
  }

  @cards[card].beat = beat
  true
}

pub fn Hand.lift(edit self, card: Int) -> Bool {
  if not (0 <= card < @cards.size) { return false }
  @cards[card].beat = none
  true
}

// Swaps the cards that aren't placed for just enough to finish the layer, which leaves no spare.
pub fn Hand.redraw(edit self) {
  @cards.retain(card => card.beat is not none)
  for pitch in @stock[..notes_per_layer - @cards.size] { @cards.push(Card { pitch }) }
}
