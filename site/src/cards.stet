// The player's hand.
import ./dragging { Pressable }
import ./game { Round }
import ./hand { Card, notes_per_layer }
import ./music { Pitch, pitch_count, syllable }
import ./picking
import ./singers { name_of }

pub view Cards(round: Round) {
  <section class="hand" aria-label="Your hand">
    <p id="prompt" role="status">{prompt(round, picking.picked_pitch)}</p>
    // A new key deals the cards in afresh.
    <div class="cards" key={(round.singer, round.hand.cards.size)}>
      for position, card in round.hand.cards key position {
        <NoteCard card={card} position={position}/>
      }
    </div>
  </section>
}

view NoteCard(card: Card, position: Int) {
  live place = card.beat.map(beat => "on beat {beat + 1}")

  <Pressable
    id="card-{position + 1}"
    class="plain note-card"
    class.placed={card.beat is not none}
    style.animation-delay="{position * 70}ms"
    aria-label="Card {position + 1}: {syllable(card.pitch)}, {@place else "in hand"}"
    aria-pressed={picking.picked == position}
    card={position}
    on.choose={picking.pick(position)}
  >
    <svg viewBox="0 0 60 66" aria-hidden="true">
      for line in 0..pitch_count { <path d="M4 {line * 10 + 8} H56"/> }
      <circle cx="30" cy={58 - card.pitch * 10} r="7"/>
    </svg>
    <strong>{syllable(card.pitch)}</strong>
    <small>{@place else ""}</small>
  </Pressable>
}

fn prompt(round: Round, picked: Pitch?) -> Text {
  name = name_of(round.singer)
  missing = notes_per_layer - round.hand.placed()
  if picked is some(pitch) {
    "Choose a beat for {syllable(pitch)}. Notes a step apart on one beat clash."
  } else if missing == notes_per_layer {
    "Give {name} four notes to sing. Pick a card, and then a beat."
  } else if missing > 0 {
    "{name} needs {missing.with_noun("more note", "more notes")}."
  } else {
    "Move the notes if you like. Once recorded, {name} sings them in every round."
  }
}
