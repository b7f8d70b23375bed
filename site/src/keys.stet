// The keyboard's shortcuts.
import widgets/shortcuts { Command }
import ./conductor
import ./hand { hand_size }
import ./moves
import ./music { Beat, beat_count }
import ./picking

type Shortcut = card(Int) | beat(Beat) | put_back | record | listen

const card_keys: List<shortcuts.Keys> = ["a", "s", "d", "f", "g"]

var listener = shortcuts.Listener()

fn commands() -> List<Command<Shortcut>> {
  var all: List<Command<Shortcut>> = [
    Command { id: :put_back, label: "Put the card back", keys: "escape" },
    Command { id: :record, label: "Record the layer", keys: "shift+r" },
    Command { id: :listen, label: "Listen or pause", keys: "p" },
  ]
  for card in 0..hand_size {
    all.push(Command { id: :card(card), label: "Pick card {card + 1}", keys: card_keys[card] })
  }

  for beat in 0..beat_count {
    all.push(Command { id: :beat(beat), label: "Choose beat {beat + 1}", keys: "{beat + 1}" })
  }

  all
}

pub fn press(event: KeyEvent) {
  shortcut = @listener.press(event, commands()) else return

  // Most of these undo themselves when they're pressed again.
  if event.repeat { return }
  match shortcut {
    :card(card) => picking.pick(card)
    :beat(beat) => picking.choose_beat(beat)
    :put_back => picking.put_back()
    :record => moves.record()
    :listen => conductor.toggle()
  }
}
