// What the choir sings on each beat: the loop while there's a round to play, and then the song.
import ./game { Game }
import ./music { Layer, Note, Voice, beat_count, voices_on }
import ./song

// The voices are just the layers' notes on that beat, and none is doubled.
spec fn are_voices_of(voices: [Voice], layers: [Layer], step: Size) -> Bool {
  note_count = layers.sum(layer => layer.notes.count(note => note.beat == step % 8))
  voices.size == note_count and every voice: Voice {
    note = Note { beat: step % 8, pitch: voice.pitch }
    voices.has(voice)
      == any layer in layers { layer.singer == voice.singer and layer.notes.has(note) }
  }
}

// `step` is how many beats have gone by. Returns none once there's no more to sing.
pub fn cue(game: Game, step: Size) -> List<Voice>? {
  claim never panics

  // The loop never ends, and on every turn it sings exactly the layers that are scored.
  claim if game.round is not none {
    result is some(voices) and are_voices_of(voices, game.heard(), step)
  }

  // The song brings in one layer each turn, and ends after one more turn with them all.
  spec turn = step / 8
  claim if game.round is none { (result is none) == (turn > game.layers.size) }
  claim if game.round is none and result is some(voices) {
    are_voices_of(voices, game.layers[..min(turn + 1, game.layers.size)], step)
  }

  // An erased singer is never heard again.
  claim if result is some(voices) {
    every voice in voices { voice.singer != game.erased }
  }

  if game.round is not none { return voices_on(game.heard(), step % beat_count) }
  if step >= song.length_in_beats(game.layers) { return none }
  song.voices_at(game.layers, step)
}
