// Notes, layers, and what they sound on each beat.
import json { Json }

pub const beat_count = 8
pub const pitch_count = 6
pub const round_count = 6

pub type Beat = Int where 0 <= it < beat_count

// A step of the scale, from do up to la.
pub type Pitch = Int where 0 <= it < pitch_count

// Each round has its own singer, so a singer is known by their round, counted from 0.
pub type Singer = Int where 0 <= it < round_count

pub data Note is Json { beat: Beat, pitch: Pitch }
pub data Layer is Json { key singer: Singer, notes: List<Note> }
pub data Voice { singer: Singer, pitch: Pitch }

pub spec fn are_on_different_beats(notes: [Note]) -> Bool {
  every i, note in notes {
    every j, other in notes { i == j or note.beat != other.beat }
  }
}

pub table syllable(pitch: Pitch) -> Str {
  0    => "do"
  1    => "re"
  2    => "mi"
  3    => "fa"
  4    => "so"
  else => "la"
}

pub fn voices_on(layers: [Layer], beat: Beat) -> List<Voice> {
  // No note is left out.
  claim every layer in layers {
    every note in layer.notes {
      if note.beat == beat {
        result.has(Voice { singer: layer.singer, pitch: note.pitch })
      }
    }
  }

  // No note is made up.
  claim every voice in result {
    any layer in layers {
      layer.singer == voice.singer and layer.notes.has(Note { beat, pitch: voice.pitch })
    }
  }

  // No note is sung twice.
  claim result.size == layers.sum(layer => layer.notes.count(note => note.beat == beat))

  layers.flat_map(layer => layer.voices_on(beat))
}

fn Layer.voices_on(self, beat: Beat) -> List<Voice> {
  @notes.filter(note => note.beat == beat).map(note => Voice { singer: @singer, pitch: note.pitch })
}

pub fn without(layers: [Layer], singer: Singer) -> List<Layer> {
  // That singer's layer goes, and nothing is added.
  claim every layer in result { layer.singer != singer and layers.has(layer) }

  // Every other layer stays, and isn't doubled.
  claim every layer in layers { layer.singer == singer or result.has(layer) }
  claim result.size == layers.size - layers.count(layer => layer.singer == singer)

  layers.filter(layer => layer.singer != singer)
}
