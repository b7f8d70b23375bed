// The song that a finished game leaves. Its layers come in one by one, a turn of the loop apart,
// and then the whole choir sings once more.
import ./music { Layer, Pitch, Voice, beat_count, voices_on }

pub fn length_in_beats(layers: [Layer]) -> Int { (layers.size + 1) * beat_count }

// The layers that have come in once `step` beats have gone by.
pub fn entered(layers: [Layer], step: Size) -> [Layer] {
  // Nobody is left out of the last two turns.
  claim if step >= (layers.size - 1) * beat_count { result == layers }

  layers[..min(step / beat_count + 1, layers.size)]
}

pub fn voices_at(layers: [Layer], step: Size) -> List<Voice> {
  voices_on(entered(layers, step), step % beat_count)
}

const forms: List<Text> = [
  "Vespers", "Lullaby", "Canticle", "Madrigal", "Nocturne", "Anthem", "Carol",
]

table mood(pitch: Pitch) -> Str {
  0    => "Steady"
  1    => "Restless"
  2    => "Gentle"
  3    => "Wistful"
  4    => "Shining"
  else => "Soaring"
}

// The mood comes from the song's commonest note, and the form from all of its notes.
pub fn title(layers: [Layer]) -> Text {
  notes = layers.flat_map(layer => layer.notes)
  commonest =
    notes.max_by(note => notes.count(other => other.pitch == note.pitch)) else return "Silence"
  form = forms[notes.sum(note => note.beat * note.pitch) % forms.size]
  hands = ["No", "One", "Two", "Three", "Four", "Five", "Six"][layers.size]
  "{form} for {hands} {mood(commonest.pitch)} Hands"
}

pub table praise(requests_met: Int) -> Str {
  0 or 1 => "The pigeons have left the rafters."
  2 or 3 => "The back pews hummed along."
  4      => "People stopped in the street to listen."
  5      => "There wasn't a dry eye in the nave."
  else   => "Even the gargoyles wept."
}
