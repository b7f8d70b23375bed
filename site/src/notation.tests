// A short way to write layers in tests. A line has a character for each beat, which is the first
// letter of a syllable, or a dot for a rest: "dr....l." is do, re, and la on the seventh beat.
import ./music { Layer, Note }

pub fn notes_of(line: Str) -> List<Note> {
  var notes = List<Note>()
  for beat, letter in line.bytes {
    if "drmfsl".bytes.find(letter) is some(pitch) { notes.push(Note { beat, pitch }) }
  }

  notes
}

pub fn layers_of(lines: [Str]) -> List<Layer> {
  List.filled_by(lines.size, singer => Layer { singer, notes: notes_of(lines[singer]) })
}
