// The lines that join the notes of a combination, as SVG paths in which each cell is 10 by 10.
import ./music { beat_count, pitch_count }
import ./patterns { Combination }

pub fn x_of(beat: Int) -> Int { beat * 10 + 5 }
pub fn y_of(pitch: Int) -> Int { (pitch_count - pitch) * 10 - 5 }

// One that runs over the end of the loop is drawn twice, so that it leaves on the right and comes
// back on the left.
pub fn thread(combination: Combination) -> Text {
  start = combination.notes[0].beat
  wraps = combination.notes.any(note => note.beat < start)
  if wraps {
    "{path_from(start, combination)} {path_from(start - beat_count, combination)}"
  } else {
    path_from(start, combination)
  }
}

fn path_from(start: Int, combination: Combination) -> Text {
  notes = combination.notes
  var beat = start, path = "M{x_of(start)} {y_of(notes[0].pitch)}"
  for at in 1..notes.size {
    gap = (notes[at].beat - notes[at - 1].beat).floor_mod(beat_count)
    beat += gap
    (x, y) = (x_of(beat), y_of(notes[at].pitch))

    // A line that skips a beat bows over it, so as not to cross a note that isn't part of it.
    path.add(if gap > 1 { " Q{x - gap * 5} {y - 9} {x} {y}" } else { " L{x} {y}" })
  }

  path
}
