// The patterns that a request can ask for, and where each one fits on the loop.
import json { Json }
import ./music { Note, Pitch, beat_count, pitch_count }

// `voices` is how many singers each note of the pattern needs. The dealer holds a pattern back
// until `first_round`, which is counted from 0, unless the first hand can sing nothing else.
pub table Pattern | title: Str        | points: Int | voices: Int | first_round: Int {
  rising          | "Rising pairs"    | 10          | 1           | 0
  falling         | "Falling pairs"   | 10          | 1           | 0
  leaps           | "Leaps of faith"  | 10          | 1           | 0
  held            | "Held breaths"    | 10          | 1           | 1
  echoes          | "Echoes"          | 10          | 1           | 1
  thirds          | "Sweet thirds"    | 10          | 1           | 1
  ladders         | "Ladders"         | 20          | 1           | 3
  cascades        | "Cascades"        | 20          | 1           | 3
  arches          | "Arches"          | 15          | 1           | 3
  chords          | "Full chords"     | 25          | 1           | 3
  unison          | "Three in unison" | 25          | 3           | 3
}

pub Pattern is Json

// Whether it's one of the dearer patterns, which the set list keeps for its later rounds.
pub fn Pattern.is_dear(self) -> Bool { @points > 10 }

pub table explain(pattern: Pattern) -> Str {
  :rising   => "A note, and on the next beat the note one step higher."
  :falling  => "A note, and on the next beat the note one step lower."
  :leaps    => "A note, and on the next beat one that's three or more steps higher."
  :held     => "The same note on two beats in a row."
  :echoes   => "A note, and the same note again two beats later."
  :thirds   => "Two notes on the same beat, two steps apart."
  :ladders  => "Three beats in a row, each one step higher."
  :cascades => "Three beats in a row, each one step lower."
  :arches   => "Three beats in a row: a note, up one or two steps, and back."
  :chords   => "Three different notes on the same beat, with no two a step apart."
  :unison   => "Three singers on the same note and the same beat."
}

// A shape lists its notes by how many beats later and steps higher they are than its first.
pub type Shape = List<(Int, Int)>

pub fn shapes(pattern: Pattern) -> List<Shape> {
  match pattern {
    :rising => [[(0, 0), (1, 1)]]
    :falling => [[(0, 0), (1, -1)]]
    :leaps => [[(0, 0), (1, 3)], [(0, 0), (1, 4)], [(0, 0), (1, 5)]]
    :held => [[(0, 0), (1, 0)]]
    :echoes => [[(0, 0), (2, 0)]]
    :thirds => [[(0, 0), (0, 2)]]
    :ladders => [[(0, 0), (1, 1), (2, 2)]]
    :cascades => [[(0, 0), (1, -1), (2, -2)]]
    :arches => [[(0, 0), (1, 2), (2, 0)], [(0, 0), (1, 1), (2, 0)]]
    :chords => [[(0, 0), (0, 2), (0, 4)], [(0, 0), (0, 2), (0, 5)], [(0, 0), (0, 3), (0, 5)]]
    :unison => [[(0, 0)]]
  }
}

// The notes of a pattern, at one place on the loop.
pub data Combination { notes: List<Note> }

const places_by_pattern = Pattern.all.map(find_places)

// Every place where the pattern could be sung. The last beat leads back to the first.
pub fn places(pattern: Pattern) -> [Combination] { places_by_pattern[Int(pattern)] }

// No place is listed twice, which would have it scored twice.
const are_places_distinct = Pattern.all.all(it => Set.of(places(it)).size == places(it).size)

claim are_places_distinct

fn find_places(pattern: Pattern) -> List<Combination> {
  var found = List<Combination>()
  for shape in shapes(pattern) {
    for beat in 0..beat_count {
      for pitch in 0..pitch_count {
        if start_at(shape, Note { beat, pitch }) is some(combination) { found.push(combination) }
      }
    }
  }

  found
}

// Returns none if the shape would run off the scale.
fn start_at(shape: Shape, first: Note) -> Combination? {
  var notes = List<Note>()
  for (later, higher) in shape {
    pitch = try Pitch.of(first.pitch + higher)
    notes.push(Note { beat: (first.beat + later) % beat_count, pitch })
  }

  Combination { notes }
}
