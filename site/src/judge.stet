// Scores some layers against a request.
import json { Json }
import ./music { Layer, Note, beat_count, pitch_count }
import ./patterns { Combination, Pattern }

pub const request_bonus = 50
pub const clash_cost = 10
pub const most_clashes = beat_count * (pitch_count - 1)

// A request is met by `goal` or more combinations of its pattern.
pub data Request is Json { pattern: Pattern, goal: Int }

pub fn Request.eased(self) -> Request { Request { ..self, goal: @goal - 1 } }

// These three are the claims' own words, and share no code with the judge.
spec fn is_sung(layers: [Layer], beat: Int, pitch: Int) -> Bool {
  any layer in layers {
    any note in layer.notes { note.beat == beat and note.pitch == pitch }
  }
}

spec fn has_neighbor(layers: [Layer], note: Note) -> Bool {
  is_sung(layers, note.beat, note.pitch - 1) or is_sung(layers, note.beat, note.pitch + 1)
}

spec fn is_clash(layers: [Layer], lower: Note) -> Bool {
  is_sung(layers, lower.beat, lower.pitch) and is_sung(layers, lower.beat, lower.pitch + 1)
}

fn singer_count(layers: [Layer], note: Note) -> Int { layers.count(layer => layer.notes.has(note)) }

// Whether a note here clashes, or would if it were sung.
pub fn is_sour(layers: [Layer], note: Note) -> Bool {
  claim result == has_neighbor(layers, note)

  layers.any(layer => {
    layer.notes.any(other => other.beat == note.beat and (other.pitch - note.pitch).abs() == 1)
  })
}

fn is_complete(layers: [Layer], place: Combination, pattern: Pattern) -> Bool {
  // A unison takes three singers, and for any other pattern one singer a note is enough.
  claim result == every note in place.notes {
    if pattern == :unison {
      layers.count(layer => layer.notes.has(note)) >= 3
    } else {
      is_sung(layers, note.beat, note.pitch)
    }
  }

  place.notes.all(note => singer_count(layers, note) >= pattern.voices)
}

fn is_spoiled(layers: [Layer], place: Combination) -> Bool {
  claim result == any note in place.notes { has_neighbor(layers, note) }

  place.notes.any(note => is_sour(layers, note))
}

// The lower note of each clash.
fn clashes(layers: [Layer]) -> List<Note> {
  // Each pair of notes a step apart is listed once, however many singers have them.
  claim every note: Note { result.has(note) == is_clash(layers, note) }
  claim every later in 0..result.size { not result[..later].has(result[later]) }
  claim result.size <= most_clashes

  var found = List<Note>()
  for beat in 0..beat_count {
    for pitch in 0..pitch_count - 1 {
      invariant every note: Note {
        is_done = note.beat < beat or (note.beat == beat and note.pitch < pitch)
        found.has(note) == (is_done and is_clash(layers, note))
      }

      (lower, upper) = (Note { beat, pitch }, Note { beat, pitch: pitch + 1 })
      if singer_count(layers, lower) > 0 and singer_count(layers, upper) > 0 { found.push(lower) }
    }
  }

  found
}

// `spoiled` has the combinations that would count but for a clash.
pub data Verdict {
  request: Request,
  counted: List<Combination>,
  spoiled: List<Combination>,
  clashes: List<Note>,
}

pub fn judge(request: Request, layers: [Layer]) -> Verdict {
  claim result.request == request
  claim result.counted == combinations(request.pattern, layers)
  claim result.clashes == clashes(layers)

  pattern = request.pattern
  spoiled = patterns.places(pattern).filter(place => {
    is_complete(layers, place, pattern) and is_spoiled(layers, place)
  })

  Verdict { request, counted: combinations(pattern, layers), spoiled, clashes: clashes(layers) }
}

pub fn combinations(pattern: Pattern, layers: [Layer]) -> List<Combination> {
  // Points are never given for a note that nobody sings.
  claim every combination in result {
    every note in combination.notes {
      any layer in layers { layer.notes.has(note) }
    }
  }

  // Nor are they given for a note that clashes.
  claim every combination in result {
    every note in combination.notes { not has_neighbor(layers, note) }
  }

  // Every other combination that's sung is counted.
  claim every place in patterns.places(pattern) {
    if is_complete(layers, place, pattern) { result.has(place) or is_spoiled(layers, place) }
  }

  // Nothing else is, and nothing is counted twice.
  claim every combination in result {
    patterns.places(pattern).has(combination) and is_complete(layers, combination, pattern)
  }

  claim result.size == patterns.places(pattern).count(place => {
    is_complete(layers, place, pattern) and not is_spoiled(layers, place)
  })

  patterns.places(pattern).filter(place => {
    is_complete(layers, place, pattern) and not is_spoiled(layers, place)
  })
}

// How many more singers a note needs, to be part of this pattern.
pub fn lacks(pattern: Pattern, layers: [Layer], note: Note) -> Int {
  pattern.voices - singer_count(layers, note)
}

// Whether no note of the place clashes, or lacks more than this many singers.
pub fn is_within(singers: Int, pattern: Pattern, layers: [Layer], place: Combination) -> Bool {
  not is_spoiled(layers, place) and place.notes.all(note => lacks(pattern, layers, note) <= singers)
}

pub proof fn combinations_lack_nothing(pattern: Pattern, layers: [Layer]) {
  claim combinations(pattern, layers).size
    == patterns.places(pattern).count(place => is_within(0, pattern, layers, place))

  count_same(
    patterns.places(pattern),
    place => is_within(0, pattern, layers, place),
    place => is_complete(layers, place, pattern) and not is_spoiled(layers, place),
  )
}

pub fn is_met(request: Request, layers: [Layer]) -> Bool {
  claim if judge(request, layers) returns verdict { result == verdict.tally().is_met() }

  combinations(request.pattern, layers).size >= request.goal
}

// The figures of a verdict, which are kept once a round is over.
pub data Tally is Json { request: Request, combinations: Size, clashes: Size }

pub fn Verdict.tally(self) -> Tally {
  claim result.request == @request
  claim result.combinations == @counted.size and result.clashes == @clashes.size

  Tally { request: @request, combinations: @counted.size, clashes: @clashes.size }
}

pub fn Tally.is_met(self) -> Bool { @combinations >= @request.goal }
pub fn Tally.earned(self) -> Int { @combinations * @request.pattern.points }

pub fn Tally.bonus(self) -> Int {
  if @is_met() { request_bonus } else { 0 }
}

pub fn Tally.penalty(self) -> Int { @clashes * clash_cost }

pub fn Tally.points(self) -> Int {
  // A bad round never takes back what earlier rounds won.
  claim result >= 0

  // The figures are the README's, written out so that a slip in a constant is noticed too.
  spec bonus = if @combinations >= @request.goal { 50 } else { 0 }
  claim result == max(0, @combinations * @request.pattern.points + bonus - 10 * @clashes)

  max(0, @earned() + @bonus() - @penalty())
}

// A player is never worse off for singing another combination, or for mending a clash.
pub proof fn better_singing_never_scores_less(worse: Tally, better: Tally) {
  require better.request == worse.request
  require better.combinations >= worse.combinations and better.clashes <= worse.clashes

  claim better.points() >= worse.points()
}
