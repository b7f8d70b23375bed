// Scores some layers against a request.
import json { Json }
import ./music { Layer, Note, Voice, beat_count, pitch_count, voices_on }
import ./patterns { Combination, Pattern }

pub const request_bonus = 50
pub const clash_cost = 10

// A request is met by `goal` or more combinations of its pattern.
pub data Request is Json { pattern: Pattern, goal: Int }

// All that one turn of the loop sounds.
pub type Hearing { beats: List<List<Voice>> }

pub fn hear(layers: [Layer]) -> Hearing {
  Hearing { beats: List.filled_by(beat_count, beat => voices_on(layers, beat)) }
}

fn Hearing.voices_at(self, note: Note) -> Int {
  @beats[note.beat].count(voice => voice.pitch == note.pitch)
}

// Whether a note here clashes, or would if it were sung.
pub fn Hearing.is_sour(self, note: Note) -> Bool {
  @beats[note.beat].any(voice => (voice.pitch - note.pitch).abs() == 1)
}

fn Hearing.is_complete(self, combination: Combination, pattern: Pattern) -> Bool {
  combination.notes.all(note => @voices_at(note) >= pattern.voices)
}

pub fn Hearing.counts(self, combination: Combination, pattern: Pattern) -> Bool {
  @is_complete(combination, pattern) and not combination.notes.any(note => @is_sour(note))
}

// The lower note of each clash.
fn Hearing.clashes(self) -> List<Note> {
  var found = List<Note>()
  for beat in 0..beat_count {
    for pitch in 0..pitch_count - 1 {
      (lower, upper) = (Note { beat, pitch }, Note { beat, pitch: pitch + 1 })
      if @voices_at(lower) > 0 and @voices_at(upper) > 0 { found.push(lower) }
    }
  }

  found
}

// `spoiled` has the combinations that would count but for a clash.
pub data Verdict {
  request: Request,
  counted: List<Combination>,
  spoiled: List<Combination>,
  clashes: List<Note>,
}

pub fn judge(request: Request, layers: [Layer]) -> Verdict {
  hearing = hear(layers)
  pattern = request.pattern
  spoiled = patterns.places(pattern).filter(place => {
    hearing.is_complete(place, pattern) and not hearing.counts(place, pattern)
  })

  Verdict { request, counted: combinations(pattern, layers), spoiled, clashes: hearing.clashes() }
}

pub fn combinations(pattern: Pattern, layers: [Layer]) -> List<Combination> {
  // Points are never given for a note that nobody sings, or for one that clashes.
  claim every combination in result {
    every note in combination.notes {
      voices_on(layers, note.beat).any(voice => voice.pitch == note.pitch)
        and voices_on(layers, note.beat)
          .all(voice => voice.pitch != note.pitch + 1 and voice.pitch != note.pitch - 1)
    }
  }

  hearing = hear(layers)
  patterns.places(pattern).filter(place => hearing.counts(place, pattern))
}

pub fn is_met(request: Request, layers: [Layer]) -> Bool {
  claim if judge(request, layers) returns verdict { result == verdict.tally().is_met() }

  combinations(request.pattern, layers).size >= request.goal
}

// The figures of a verdict, which are kept once a round is over.
pub data Tally is Json { request: Request, combinations: Size, clashes: Size }

pub fn Verdict.tally(self) -> Tally {
  Tally { request: @request, combinations: @counted.size, clashes: @clashes.size }
}

pub fn Tally.is_met(self) -> Bool { @combinations >= @request.goal }
pub fn Tally.earned(self) -> Int { @combinations * @request.pattern.points }

pub fn Tally.bonus(self) -> Int {
  if @is_met() { request_bonus } else { 0 }
}

pub fn Tally.penalty(self) -> Int { @clashes * clash_cost }

pub fn Tally.points(self) -> Int {
  // A bad round never takes back what earlier rounds won.
  claim result >= 0

  max(0, @earned() + @bonus() - @penalty())
}
