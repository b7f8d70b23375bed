// Works out exactly whether any four of some cards could meet a request. It tries the notes in the
// order of their beats, and drops a sketch as soon as it could make too few combinations.
import ./hand { full_deck, notes_per_layer }
import ./judge { Request, combinations, is_met, is_sour, is_within, lacks }
import ./music { Layer, Note, Pitch, are_on_different_beats, beat_count, pitch_count, round_count }
import ./patterns { Combination, Pattern, places }

// Whether some four cards of the deck, added to these layers, would meet the request.
pub spec fn is_singable(request: Request, layers: [Layer]) -> Bool {
  could_meet(full_deck(), request, layers)
}

pub spec fn could_meet(cards: [Pitch], request: Request, layers: [Layer]) -> Bool {
  any notes: List<Note> { is_answer(notes, cards, request, layers) }
}

// Whether a player who held these cards could record these notes, and would then meet the request.
spec fn is_answer(notes: [Note], cards: [Pitch], request: Request, layers: [Layer]) -> Bool {
  notes.size == 4
    and are_on_different_beats(notes)
    and are_among(notes, cards)
    and joined(layers, notes) returns _
    and is_met(request, joined(layers, notes))
}

spec fn are_among(notes: [Note], cards: [Pitch]) -> Bool {
  every pitch: Pitch {
    notes.count(note => note.pitch == pitch) <= cards.count_of(pitch)
  }
}

// Who sings a layer makes no difference to the judge.
fn joined(layers: [Layer], notes: [Note]) -> List<Layer> {
  claim result.size == layers.size + 1 and result[..layers.size] == layers
  claim result[layers.size].notes == notes

  layers + [Layer { singer: round_count - 1, notes }]
}

pub proof fn lower_goals_are_easier(
  cards: [Pitch],
  lower: Request,
  higher: Request,
  layers: [Layer],
) {
  require lower.pattern == higher.pattern and lower.goal <= higher.goal
  claim if could_meet(cards, higher, layers) { could_meet(cards, lower, layers) }
}

pub fn can_be_sung(request: Request, layers: [Layer]) -> Bool {
  claim result == is_singable(request, layers)

  can_meet(full_deck(), request, layers)
}

pub fn can_meet(cards: [Pitch], request: Request, layers: [Layer]) -> Bool {
  claim result == could_meet(cards, request, layers)

  goal = request.goal
  var sketches: List<Sketch> = [Sketch { notes: [], openings: openings(request.pattern, layers) }]
  spec blank = sketches[0]
  prove every notes: List<Note> {
    if is_answer(notes, cards, request, layers) {
      blank.leads_to(notes.sorted_by(note => note.beat), cards, goal)
    }
  } by {
    order_is_ignored(notes, cards, request, layers)
  }

  while sketches.pop() is some(sketch) {
    invariant every it in sketches { it.is_sound(cards) }

    // No answer is ever lost.
    invariant every whole: List<Note> {
      if blank.leads_to(whole, cards, goal) {
        any it in sketches { it.leads_to(whole, cards, goal) }
      }
    }

    if sketch.notes.size < notes_per_layer {
      sketches.append(sketch.continuations(cards, goal))
    } else {
      choir = joined(layers, sketch.notes)
      proof filled_openings_are_counted(request.pattern, layers, sketch.notes, choir)
      if is_met(request, choir) {
        prove is_answer(sketch.notes, cards, request, layers)
        return true
      }
    }
  }

  false
}

// The notes of a place, and those of them that the next layer would have to add.
type Opening { notes: List<Note>, missing: List<Note> }
  // Each missing note takes a card, so none may be counted twice.
  claim @missing.all_distinct(note => note)

// The places that one more layer might complete.
fn openings(pattern: Pattern, layers: [Layer]) -> List<Opening> {
  claim every notes: List<Note> {
    result.count(it => it.is_filled_by(notes))
      == places(pattern).count(place => completes(notes, pattern, layers, place))
  }

  var found = List<Opening>()
  for at, place in places(pattern) {
    invariant every notes: List<Note> {
      found.count(it => it.is_filled_by(notes))
        == places(pattern)[..at].count(it => completes(notes, pattern, layers, it))
    }

    if not is_within(1, pattern, layers, place) { continue }
    opening = opening_at(pattern, layers, place)
    prove every notes: List<Note> {
      opening.is_filled_by(notes) == completes(notes, pattern, layers, place)
    }

    found.push(opening)
  }

  found
}

spec fn completes(notes: [Note], pattern: Pattern, layers: [Layer], place: Combination) -> Bool {
  is_within(1, pattern, layers, place) and every note in place.notes {
    not clashes_with(notes, note) and (lacks(pattern, layers, note) <= 0 or notes.has(note))
  }
}

fn opening_at(pattern: Pattern, layers: [Layer], place: Combination) -> Opening {
  claim result.notes == place.notes
  claim every note: Note {
    result.missing.has(note) == (place.notes.has(note) and lacks(pattern, layers, note) > 0)
  }

  var missing = List<Note>()
  for note in place.notes {
    if lacks(pattern, layers, note) > 0 and not missing.has(note) { missing.push(note) }
  }

  Opening { notes: place.notes, missing }
}

fn clashes_with(notes: [Note], note: Note) -> Bool {
  notes.any(other => other.beat == note.beat and (other.pitch - note.pitch).abs() == 1)
}

spec fn Opening.is_filled_by(self, notes: [Note]) -> Bool {
  @missing.all(note => notes.has(note)) and @notes.all(note => not clashes_with(notes, note))
}

// Whether a layer that has just these notes, up to this beat, could still fill it.
fn Opening.outlasts(self, notes: [Note], beat: Int) -> Bool {
  @missing.all(note => note.beat > beat or notes.has(note))
    and @missing.count(note => note.beat > beat) <= notes_per_layer - notes.size
    and @notes.all(note => not clashes_with(notes, note))
}

// The first notes of a layer, and the openings that it could still fill.
type Sketch { notes: List<Note>, openings: List<Opening> }

spec fn are_in_order(notes: [Note]) -> Bool {
  every j in 0..notes.size {
    every i in 0..j { notes[i].beat < notes[j].beat }
  }
}

spec fn Sketch.is_sound(self, cards: [Pitch]) -> Bool {
  @notes.size <= 4 and are_in_order(@notes) and are_among(@notes, cards)
}

// Whether `whole` is a layer that begins with this sketch, and fills enough of its openings.
spec fn Sketch.leads_to(self, whole: [Note], cards: [Pitch], goal: Int) -> Bool {
  whole.size == 4
    and are_in_order(whole)
    and are_among(whole, cards)
    and @notes.size <= 4
    and whole[..@notes.size] == @notes
    and @openings.count(it => it.is_filled_by(whole)) >= goal
}

fn Sketch.continuations(self, cards: [Pitch], goal: Int) -> List<Sketch> {
  proved require @is_sound(cards) and @notes.size < 4
  claim every next in result { next.is_sound(cards) }
  claim every whole: List<Note> {
    if @leads_to(whole, cards, goal) {
      any next in result { next.leads_to(whole, cards, goal) }
    }
  }

  var found = List<Sketch>()
  for at in 0..beat_count * pitch_count {
    invariant every whole: List<Note> {
      if @leads_to(whole, cards, goal)
          and whole[@notes.size].beat * 6 + whole[@notes.size].pitch < at {
        any next in found { next.leads_to(whole, cards, goal) }
      }
    }

    note = Note { beat: at / pitch_count, pitch: at % pitch_count }
    if @adding(note, cards, goal) is some(next) { found.push(next) }
  }

  found
}

// Returns none if no layer that goes on with this note could meet the goal.
fn Sketch.adding(self, note: Note, cards: [Pitch], goal: Int) -> Sketch? {
  proved require @is_sound(cards) and @notes.size < 4
  claim if result is some(next) { next.is_sound(cards) }
  claim every whole: List<Note> {
    if @leads_to(whole, cards, goal) and whole[@notes.size] == note {
      result is some(next) and next.leads_to(whole, cards, goal)
    }
  }

  if @notes.last() is some(last) and last.beat >= note.beat { return none }
  notes = @notes + [note]

  prove cards.count(it => it == note.pitch) == cards.count_of(note.pitch)
  if notes.count(it => it.pitch == note.pitch) > cards.count(it => it == note.pitch) { return none }
  left = @openings.filter(it => it.outlasts(notes, note.beat))
  prove every whole: List<Note> {
    if @leads_to(whole, cards, goal) and whole[@notes.size] == note {
      left.count(it => it.is_filled_by(whole)) >= goal
    }
  } by {
    prove every it in @openings {
      if it.is_filled_by(whole) { it.outlasts(notes, note.beat) }
    } by {
      filled_opening_outlasts(it, whole, notes)
    }
  }

  if left.size < goal { return none }
  Sketch { notes, openings: left }
}

proof fn filled_opening_outlasts(opening: Opening, whole: [Note], notes: [Note]) {
  require whole.size == 4, are_in_order(whole), 0 < notes.size <= 4, whole[..notes.size] == notes
  require opening.is_filled_by(whole)
  claim opening.outlasts(notes, notes[notes.size - 1].beat)

  beat = notes[notes.size - 1].beat
  pigeonhole(opening.missing.filter(note => note.beat > beat), note => note, whole[notes.size..])
}

proof fn order_is_ignored(notes: [Note], cards: [Pitch], request: Request, layers: [Layer]) {
  require is_answer(notes, cards, request, layers)

  spec sorted = notes.sorted_by(note => note.beat)
  claim sorted.size == 4 and are_in_order(sorted) and are_among(sorted, cards)
  claim openings(request.pattern, layers).count(it => it.is_filled_by(sorted)) >= request.goal

  filled_openings_are_counted(request.pattern, layers, notes, joined(layers, notes))
  prove every note: Note { sorted.has(note) == notes.has(note) }
  count_same(
    openings(request.pattern, layers),
    it => it.is_filled_by(sorted),
    it => it.is_filled_by(notes),
  )
}

// The judge counts just the openings that the new layer fills.
proof fn filled_openings_are_counted(
  pattern: Pattern,
  layers: [Layer],
  notes: [Note],
  choir: [Layer],
) {
  require choir == layers + [Layer { singer: round_count - 1, notes }]
  claim combinations(pattern, choir).size
    == openings(pattern, layers).count(it => it.is_filled_by(notes))

  judge.combinations_lack_nothing(pattern, choir)
  prove every note: Note {
    lacks(pattern, choir, note) == lacks(pattern, layers, note) - Int(notes.has(note))
  }

  prove every note: Note {
    is_sour(choir, note) == (is_sour(layers, note) or clashes_with(notes, note))
  }

  count_same(
    places(pattern),
    place => is_within(0, pattern, choir, place),
    place => completes(notes, pattern, layers, place),
  )
}
