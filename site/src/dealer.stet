// Makes each round's request. A rehearsal proposes a goal that's worth playing for. The rest is
// proved: `make_request` lifts it clear of what the choir sings, and `can_meet` has the last word.
import random { Rng }
import ./hand { full_deck, hand_size, notes_per_layer, shuffled_deck }
import ./judge { Request, combinations, is_met }
import ./music { Beat, Layer, Note, Pitch, Singer, beat_count, round_count, without }
import ./patterns { Pattern }
import ./search { can_be_sung, can_meet, could_meet, is_singable, lower_goals_are_easier }

// In these first rounds, the goal is fitted to the player's own cards.
const gentle_rounds = 2
const rehearsal_steps = 200

// Whether the request needs a new note, even if any one of the layers is erased.
pub fn needs_new_notes(request: Request, layers: [Layer]) -> Bool {
  not is_met(request, layers)
    and layers.all(layer => not is_met(request, without(layers, layer.singer)))
}

// Whether the layers fall short of the request, and will do all round.
pub spec fn stays_unmet(request: Request, layers: [Layer], can_erase: Bool) -> Bool {
  if can_erase { needs_new_notes(request, layers) } else { not is_met(request, layers) }
}

// Whether the pattern has a goal that the dealer may ask for, and that four cards of the deck could
// meet. In the first two rounds, they have to be among the player's own `cards`.
pub spec fn is_in_reach(
  pattern: Pattern,
  round: Singer,
  layers: [Layer],
  cards: [Pitch],
  can_erase: Bool,
) -> Bool {
  any request: Request {
    request.pattern == pattern
      and suits(request, if round < 2 { cards } else { full_deck() }, layers, can_erase)
  }
}

// `taken` has the patterns that are listed, or have been asked for.
spec fn may_stand_in(pattern: Pattern, round: Singer, taken: [Pattern]) -> Bool {
  pattern.first_round <= round and not taken.has(pattern)
}

// The listed pattern gives way just when it's out of reach and some stand-in isn't. Unless neither
// is in reach, the goal is one that the cards could meet.
pub spec fn is_fair(
  request: Request,
  round: Singer,
  layers: [Layer],
  cards: [Pitch],
  listed: Pattern,
  taken: [Pattern],
  can_erase: Bool,
) -> Bool {
  can_be_met = could_meet(if round < 2 { cards } else { full_deck() }, request, layers)
  has_stand_in = any other: Pattern {
    may_stand_in(other, round, taken) and is_in_reach(other, round, layers, cards, can_erase)
  }

  if is_in_reach(listed, round, layers, cards, can_erase) {
    request.pattern == listed and can_be_met
  } else if has_stand_in {
    may_stand_in(request.pattern, round, taken) and can_be_met
  } else {
    request.pattern == listed
  }
}

// Whether no request that the first round may make is singable.
pub spec fn is_no_opening_singable() -> Bool { cannot_open(full_deck(), []) }

// Whether these cards can meet none of the first round's patterns.
spec fn cannot_open(cards: [Pitch], layers: [Layer]) -> Bool {
  every request: Request {
    is_due = request.pattern is :rising | :falling | :leaps
    not (is_due and needs_new_notes(request, layers) and could_meet(cards, request, layers))
  }
}

// The first round's request, which the set list begins with.
pub fn choose_opening(cards: [Pitch], edit rng: Rng) -> Request {
  claim is_singable(result, []) or is_no_opening_singable()
  claim needs_new_notes(result, [])
  claim result.pattern.first_round == 0 or (result.pattern == :held and cannot_open(cards, []))
  claim result.goal <= patterns.places(result.pattern).size + 1

  // Most hands get the first pattern that a rehearsal finds a goal for.
  choices = patterns_for(0, [], edit rng)
  for pattern in choices {
    request = rehearsed_request(pattern, [], [copy cards], edit rng) else continue
    if can_be_sung(request, []) { return request }
  }

  // A rehearsal can miss a hand's only combination, which the exact search then finds. Five cards
  // that really can't rise, fall or leap have two of a kind, so they can hold a note.
  request = easiest_opening(cards, choices)
    else make_request(:held, [], rehearse(:held, [], cards, edit rng))
  if can_be_sung(request, []) { return request }

  // No real hand gets here, since its own cards meet that request. This line and the two checks of
  // `can_be_sung` are for the proof, which knows nothing of the cards or of how a rehearsal goes.
  easiest_opening(full_deck(), choices) else make_request(choices[0], [], 0)
}

// The game's erasure hasn't been spent as it opens, though there's no layer to erase yet.
fn easiest_opening(cards: [Pitch], choices: [Pattern]) -> Request? {
  can_erase = true
  easiest(cards, choices, [], can_erase)
}

// A later round's request, for its `listed` pattern if that's in reach.
pub fn choose_request(
  round: Singer,
  layers: [Layer],
  cards: [Pitch],
  listed: Pattern,
  taken: [Pattern],
  can_erase: Bool,
  edit rng: Rng,
) -> Request {
  claim is_fair(result, round, layers, cards, listed, taken, can_erase)
  claim result.pattern == listed or may_stand_in(result.pattern, round, taken)
  claim stays_unmet(result, layers, can_erase)
  claim result.goal <= patterns.places(result.pattern).size + 1

  pool = cards_in_reach(round, cards)
  lowest = easiest(pool, [listed], layers, can_erase)
    else easiest(pool, patterns_for(round, taken, edit rng), layers, can_erase)
    else return lowest_request(listed, layers, can_erase)

  // Later goals are fitted to two other hands, so the player's own may fall short of one. That's
  // what makes a redraw worth its risk.
  trial_hands: List<List<Pitch>> = if round < gentle_rounds {
    [cards]
  } else {
    [shuffled_deck(edit rng)[..hand_size], shuffled_deck(edit rng)[..hand_size]]
  }

  request = rehearsed_request(lowest.pattern, layers, trial_hands, edit rng) else return lowest
  if can_meet(pool, request, layers) { request } else { lowest }
}

// Whether a round that opened with these layers and cards would find this pattern in reach.
pub fn can_reach(
  pattern: Pattern,
  round: Singer,
  layers: [Layer],
  cards: [Pitch],
  can_erase: Bool,
) -> Bool {
  claim result == is_in_reach(pattern, round, layers, cards, can_erase)

  easiest(cards_in_reach(round, cards), [pattern], layers, can_erase) is not none
}

// The cards that decide whether a pattern is in reach.
fn cards_in_reach(round: Singer, own: [Pitch]) -> List<Pitch> {
  if round < gentle_rounds { own } else { full_deck() }
}

// Returns none if some trial hand found no way to a goal that needs new notes.
fn rehearsed_request(
  pattern: Pattern,
  layers: [Layer],
  trial_hands: [List<Pitch>],
  edit rng: Rng,
) -> Request? {
  claim if result is some(request) {
    request.pattern == pattern
      and needs_new_notes(request, layers)
      and request.goal <= patterns.places(pattern).size
  }

  var rehearsed = patterns.places(pattern).size
  for trial in trial_hands {
    rehearsed = min(rehearsed, rehearse(pattern, layers, trial, edit rng))
  }

  request = make_request(pattern, layers, rehearsed)
  if request.goal <= rehearsed { request } else { none }
}

// Once the erasure is spent, the goal needn't allow for one.
fn lowest_request(pattern: Pattern, layers: [Layer], can_erase: Bool) -> Request {
  if can_erase { return make_request(pattern, layers, 0) }
  Request { pattern, goal: combinations(pattern, layers).size + 1 }
}

// The first of these patterns that four of the cards can meet at all, with its lowest goal.
fn easiest(cards: [Pitch], choices: [Pattern], layers: [Layer], can_erase: Bool) -> Request? {
  claim if result is some(request) {
    choices.has(request.pattern)
      and suits(request, cards, layers, can_erase)
      and request.goal <= patterns.places(request.pattern).size + 1
  }

  claim if result is none {
    every other: Request {
      not (choices.has(other.pattern) and suits(other, cards, layers, can_erase))
    }
  }

  for pattern in choices {
    request = lowest_request(pattern, layers, can_erase)
    if can_meet(cards, request, layers) { return request }
    prove every other: Request {
      if other.pattern == pattern and stays_unmet(other, layers, can_erase) {
        not could_meet(cards, other, layers)
      }
    } by {
      lower_goals_are_easier(cards, request, other, layers)
    }
  }

  none
}

spec fn suits(request: Request, cards: [Pitch], layers: [Layer], can_erase: Bool) -> Bool {
  stays_unmet(request, layers, can_erase) and could_meet(cards, request, layers)
}

// The patterns that are due and aren't taken, in a random order but with the dearer ones first.
fn patterns_for(round: Singer, taken: [Pattern], edit rng: Rng) -> List<Pattern> {
  claim every pattern in result { not taken.has(pattern) and pattern.first_round <= round }
  claim every pattern: Pattern {
    result.has(pattern) or taken.has(pattern) or pattern.first_round > round
  }

  claim if taken.size <= round { not result.is_empty() }

  var choices = Pattern.all.filter(it => it.first_round <= round and not taken.has(it))
  rng.shuffle(edit choices)
  choices.sort_by(pattern => not pattern.is_dear())
  choices
}

// The goal is about three quarters of the way from what's sung already to the count that was
// `rehearsed`.
fn make_request(pattern: Pattern, layers: [Layer], rehearsed: Size) -> Request {
  claim needs_new_notes(result, layers) and result.pattern == pattern
  claim result.goal <= max(rehearsed, patterns.places(pattern).size + 1)

  // With nothing rehearsed, no lower goal would do.
  claim if rehearsed == 0 {
    not needs_new_notes(Request { pattern, goal: result.goal - 1 }, layers)
  }

  sung = combinations(pattern, layers).size
  var goal = max(sung + 1, rehearsed - (rehearsed - sung) / 4)
  for at, layer in layers {
    invariant goal > sung

    // The goal stays above what erasing any of the layers so far would uncover.
    invariant every earlier in layers[..at] {
      goal > combinations(pattern, without(layers, earlier.singer)).size
    }

    goal = max(goal, combinations(pattern, without(layers, layer.singer)).size + 1)
  }

  Request { pattern, goal }
}

// The most combinations that a short search can make by adding a layer of these cards. It swaps two
// cards or two beats at a time, and keeps each swap that does no harm.
fn rehearse(pattern: Pattern, layers: [Layer], cards: [Pitch], edit rng: Rng) -> Size {
  var choir: List<Layer> = copy layers
  var kept = Seating { cards, beats: List.filled_by(beat_count, beat => beat) }
  var best: Size = 0
  for _ in 0..rehearsal_steps {
    tried = kept.shaken(edit rng)
    choir.push(tried.layer())
    count = combinations(pattern, choir).size
    choir.truncate(layers.size)
    if count >= best { (kept, best) = (tried, count) }
  }

  best
}

// The first four cards are sung on the first four beats.
type Seating { cards: List<Pitch>, beats: List<Beat> }
  where cards.size == hand_size and beats.size == beat_count

// Who sings a layer makes no difference to the judge.
fn Seating.layer(self) -> Layer {
  notes = List.filled_by(notes_per_layer, at => Note { beat: @beats[at], pitch: @cards[at] })
  Layer { singer: round_count - 1, notes }
}

fn Seating.shaken(self, edit rng: Rng) -> Seating {
  var next = self
  sung = rng.below(notes_per_layer)
  next.beats.swap(sung, rng.below(beat_count))
  if rng.chance(0.3) { next.cards.swap(sung, rng.below(@cards.size)) }
  next
}
