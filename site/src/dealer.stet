// Chooses each round's request. A rehearsal proposes a goal that's worth playing for. The rest is
// proved: `make_request` lifts it clear of what the choir sings, and `can_be_sung` has the last
// word.
import random { Rng }
import ./hand { full_deck, hand_size, notes_per_layer, shuffled_deck }
import ./judge { Request, combinations, is_met }
import ./music { Beat, Layer, Note, Pitch, Singer, beat_count, round_count, without }
import ./patterns { Pattern }
import ./reach { can_be_sung, can_meet, could_meet, is_singable, lower_goals_are_easier }

// In these first rounds, the goal is fitted to the player's own cards.
const gentle_rounds = 2
const rehearsal_steps = 200

// Whether the request needs a new note, even if any one of the layers is erased.
pub fn needs_new_notes(request: Request, layers: [Layer]) -> Bool {
  not is_met(request, layers)
    and layers.all(layer => not is_met(request, without(layers, layer.singer)))
}

// Whether the layers fall short of the request, and will do all round.
pub spec fn stays_unmet(request: Request, layers: [Layer], can_erase: Bool) -> Bool {
  if can_erase { needs_new_notes(request, layers) } else { not is_met(request, layers) }
}

// Whether no request that this round may make is singable.
pub spec fn is_nothing_singable(
  round: Singer,
  layers: [Layer],
  asked: [Pattern],
  can_erase: Bool,
) -> Bool {
  every request: Request {
    is_due = request.pattern.first_round <= round and not asked.has(request.pattern)
    not (is_due and stays_unmet(request, layers, can_erase) and is_singable(request, layers))
  }
}

// Whether these cards can meet none of the first round's patterns.
spec fn cannot_open(cards: [Pitch], layers: [Layer]) -> Bool {
  every request: Request {
    is_due = request.pattern is :rising | :falling | :leaps
    not (is_due and needs_new_notes(request, layers) and could_meet(cards, request, layers))
  }
}

// `asked` has the patterns of the earlier rounds, which aren't asked for again.
pub fn choose_request(
  round: Singer,
  layers: [Layer],
  cards: [Pitch],
  asked: [Pattern],
  can_erase: Bool,
  edit rng: Rng,
) -> Request {
  claim is_singable(result, layers) or is_nothing_singable(round, layers, asked, can_erase)
  claim stays_unmet(result, layers, can_erase)
  claim not asked.has(result.pattern)
  claim result.pattern.first_round <= round
    or (asked.is_empty() and result.pattern == :held and cannot_open(cards, layers))
  claim result.goal <= patterns.places(result.pattern).size + 1

  // Later goals are fitted to two other hands, so the player's own may fall short of one. That's
  // what makes a redraw worth its risk.
  trial_hands: List<List<Pitch>> = if round < gentle_rounds {
    [cards]
  } else {
    [shuffled_deck(edit rng)[..hand_size], shuffled_deck(edit rng)[..hand_size]]
  }

  choices = patterns_for(round, asked, edit rng)
  for pattern in choices {
    var reach = patterns.places(pattern).size
    for trial in trial_hands {
      reach = min(reach, rehearse(pattern, layers, trial, edit rng))
    }

    request = make_request(pattern, layers, reach)
    if request.goal <= reach and can_be_sung(request, layers) { return request }
  }

  if asked.is_empty() {
    // Five cards that really can't rise, fall or leap have two of a kind, so they can hold a note.
    request = easiest(cards, choices, layers, true)
      else make_request(:held, layers, rehearse(:held, layers, cards, edit rng))
    if can_be_sung(request, layers) { return request }
  }

  // Those hands could reach nothing, but other cards may. Once the erasure is spent, a goal that
  // allows for one can give way to a lower one.
  deck = full_deck()
  if easiest(deck, choices, layers, true) is some(request) { return request }
  if not can_erase and easiest(deck, choices, layers, false) is some(request) { return request }
  make_request(choices[0], layers, 0)
}

// The first of these patterns that four of the cards can meet at all, with its lowest goal.
fn easiest(cards: [Pitch], choices: [Pattern], layers: [Layer], can_erase: Bool) -> Request? {
  claim if result is some(request) {
    choices.has(request.pattern)
      and suits(request, cards, layers, can_erase)
      and request.goal <= patterns.places(request.pattern).size + 1
  }

  claim if result is none {
    every other: Request {
      not (choices.has(other.pattern) and suits(other, cards, layers, can_erase))
    }
  }

  for at, pattern in choices {
    invariant every other: Request {
      not (choices[..at].has(other.pattern) and suits(other, cards, layers, can_erase))
    }

    request = if can_erase {
      make_request(pattern, layers, 0)
    } else {
      Request { pattern, goal: combinations(pattern, layers).size + 1 }
    }

    if can_meet(cards, request, layers) { return request }
    prove every other: Request {
      if other.pattern == pattern and stays_unmet(other, layers, can_erase) {
        not could_meet(cards, other, layers)
      }
    } by {
      lower_goals_are_easier(cards, request, other, layers)
    }
  }

  none
}

spec fn suits(request: Request, cards: [Pitch], layers: [Layer], can_erase: Bool) -> Bool {
  stays_unmet(request, layers, can_erase) and could_meet(cards, request, layers)
}

// The patterns that this round may ask for, with the three-note ones first once they're allowed.
fn patterns_for(round: Singer, asked: [Pattern], edit rng: Rng) -> List<Pattern> {
  claim every pattern in result { not asked.has(pattern) and pattern.first_round <= round }
  claim every pattern: Pattern {
    result.has(pattern) or asked.has(pattern) or pattern.first_round > round
  }

  claim if asked.size <= round { not result.is_empty() }

  var choices = Pattern.all.filter(it => it.first_round <= round and not asked.has(it))
  rng.shuffle(edit choices)
  choices.sort_by(pattern => pattern.first_round < gentle_rounds)
  choices
}

// The goal is about three quarters of the way from what's sung already to `reach`.
fn make_request(pattern: Pattern, layers: [Layer], reach: Size) -> Request {
  claim needs_new_notes(result, layers) and result.pattern == pattern
  claim result.goal <= max(reach, patterns.places(pattern).size + 1)

  // With no reach, no lower goal would do.
  claim if reach == 0 {
    not needs_new_notes(Request { pattern, goal: result.goal - 1 }, layers)
  }

  sung = combinations(pattern, layers).size
  var goal = max(sung + 1, reach - (reach - sung) / 4)
  for at, layer in layers {
    invariant goal > sung

    // The goal stays above what erasing any of the layers so far would uncover.
    invariant every earlier in layers[..at] {
      goal > combinations(pattern, without(layers, earlier.singer)).size
    }

    goal = max(goal, combinations(pattern, without(layers, layer.singer)).size + 1)
  }

  Request { pattern, goal }
}

// The most combinations that a short search can make by adding a layer of these cards. It swaps two
// cards or two beats at a time, and keeps each swap that does no harm.
fn rehearse(pattern: Pattern, layers: [Layer], cards: [Pitch], edit rng: Rng) -> Size {
  var choir: List<Layer> = copy layers
  var kept = Seating { cards, beats: List.filled_by(beat_count, beat => beat) }
  var best: Size = 0
  for _ in 0..rehearsal_steps {
    tried = kept.shaken(edit rng)
    choir.push(tried.layer())
    count = combinations(pattern, choir).size
    choir.truncate(layers.size)
    if count >= best { (kept, best) = (tried, count) }
  }

  best
}

// The first four cards are sung on the first four beats.
type Seating { cards: List<Pitch>, beats: List<Beat> }
  where cards.size == hand_size and beats.size == beat_count

// Who sings a layer makes no difference to the judge.
fn Seating.layer(self) -> Layer {
  notes = List.filled_by(notes_per_layer, at => Note { beat: @beats[at], pitch: @cards[at] })
  Layer { singer: round_count - 1, notes }
}

fn Seating.shaken(self, edit rng: Rng) -> Seating {
  var next = self
  sung = rng.below(notes_per_layer)
  next.beats.swap(sung, rng.below(beat_count))
  if rng.chance(0.3) { next.cards.swap(sung, rng.below(@cards.size)) }
  next
}
