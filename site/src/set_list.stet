// Draws up a deal's set list, which has a pattern for each round.
import random
import ./music { round_count }
import ./patterns { Pattern }

// Rounds before this one list 10-point patterns, and the others list dearer ones.
const first_dear_round = 3

// Whether each round after those that have been `asked` has a pattern that's due by then, and that
// no earlier round lists or has asked for.
pub fn is_list_for(listed: [Pattern], asked: [Pattern]) -> Bool {
  listed.size == round_count and every round in asked.size..round_count {
    pattern = listed[round]
    pattern.first_round <= round and not listed[..round].has(pattern) and not asked.has(pattern)
  }
}

// Adds a pattern for each round after those that have been `asked`. A new game has asked for just
// one, but a game from before there were set lists may have asked for any number.
pub fn draw_up(deal: Int, asked: [Pattern]) -> List<Pattern> {
  require 0 < asked.size <= round_count
  claim never panics
  claim is_list_for(result, asked) and result[..asked.size] == asked

  // A new game lists 10-point patterns for rounds 2 and 3, and dearer ones after that.
  claim if asked.size == 1 {
    every round in 1..6 {
      if round < 3 { result[round].points == 10 } else { result[round].points > 10 }
    }
  }

  // The lower streams deal the rounds' cards.
  var rng = random.stream(deal, round_count), order: List<Pattern> = Pattern.all
  rng.shuffle(edit order)
  var listed: List<Pattern> = asked
  for round in asked.size..round_count {
    invariant listed.size == round and listed[..asked.size] == asked
    invariant every at in asked.size..round {
      listed[at].first_round <= at and not listed[..at].has(listed[at])
    }

    listed.push(next_for(listed, order))
  }

  listed
}

// Only a save that's been edited can have used up the dearer patterns.
fn next_for(listed: [Pattern], order: [Pattern]) -> Pattern {
  proved require 0 < listed.size < 6 and every pattern: Pattern { order.has(pattern) }
  claim never panics
  claim not listed.has(result) and result.first_round <= listed.size
  claim if listed.size < 3 { result.points == 10 }
  claim if listed.size >= 3 and listed[1].points == 10 { result.points > 10 }

  // There are six 10-point patterns, so one is always left.
  prove any it: Pattern { it.points == 10 and not listed.has(it) }

  wants_dear = listed.size >= first_dear_round
  left = order.filter(pattern => not listed.has(pattern))
  left.first_where(pattern => pattern.is_dear() == wants_dear) else left[0]
}
