// Draws up a deal's set list, which has a pattern for each round.
import random
import ./music { round_count }
import ./patterns { Pattern }

// Rounds before this one list 10-point patterns, and the others list dearer ones.
const first_dear_round = 3
const plain_price = 10

// Whether each round after those that have been `asked` has a pattern that's due by then, and that
// no earlier round lists or has asked for.
pub fn is_list_for(listed: [Pattern], asked: [Pattern]) -> Bool {
  listed.size == round_count and every round in asked.size..round_count {
    pattern = listed[round]
    pattern.first_round <= round and not listed[..round].has(pattern) and not asked.has(pattern)
  }
}

// Adds a pattern for each round after those that have been `asked`. A new game has asked for just
// one, but a game from before there were set lists may have asked for any number.
pub fn draw_up(deal: Int, asked: [Pattern]) -> List<Pattern> {
  require 0 < asked.size <= round_count

  // The lower streams deal the rounds' cards.
  var rng = random.stream(deal, round_count), order: List<Pattern> = Pattern.all
  rng.shuffle(edit order)
  var listed: List<Pattern> = asked
  for round in asked.size..round_count { listed.push(next_for(round, listed, order)) }
  listed
}

// Only a save that's been edited can have used up the dearer patterns.
fn next_for(round: Int, listed: [Pattern], order: [Pattern]) -> Pattern {
  left = order.filter(pattern => not listed.has(pattern))
  left.first_where(it => (it.points > plain_price) == (round >= first_dear_round)) else left[0]
}
