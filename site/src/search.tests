import random
import ./brute_force { three_of_each }
import ./notation { layers_of }

// The highest goal that's singable.
fn most(pattern: Pattern, lines: [Str]) -> Int {
  var goal = 0
  while can_be_sung(Request { pattern, goal: goal + 1 }, layers_of(lines)) { goal += 1 }
  goal
}

expect most(:rising, []) == 3

// The deck has only three of a note, and a singer has only one note to a beat.
expect most(:held, []) == 2
expect most(:thirds, []) == 0
expect most(:unison, ["ssss....", "ssss...."]) == 3

// Only do and la don't clash with a mi and a fa, so a ladder has to run over the end of the loop.
expect most(:rising, ["mmmmmmmm", "ffffffff"]) == 0
expect most(:echoes, ["mmmmmmmm", "ffffffff"]) == 2
expect most(:ladders, [".mmmmmm.", ".ffffff."]) == 1

test "the search agrees with trying every layer" (seed: u32) {
  set_time_limit(120s)
  var rng = random.new(seed)
  layers = List.filled_by(rng.below(6), singer => {
    Layer {
      singer,
      notes: List.filled_by(4, _ => Note { beat: rng.below(8), pitch: rng.below(6) }),
    }
  })

  cards = hand.shuffled_deck(edit rng)[..5]
  pattern = Pattern.all[rng.below(Pattern.all.size)]
  request = Request { pattern, goal: combinations(pattern, layers).size + 1 + rng.below(3) }
  expect can_meet(cards, request, layers) == brute_force.can_meet(request, layers, cards)
}

expect full_deck() == three_of_each
