import random
import ./brute_force { three_of_each }
import ./game { Game }
import ./notation { deal_16, game_after, layers_of, mis_and_fas }

test "the goal is above what the choir already sings" {
  expect make_request(:rising, layers_of(["drmf...."]), 0).goal == 4
}

test "the goal is above what erasing a spoiler would uncover" {
  layers = layers_of(["drm.....", ".d......"])
  expect combinations(:rising, layers).is_empty()
  expect make_request(:rising, layers, 1).goal == 3
}

// The search needn't find the very best layer, but it must never promise more than the cards can
// do.
test "a rehearsal finds the gaps that the cards fill, and no more" {
  var rng = random.new(1)
  layers = layers_of(["d.m.f.l."])
  expect rehearse(:ladders, layers, [1, 1, 1, 1, 4], edit rng) == 2
  expect rehearse(:ladders, layers, [0, 0, 0, 5, 5], edit rng) == 0
}

test "no request is met before a note is added" (round: Singer, layers: List<Layer>, seed: u8) {
  var rng = random.new(seed)
  request = choose_request(round, layers, [0, 1, 2, 2, 5], [:rising], true, edit rng)
  expect not is_met(request, layers)
  expect request.pattern != :rising and request.pattern.first_round <= round
}

fn has_enough_cards(game: Game) -> Bool {
  round = game.round else panic("the game isn't over")
  brute_force.can_meet(round.request, game.layers, round.hand.cards.map(card => card.pitch))
}

// Its cards are three dos and two mis.
expect has_enough_cards(Game(225))

// Every hand of `size` cards from `lowest` up, with no more than the deck's three of each.
fn hands_of(size: Int, lowest: Int = 0) -> List<List<Pitch>> {
  max_depth 7

  if size == 0 { return [[]] }
  pitch = Pitch.of(lowest) else return []
  var hands = List<List<Pitch>>()
  for copies in 0..=min(size, 3) {
    for rest in hands_of(size - copies, lowest: lowest + 1) {
      hands.push(List.filled(copies, pitch) + rest)
    }
  }

  hands
}

expect hands_of(5).size == 216

test "any hand is enough for the first request" {
  cards = each(hands_of(5))
  var rng = random.new(cards.sum(pitch => pitch))
  request = choose_request(0, [], cards, [], true, edit rng)
  expect brute_force.can_meet(request, [], cards)
}

test "a game opens with held notes just when no two cards are a step or a leap apart" {
  cards = each(hands_of(5))
  var rng = random.new(cards.sum(pitch => pitch))
  can_move = cards.any(low => cards.any(high => high - low == 1 or high - low >= 3))
  pattern = choose_request(0, [], cards, [], true, edit rng).pattern
  expect if can_move { pattern is :rising | :falling | :leaps } else { pattern == :held }
}

test "the cards that are dealt are enough in both of the first two rounds" {
  deal = each(200..240)
  var game = Game(deal), rng = random.new(deal)
  expect has_enough_cards(game)
  while not game.play(:record) { _ = game.play(:place(rng.below(5), rng.below(8))) }
  expect has_enough_cards(game)
}

fn request_of(game: Game) -> Request { game.round?.request else panic("the game isn't over") }

test "deal 16's last request is one that some cards can meet" {
  set_time_limit(120s)
  game = game_after(16, deal_16[..5])
  expect game.tallies.map(it => it.request.pattern) == [:rising, :leaps, :echoes, :arches, :chords]
  expect brute_force.can_meet(request_of(game), game.layers, three_of_each)
  expect request_of(game).pattern is :falling | :held | :thirds | :unison
}

test "deal 16's third round asks for 3 Echoes" {
  expect request_of(game_after(16, deal_16[..2])) == Request { pattern: :echoes, goal: 3 }
}

test "when nothing is singable, the dealer asks for the least that it may" {
  var rng = random.new(each(0..16))
  (layers, asked) = (layers_of(mis_and_fas), [Pattern.leaps, :held, :echoes, :rising])
  request = choose_request(4, layers, [0, 1, 2, 3, 4], asked, each(true, false), edit rng)
  expect not asked.has(request.pattern) and not can_be_sung(request, layers)
  expect request == make_request(request.pattern, layers, 0)
}

// Any erasure would uncover two held notes here, and dos and las can't make three.
test "a goal allows for an erasure that's spent only if that leaves something singable" {
  var rng = random.new(each(0..16))
  (layers, asked) = (layers_of(mis_and_fas), [Pattern.leaps, :echoes, :rising, :falling, :arches])
  expect needs_new_notes(choose_request(5, layers, [0, 1, 2, 3, 4], asked, true, edit rng), layers)
  expect choose_request(5, layers, [0, 1, 2, 3, 4], asked, false, edit rng)
    == Request { pattern: :held, goal: 1 }
}

// Deal 51 is mi la fa la la. Deal 670807 is fa fa re fa la, whose one leap the rehearsal misses.
expect request_of(Game(51)) == Request { pattern: :rising, goal: 1 }
expect request_of(Game(225)) == Request { pattern: :held, goal: 2 }
expect request_of(Game(670_807)) == Request { pattern: :leaps, goal: 1 }

// The claims would let the dealer skip its rehearsal for some hands, and ask them for just one.
test "the first goals of all the hands add up as they always have, pattern by pattern" {
  requests = hands_of(5).map(cards => {
    var rng = random.new(cards.sum(pitch => pitch))
    choose_request(0, [], cards, [], true, edit rng)
  })

  totals = [Pattern.rising, :falling, :leaps, :held].map(pattern => {
    requests.filter(it => it.pattern == pattern).sum(it => it.goal)
  })

  expect totals == [84, 156, 103, 16]
}
