import random
import ./brute_force { three_of_each }
import ./game { Game }
import ./notation { layers_of, mis_and_fas }

test "the goal is above what the choir already sings" {
  expect make_request(:rising, layers_of(["drmf...."]), 0).goal == 4
}

test "the goal is above what erasing a spoiler would uncover" {
  layers = layers_of(["drm.....", ".d......"])
  expect combinations(:rising, layers).is_empty()
  expect make_request(:rising, layers, 1).goal == 3
}

// The search needn't find the very best layer, but it must never promise more than the cards can
// do.
test "a rehearsal finds the gaps that the cards fill, and no more" {
  var rng = random.new(1)
  layers = layers_of(["d.m.f.l."])
  expect rehearse(:ladders, layers, [1, 1, 1, 1, 4], edit rng) == 2
  expect rehearse(:ladders, layers, [0, 0, 0, 5, 5], edit rng) == 0
}

test "no request is met before a note is added" (round: Singer, layers: List<Layer>, seed: u8) {
  var rng = random.new(seed)
  request =
    choose_request(round, layers, [0, 1, 2, 2, 5], :leaps, [:rising, :leaps], true, edit rng)
  expect not is_met(request, layers)
  expect request.pattern != :rising and request.pattern.first_round <= round
}

fn has_enough_cards(game: Game) -> Bool {
  round = game.round else panic("the game isn't over")
  brute_force.can_meet(round.request, game.layers, round.hand.cards.map(card => card.pitch))
}

// Its cards are three dos and two mis.
expect has_enough_cards(Game(225))

// Every hand of `size` cards from `lowest` up, with no more than the deck's three of each.
fn hands_of(size: Int, lowest: Int = 0) -> List<List<Pitch>> {
  max_depth 7

  if size == 0 { return [[]] }
  pitch = Pitch.of(lowest) else return []
  var hands = List<List<Pitch>>()
  for copies in 0..=min(size, 3) {
    for rest in hands_of(size - copies, lowest: lowest + 1) {
      hands.push(List.filled(copies, pitch) + rest)
    }
  }

  hands
}

expect hands_of(5).size == 216

test "any hand is enough for the first request" {
  cards = each(hands_of(5))
  var rng = random.new(cards.sum(pitch => pitch))
  request = choose_opening(cards, edit rng)
  expect brute_force.can_meet(request, [], cards)
}

test "a game opens with held notes just when no two cards are a step or a leap apart" {
  cards = each(hands_of(5))
  var rng = random.new(cards.sum(pitch => pitch))
  can_move = cards.any(low => cards.any(high => high - low == 1 or high - low >= 3))
  pattern = choose_opening(cards, edit rng).pattern
  expect if can_move { pattern is :rising | :falling | :leaps } else { pattern == :held }
}

test "the cards that are dealt are enough in both of the first two rounds" {
  deal = each(200..240)
  var game = Game(deal), rng = random.new(deal)
  expect has_enough_cards(game)
  while not game.play(:record) { _ = game.play(:place(rng.below(5), rng.below(8))) }
  expect has_enough_cards(game)
}

fn request_of(game: Game) -> Request { game.round?.request else panic("the game isn't over") }

// The request of the round that follows these layers, for a hand of do, re, mi, fa and so.
fn ask(lines: [Str], listed: Pattern, others: [Pattern] = [], can_erase: Bool = true) -> Request {
  var rng = random.new(each(0..16))
  taken = [listed] + others
  choose_request(lines.size, layers_of(lines), [0, 1, 2, 3, 4], listed, taken, can_erase, edit rng)
}

test "when nothing is singable, the dealer asks for the least that it may of the listed pattern" {
  taken: List<Pattern> = [:leaps, :held, :echoes, :rising]
  request = ask(mis_and_fas, :ladders, others: taken, can_erase: each(true, false))
  expect request == Request { pattern: :ladders, goal: 1 }
  expect not can_be_sung(request, layers_of(mis_and_fas))
}

// Any erasure would uncover two held notes here, and dos and las can't make three.
test "a goal allows for an erasure that's spent only if that leaves something singable" {
  taken: List<Pattern> = [:leaps, :echoes, :rising, :falling, :arches]
  expect needs_new_notes(ask(mis_and_fas, :chords, others: taken), layers_of(mis_and_fas))
  expect ask(mis_and_fas, :chords, others: taken, can_erase: false)
    == Request { pattern: :held, goal: 1 }
}

test "a listed pattern is asked for even if few hands could meet it" {
  expect ask(["l.d.....", "l...d...", "......d."], :unison) == Request { pattern: :unison, goal: 1 }
}

test "a stand-in is a dearer pattern if one is in reach, and is neither listed nor asked for" {
  lines = ["d.m.s.l.", ".d.m.s.l", "m.s.d.d."]
  expect ask(lines, :unison, others: [:ladders, :cascades, :chords]).pattern == :arches
  expect ask(lines, :unison, others: [:ladders, :cascades, :chords, :arches]).pattern.points == 10
}

// Nothing leaps to or from these mis but a la.
test "in round 2, a pattern is in reach only of the player's own hand" {
  var rng = random.new(each(0..16))
  (layers, taken) = (layers_of(["m.m.m.m."]), [Pattern.rising, :leaps, :thirds])
  expect choose_request(1, layers, [1, 1, 2, 3, 5], :leaps, taken, true, edit rng).pattern == :leaps
  expect choose_request(
    1,
    layers,
    [1, 1, 2, 3, 3],
    :leaps,
    taken,
    true,
    edit rng,
  ).pattern is :falling | :held | :echoes
}

// Three of the four gaps between these can be filled with a mi, and each makes two.
test "a listed pattern's goal is three quarters of what the cards can do" {
  var rng = random.new(each(0..16))
  request = choose_request(1, layers_of(["m.m.m.m."]), [2, 2, 2, 0, 5], :held, [], true, edit rng)
  expect request == Request { pattern: :held, goal: 5 }
}

test "the first 300 deals open as they did before there were set lists" {
  set_time_limit(120s)
  requests = List.filled_by(300, deal => request_of(Game(deal)))
  codes = List.filled_by(
    300,
    deal => (deal + 1) * (Int(requests[deal].pattern) * 10 + requests[deal].goal),
  )
  expect codes.sum() == 555_263
}

// Deal 51 is mi la fa la la. Deal 670807 is fa fa re fa la, whose one leap the rehearsal misses.
expect request_of(Game(51)) == Request { pattern: :rising, goal: 1 }
expect request_of(Game(225)) == Request { pattern: :held, goal: 2 }
expect request_of(Game(670_807)) == Request { pattern: :leaps, goal: 1 }

// The claims would let the dealer skip its rehearsal for some hands, and ask them for just one.
test "the first goals of all the hands add up as they always have, pattern by pattern" {
  requests = hands_of(5).map(cards => {
    var rng = random.new(cards.sum(pitch => pitch))
    choose_opening(cards, edit rng)
  })

  totals = [Pattern.rising, :falling, :leaps, :held].map(pattern => {
    requests.filter(it => it.pattern == pattern).sum(it => it.goal)
  })

  expect totals == [84, 156, 103, 16]
}
