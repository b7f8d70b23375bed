import ./brute_force { three_of_each }
import ./notation { game_after, nocturne, play_round }
import ./older_saves { older_nocturne }

fn place_four(edit game: Game) {
  for card in 0..4 {
    expect game.play(:place(card, (card + 3 * game.tallies.size) % 8))
  }
}

fn after_rounds(deal: Deal, rounds: Int) -> Game {
  var game = Game(deal)
  for _ in 0..rounds {
    place_four(edit game)
    expect game.play(:record)
  }

  game
}

test "a game is six different requests, and then takes no more moves" {
  var game = after_rounds(each(1..6), 6)
  expect game.round is none and game.layers.size == 6
  expect Set.of(game.tallies.map(tally => tally.request.pattern)).size == 6
  expect not game.play(:record) and not game.play(:erase(0)) and not game.play(:redraw)
  expect not game.play(:ease)
}

test "a layer can't be recorded until it has four notes" {
  var game = Game(1)
  for card in 0..3 { expect game.play(:place(card, card)) }
  expect not game.play(:record)
}

test "a round allows one redraw or the erasure, but not both" {
  var game = after_rounds(1, 2)
  expect game.play(each(Move.redraw, Move.erase(0)))
  expect not game.play(:redraw) and not game.play(:erase(1))
}

test "the redraw comes back each round, but the erasure doesn't" {
  var game = after_rounds(1, 2)
  expect not game.play(:erase(2))
  expect game.play(:erase(0))
  place_four(edit game)
  expect game.play(:record)
  expect game.layers.map(layer => layer.singer) == [1, 2]
  expect not game.play(:erase(1)) and game.play(:redraw)
}

test "a deal has the same cards however it's played" {
  var gambler = Game(7)
  expect gambler.play(:redraw)
  place_four(edit gambler)
  expect gambler.play(:record)
  expect gambler.round?.hand == after_rounds(7, 1).round?.hand
}

// The claims would allow another shuffle, which would change the cards of every link that's been
// sent.
test "a deal has the cards that it had in the first version" {
  hand = after_rounds(1, 2).round?.hand else panic("round 3 is open")
  expect hand.cards.map(card => card.pitch) == [1, 5, 3, 1, 1]
  expect hand.stock == [3, 2, 4, 0, 5, 0, 4, 2, 0, 4, 3, 5, 2]
}

test "a saved game reads back, unless its request is already met" {
  game = after_rounds(1, 2)
  saved = json.encode(game)
  expect json.try_decode<Game>(saved) == game
  expect json.try_decode<Game>(saved.replace(`"goal":`, `"goal":-`)) is none
}

// The claims would allow another order, which would change the list of every link that's been sent.
test "a deal has the set list that it first had" {
  expect Game(16).set_list() == [:rising, :thirds, :leaps, :cascades, :unison, :ladders]
  expect Game(225).set_list() == [:held, :rising, :echoes, :chords, :ladders, :arches]
}

test "an older save gets a list for its last round, and a request that some cards can meet" {
  set_time_limit(120s)
  var game = json.decode<Game>(older_nocturne)
  listed = game.set_list()
  expect listed[..5] == [:rising, :leaps, :echoes, :arches, :chords]
  expect listed[5] is :ladders | :cascades | :unison
  play_round(edit game, nocturne[4])
  expect json.decode<Game>(json.encode(game)).set_list() == listed
  request = game.round?.request else panic("round 6 is open")
  expect brute_force.can_meet(request, game.layers, three_of_each)
  expect request.pattern is :falling | :held | :thirds | :unison
}

// The lowest goal that the layers fall short of, even after an erasure that can still happen.
fn lowest_allowed(pattern: Pattern, game: Game) -> Request {
  var most = combinations(pattern, game.layers).size
  for layer in game.layers {
    if game.erased is none {
      most = max(most, combinations(pattern, without(game.layers, layer.singer)).size)
    }
  }

  Request { pattern, goal: most + 1 }
}

fn could_sing(request: Request, game: Game, round: Round) -> Bool {
  if round.singer > 1 { return search.can_be_sung(request, game.layers) }
  brute_force.can_meet(request, game.layers, round.hand.cards.map(card => card.pitch))
}

// This follows the README's words, and shares nothing with the dealer but the search of the deck.
test "rounds, stand-ins and warnings follow the set list, however a game is played" (seed: u16) {
  set_time_limit(180s)
  var game = Game(seed), rng = random.new(seed)
  listed = game.set_list()
  for singer in 1..6 {
    if rng.chance(0.2) { _ = game.play(:erase(rng.below(singer))) }
    if rng.chance(0.2) { _ = game.play(:redraw) }
    while game.round?.hand.placed() != 4 {
      expect not game.has_warning()
      _ = game.play(:place(rng.below(5), rng.below(8)))
    }

    was_warned = game.has_warning()
    expect game.play(:record) and game.set_list() == listed
    round = game.round else panic("the game isn't over")
    asked = game.tallies.map(tally => tally.request.pattern)
    in_reach = Pattern.all.filter(it => could_sing(lowest_allowed(it, game), game, round))
    stand_ins = in_reach.filter(it => it.first_round <= singer and not (listed + asked).has(it))
    pattern = round.request.pattern
    expect was_warned == not in_reach.has(listed[singer])
    expect if was_warned and not stand_ins.is_empty() {
      stand_ins.has(pattern) and game.replaced_in(singer) == listed[singer]
    } else {
      pattern == listed[singer] and game.replaced_in(singer) is none
    }

    expect round.request.goal >= lowest_allowed(pattern, game).goal
    expect could_sing(round.request, game, round) == in_reach.has(pattern)
  }
}

test "one request a game can be eased, by one" {
  var game = Game(16)
  expect game.play(:ease) and not game.play(:ease)
  expect game.round?.request == Request { pattern: :rising, goal: 1 }
  play_round(edit game, "S1 F2 A5 G7")
  expect game.score() == 60 and game.requests_met() == 1
  expect game.eased == 0 and not game.play(:ease)
}

test "an easing and a redraw or an erasure can be had in either order" {
  favor = each(Move.redraw, Move.erase(0))
  var game = game_after(60, ["A4 S5 F3 G7", "A2 S7 D3 G8"])
  for move in each([favor, Move.ease], [Move.ease, favor]) { expect game.play(move) }
  expect game.round?.request == Request { pattern: :falling, goal: 3 }
  expect json.try_decode<Game>(json.encode(game)) == game
}

// The twin makes the same moves, but never eases. This follows the README's words.
test "an easing is refused just when it's spent or too low, and changes nothing else" (seed: u16) {
  set_time_limit(180s)
  var game = Game(seed), twin = Game(seed), rng = random.new(seed), eased: Int? = none
  first_to_ask = rng.below(6)
  while game.round is some(round) {
    move: Move = match rng.below(12) {
      0 => :redraw
      1 => :erase(rng.below(6))
      2 | 3 if round.singer >= first_to_ask => :ease
      4 | 5 => :record
      else => :place(rng.below(5), rng.below(8))
    }

    if move is :ease {
      pattern = round.request.pattern
      lowest = if round.favor == :unused {
        lowest_allowed(pattern, game).goal
      } else {
        combinations(pattern, game.layers).size + 1
      }

      is_due = eased is none and round.request.goal > lowest
      if is_due { eased = round.singer }
      expect game.play(move) == is_due
    } else {
      expect game.play(move) == twin.play(move)
    }

    expect (game.layers, game.set_list()) == (twin.layers, twin.set_list())
    expect (game.round?.hand, game.round?.favor) == (twin.round?.hand, twin.round?.favor)
    expect game.has_warning() == twin.has_warning() and game.eased == eased
    var expected = requests_of(twin)
    if eased is some(singer) { expected[singer].goal -= 1 }
    expect requests_of(game) == expected
  }
}

fn requests_of(game: Game) -> List<Request> {
  past = game.tallies.map(tally => tally.request)
  if game.round is some(round) { past + [round.request] } else { past }
}
