// Opens each round of a game. It shuffles the round's deck, and has dealer.stet choose its request.
part of game

// The round's cards depend only on the deal and the singer, and nothing has been done with them.
// This has its own shuffle, so that a slip in `shuffle_for` would be noticed.
spec fn Round.is_freshly_dealt(self, deal: Deal) -> Bool {
  var rng = random.stream(deal, @singer)
  deck = shuffled_deck(edit rng)
  @hand == Hand(deck) and @favor == :unused
}

spec fn Round.is_fair(
  self,
  listed: [Pattern],
  layers: [Layer],
  tallies: [Tally],
  can_erase: Bool,
) -> Bool {
  taken = listed + tallies.map(tally => tally.request.pattern)
  dealer.is_fair(@request, @singer, layers, @hand.pitches(), listed[@singer], taken, can_erase)
}

// A round's deck, and the random numbers that follow it, which the dealer goes on to use.
fn shuffle_for(deal: Deal, singer: Singer) -> (List<Pitch>, Rng) {
  var rng = random.stream(deal, singer)
  deck = shuffled_deck(edit rng)
  (deck, rng)
}

// The hand that a round is dealt.
fn cards_of(deal: Deal, singer: Singer) -> List<Pitch> { shuffle_for(deal, singer).0[..hand_size] }

fn deal_opening(deal: Deal) -> Round {
  var (deck, rng) = shuffle_for(deal, 0)
  request = dealer.choose_opening(deck[..hand_size], edit rng)
  Round { singer: 0, request, hand: Hand(deck), favor: :unused }
}

// Deals the round that follows these tallies. Returns none if every round has been played.
fn deal_round(
  deal: Deal,
  listed: [Pattern],
  layers: [Layer],
  tallies: [Tally],
  can_erase: Bool,
) -> Round? {
  proved require is_list_for(listed, asked_in(tallies, none))

  // These are steps in the proof of `Game.play`, which has the rules that they repeat.
  claim never panics
  claim is_list_for(listed, asked_in(tallies, result))
  claim if result is some(round) { round.is_fair(listed, layers, tallies, can_erase) }
  claim if result is some(round) { stays_unmet(round.request, layers, can_erase) }
  claim if result is some(round) { round.is_freshly_dealt(deal) }
  claim if result is some(round) { round.hand.pitches() == cards_of(deal, round.singer) }
  claim if result is some(round) {
    round.request.pattern.first_round <= round.singer
      and not asked_in(tallies, none).has(round.request.pattern)
  }

  singer = try Singer.of(tallies.size)
  var (deck, rng) = shuffle_for(deal, singer)
  (cards, taken) = (deck[..hand_size], listed + asked_in(tallies, none))
  request = dealer.choose_request(singer, layers, cards, listed[singer], taken, can_erase, edit rng)
  Round { singer, request, hand: Hand(deck), favor: :unused }
}

// A round is dealt alike whatever the past rounds' goals and scores were, so easing one of them
// makes no difference to it.
pub proof fn dealing_ignores_past_goals(
  deal: Deal,
  listed: [Pattern],
  layers: [Layer],
  tallies: [Tally],
  others: [Tally],
  can_erase: Bool,
) {
  require is_list_for(listed, asked_in(tallies, none))
  require asked_in(others, none) == asked_in(tallies, none)
  claim deal_round(deal, listed, layers, tallies, can_erase)
    == deal_round(deal, listed, layers, others, can_erase)
}
