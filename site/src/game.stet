// A whole game. Other files can only change one through `Game.play`, so its claims cover every
// handler on the page.
import json { Json }
import random { Rng }
import ./dealer { is_in_reach, is_no_opening_singable, needs_new_notes, stays_unmet }
import ./hand { Card, Hand, hand_size, shuffled_deck }
import ./judge { Request, Tally, Verdict, combinations, is_met, most_clashes }
import ./music { Beat, Layer, Note, Pitch, Singer, are_on_different_beats, round_count, without }
import ./patterns { Pattern, places }
import ./search { is_singable }
import ./set_list { draw_up, is_list_for }

part dealing

// A deal's number fixes the set list, and the cards of all six rounds.
pub type Deal = Int where 0 <= it <= 99_999_999

pub type Move =
  | place(card: Int, beat: Beat)
  | lift(card: Int)
  | redraw
  | erase(Singer)
  | ease
  | record

// A round has one favor, which is a redraw or an erasure. An easing isn't one.
pub type Favor = unused | redrew | erased

pub Favor is Json

pub data Round is Json { singer: Singer, request: Request, hand: Hand, favor: Favor }

// The layer that the player is working on.
pub fn Round.draft(self) -> Layer {
  claim result.singer == @singer

  // Its notes are just the placed cards.
  claim every note: Note {
    result.notes.has(note) == @hand.cards.has(Card { pitch: note.pitch, beat: note.beat })
  }

  claim are_on_different_beats(result.notes)

  Layer { singer: @singer, notes: @hand.notes() }
}

// `round` is none once the game is over. `listed` is the set list, or none in a game that was saved
// before there were any, until it next records. `eased` is the round whose request was eased.
pub type Game {
  pub readonly deal: Deal,
  pub readonly layers: List<Layer>,
  pub readonly tallies: List<Tally>,
  pub readonly erased: Singer?,
  pub readonly round: Round?,
  listed: List<Pattern>? = none,
  pub readonly eased: Singer? = none,
}
  // The recorded layers never meet the open request on their own, and erasing one can't change
  // that.
  claim if @round is some(round) { not is_met(round.request, @layers) }
  claim if @round is some(round) and @erased is none {
    // A round that's eased after its redraw needn't allow for an erasure, since it can't have one.
    needs_new_notes(round.request, @layers) or (@eased == round.singer and round.favor == :redrew)
  }
  // Rounds come in order, and the game ends after the sixth.
  claim @tallies.size == if @round is some(round) { round.singer } else { round_count }
  claim every layer in @layers { layer.singer < @tallies.size }
  // An erased layer never comes back.
  claim if @erased is some(singer) {
    singer < @tallies.size and every layer in @layers { layer.singer != singer }
  }
  // Each past singer who isn't erased has exactly one layer, in the order that they joined.
  // allow(slow-guard): a game of more than six rounds has been refused by now.
  claim every singer in 0..@tallies.size {
    singer == @erased or @layers.count(layer => layer.singer == singer) == 1
  }
  claim @layers.size == @tallies.size - if @erased is none { 0 } else { 1 }
  claim every at in 1..@layers.size { @layers[at - 1].singer < @layers[at].singer }
  // A recorded layer has four notes, on four different beats.
  claim every layer in @layers {
    layer.notes.size == 4 and are_on_different_beats(layer.notes)
  }
  // A hand loses its spare card only by a redraw, and a round's erasure is the game's.
  claim if @round is some(round) {
    round.hand.cards.size == if round.favor == :redrew { 4 } else { 5 }
  }
  claim if @round?.favor == :erased { @erased is not none }
  // Goals and counts are limited by the room on the loop, so a save can't hang the page or overflow
  // the score.
  claim if @round is some(round) { round.request.goal <= places(round.request.pattern).size + 1 }
  claim every tally in @tallies {
    tally.combinations <= places(tally.request.pattern).size and tally.clashes <= most_clashes
  }
  // A set list has six patterns, and those still to come are due and repeat nothing.
  claim if @listed is some(listed) { is_list_for(listed, asked_in(@tallies, @round)) }
  // Only a round that has opened can have been eased.
  claim if @eased is some(singer) { singer <= @tallies.size }
  // No method, even one that's added later, loses a layer that the player didn't erase, gives the
  // easing back, or changes the request in the middle of a round except by spending the easing.
  claim every pub method {
    every layer in old @layers { @layers.has(layer) or layer.singer == @erased }
  }
  claim every pub method { old @eased is none or @eased == old @eased }
  claim every pub method {
    if @round is some(now) and old @round is some(was) and now.singer == was.singer {
      is_eased_now = old @eased is none and @eased == now.singer
      now.request.pattern == was.request.pattern
        and now.request.goal == was.request.goal - if is_eased_now { 1 } else { 0 }
    }
  }

pub Game is Json

// The patterns of the past rounds, and then of the open one.
fn asked_in(tallies: [Tally], round: Round?) -> List<Pattern> {
  past = tallies.map(tally => tally.request.pattern)
  if round is some(open) { past + [open.request.pattern] } else { past }
}

pub fn Game.new(deal: Deal) -> Game {
  claim never panics
  claim result.deal == deal and result.layers.is_empty() and result.erased is none
  claim result.eased is none
  claim result.round is some(round) and round.is_freshly_dealt(deal)
  claim result.round is some(round) and (is_singable(round.request, []) or is_no_opening_singable())

  // The set list begins with that request, and has six different patterns. The last three are
  // dearer.
  spec listed = result.set_list()
  claim listed.size == 6 and listed[0] == result.round?.request.pattern
  claim every at in 1..6 {
    not listed[..at].has(listed[at])
      and if at < 3 { listed[at].points == 10 } else { listed[at].points > 10 }
  }

  round = deal_opening(deal)
  listed = draw_up(deal, [round.request.pattern])
  Game { deal, layers: [], tallies: [], erased: none, round, listed }
}

// The pattern that's listed for each round, even if it has had a stand-in.
pub fn Game.set_list(self) -> List<Pattern> {
  claim is_list_for(result, asked_in(@tallies, @round))

  // An older save keeps its past and open requests.
  claim if @listed is none { result.starts_with(asked_in(@tallies, @round)) }

  @listed else draw_up(@deal, asked_in(@tallies, @round))
}

// What a round has asked for, or else what it's listed as.
pub fn Game.pattern_of(self, singer: Singer) -> Pattern {
  asked_in(@tallies, @round).get(singer) else @set_list()[singer]
}

// The listed pattern that this round's request has taken the place of, if it's a stand-in.
pub fn Game.replaced_in(self, singer: Singer) -> Pattern? {
  listed = @set_list()[singer]
  if @pattern_of(singer) == listed { none } else { listed }
}

// The layers that are sung, drawn and scored: the recorded ones, and the one being placed.
pub fn Game.heard(self) -> List<Layer> {
  claim every layer in @layers { result.has(layer) }
  claim every layer in result { @layers.has(layer) or layer == @round?.draft() }
  claim if @round is some(round) { result.has(round.draft()) }
  claim every layer in result { layer.singer != @erased }
  claim every at in 1..result.size { result[at - 1].singer < result[at].singer }

  if @round is some(round) { @layers + [round.draft()] } else { @layers }
}

pub fn Game.verdict(self) -> Verdict? {
  // What's shown during a round is what recording would score.
  claim if @round is some(round) {
    result == judge.judge(round.request, @heard())
  } else {
    result is none
  }

  round = try @round
  judge.judge(round.request, @heard())
}

// Whether recording the four placed cards would put the next round's listed pattern out of reach.
pub fn Game.has_warning(self) -> Bool {
  claim never panics
  claim if @round is some(round) and round.draft().notes.size == 4 and round.singer < 5 {
    next = round.singer + 1
    result
      == not is_in_reach(@set_list()[next], next, @heard(), cards_of(@deal, next), @erased is none)
  } else {
    not result
  }

  round = @round else return false
  next = Singer.of(round.singer + 1) else return false
  round.hand.is_ready()
    and not dealer.can_reach(
      @set_list()[next],
      next,
      @heard(),
      cards_of(@deal, next),
      @erased is none,
    )
}

pub fn Game.score(self) -> Int {
  claim never panics

  @tallies.sum(tally => tally.points())
}

pub fn Game.requests_met(self) -> Int { @tallies.count(tally => tally.is_met()) }

spec fn Game.has_spent_favor(self) -> Bool { @round is some(round) and round.favor != :unused }

spec fn Game.allows_redraw(self) -> Bool {
  @round is some(round) and round.favor == :unused and round.draft().notes.size < 4
}

spec fn Game.allows_erasing(self, singer: Singer) -> Bool {
  @round is some(round) and round.favor == :unused and @erased is none and singer < round.singer
}

// Whether the recorded layers would fall short of one fewer, even after any erasure that's allowed.
spec fn Game.allows_easing(self) -> Bool {
  @round is some(round) and @eased is none and {
    pattern = round.request.pattern
    combinations(pattern, @layers).size < round.request.goal - 1 and every singer: Singer {
      if @allows_erasing(singer) {
        combinations(pattern, without(@layers, singer)).size < round.request.goal - 1
      }
    }
  }
}

pub fn Game.can_redraw(self) -> Bool {
  claim result == @allows_redraw()

  @round is some(round) and round.favor == :unused and not round.hand.is_ready()
}

pub fn Game.can_erase(self) -> Bool {
  claim result == any singer: Singer { @allows_erasing(singer) }

  @round is some(round) and round.favor == :unused and @erased is none and not @layers.is_empty()
}

pub type EasingRefusal = spent(Singer) | game_over | goal_of_one | met_already | met_after_erasure

// Why the request can't be eased, or none if it can. A game has one easing, and it's refused if the
// request could then be met without a new note.
pub fn Game.easing_refusal(self) -> EasingRefusal? {
  claim (result is none) == @allows_easing()

  if @eased is some(singer) { return :spent(singer) }
  round = @round else return :game_over
  if round.request.goal == 1 { return :goal_of_one }
  eased = round.request.eased()
  if is_met(eased, @layers) { return :met_already }
  if @can_erase() and not needs_new_notes(eased, @layers) { return :met_after_erasure }
  none
}

pub fn Game.can_ease(self) -> Bool {
  claim result == @allows_easing()

  @easing_refusal() is none
}

// What a move does to the hand and the favor, in a round that it leaves open.
spec fn Round.follows(self, was: Round, move: Move) -> Bool {
  match move {
    :place(card, beat) => @hand.has_moved(was.hand, card, beat) and @favor == was.favor
    :lift(card) => @hand.has_moved(was.hand, card, none) and @favor == was.favor
    :redraw => @hand.is_redraw_of(was.hand) and @favor == :redrew
    :erase(_) => @hand == was.hand and @favor == :erased
    :ease => @hand == was.hand and @favor == was.favor
    :record => false
  }
}

// Returns false if the rules don't allow the move. The claims are in four groups.
pub fn Game.play(edit self, move: Move) -> Bool {
  // 1. When a move is accepted: exactly when it's allowed. One that's refused changes nothing.
  claim never panics
  claim result or identical(self, old self)
  claim if move is :place(card, beat) {
    result == (old @round is some(round) and round.hand.has_room_for(card, beat))
  }

  claim if move is :lift(card) {
    result == (old @round is some(round) and 0 <= card < round.hand.cards.size)
  }

  claim if move is :redraw { result == old @allows_redraw() }
  claim if move is :erase(singer) { result == old @allows_erasing(singer) }
  claim if move is :ease { result == old @allows_easing() }
  claim if move is :record {
    result == (old @round is some(round) and round.draft().notes.size == 4)
  }

  // 2. What lasts all game. No move changes the deal or the set list.
  claim @deal == old @deal
  claim @set_list() == old @set_list()

  // The recorded layers stay just as they are, unless one is added or erased.
  claim if result {
    match move {
      :record => @layers == old @heard()
      :erase(singer) => @layers == without(old @layers, singer) and @erased == singer
      else => @layers == old @layers
    }
  }

  // Only one layer is ever erased, and only when the player asks.
  claim if old @erased is not none or move is not :erase(_) { @erased == old @erased }

  // Only one request is ever eased, and only when the player asks.
  claim if result and move is :ease {
    old @eased is none and @round is some(round) and @eased == round.singer
  } else {
    @eased == old @eased
  }

  // 3. Within a round. It keeps its singer and its pattern, and its goal, its cards and its favor
  // change only as the move says.
  claim if result and move is not :record and old @round is some(was) {
    @round is some(now)
      and now.singer == was.singer
      and now.request.pattern == was.request.pattern
      and now.request.goal == was.request.goal - if move is :ease { 1 } else { 0 }
      and now.follows(was, move)
  }

  // Only a new round brings back a favor that's been spent.
  claim if old @has_spent_favor() { @has_spent_favor() or (result and move is :record) }

  // A redraw or an easing changes nothing that's heard.
  claim if move is :redraw | :ease { @heard() == old @heard() }

  // 4. Recording. The round is scored on exactly the layers that were heard, and past scores never
  // change.
  claim if result and move is :record and old @round is some(round) {
    @tallies == old @tallies + [judge.judge(round.request, old @heard()).tally()]
  } else {
    @tallies == old @tallies
  }

  // The score rises by just that round's points, and an erasure takes none away.
  claim @score()
    == old @score()
      + if result and move is :record { @tallies[@tallies.size - 1].points() } else { 0 }

  // The next round is dealt from these alone. An easing affects only a goal in the tallies.
  claim if result and move is :record {
    @round == deal_round(@deal, @set_list(), @layers, @tallies, @erased is none)
  }

  // It has the deal's own cards, however this one was played.
  claim if result and move is :record and @round is some(next) { next.is_freshly_dealt(@deal) }

  // It asks for its listed pattern if that's in reach, and else for a stand-in.
  claim if result and move is :record and @round is some(next) {
    next.is_fair(@set_list(), @layers, @tallies, @erased is none)
  }

  // No pattern is asked for twice, or before it's due.
  claim if result and move is :record and @round is some(next) {
    next.request.pattern.first_round <= next.singer
      and every tally in @tallies { tally.request.pattern != next.request.pattern }
  }

  // Nobody loses a listed pattern without a warning, and no warning is a false alarm.
  claim if result and move is :record and @round is some(next) {
    listed = @set_list()[next.singer]
    (next.request.pattern == listed or old @has_warning())
      and old @has_warning()
        == not is_in_reach(listed, next.singer, @layers, next.hand.pitches(), @erased is none)
  }

  match move {
    :place(card, beat) => @place(card, beat)
    :lift(card) => @lift(card)
    :redraw => @redraw()
    :erase(singer) => @erase(singer)
    :ease => @ease()
    :record => @record()
  }
}

fn Game.place(edit self, card: Int, beat: Beat) -> Bool {
  if edit @round is some(round) { round.hand.place(card, beat) } else { false }
}

fn Game.lift(edit self, card: Int) -> Bool {
  if edit @round is some(round) { round.hand.lift(card) } else { false }
}

fn Game.redraw(edit self) -> Bool {
  if not @can_redraw() { return false }
  if edit @round is some(round) {
    round.hand.redraw()
    round.favor = :redrew
  }

  true
}

fn Game.erase(edit self, singer: Singer) -> Bool {
  // This is a step in the proof of `Game.play`.
  claim result == old @allows_erasing(singer)

  if not @can_erase() or not @layers.any(layer => layer.singer == singer) { return false }

  // The other layers keep their order.
  prove every later in 0..@layers.size {
    every earlier in 0..later { @layers[earlier].singer < @layers[later].singer }
  }

  @layers = without(@layers, singer)
  @erased = singer
  if edit @round is some(round) { round.favor = :erased }
  true
}

fn Game.ease(edit self) -> Bool {
  if not @can_ease() { return false }
  if edit @round is some(round) {
    round.request = round.request.eased()
    @eased = round.singer
  }

  true
}

fn Game.record(edit self) -> Bool {
  // These are steps in the proof of `Game.play`, which has the rules that they repeat.
  claim if result {
    @round == deal_round(@deal, @set_list(), @layers, @tallies, @erased is none)
  }

  claim @set_list() == old @set_list()
  claim if result and old @round is some(round) {
    @tallies == old @tallies + [judge.judge(round.request, old @heard()).tally()]
  }

  claim if result and @round is some(next) {
    next.is_freshly_dealt(@deal)
      and next.is_fair(@set_list(), @layers, @tallies, @erased is none)
      and every tally in @tallies { tally.request.pattern != next.request.pattern }
  }

  claim if result and @round is some(next) {
    old @has_warning() == not is_in_reach(
      @set_list()[next.singer],
      next.singer,
      @layers,
      next.hand.pitches(),
      @erased is none,
    )
  }

  round = @round else return false
  if not round.hand.is_ready() { return false }
  (heard, listed) = (@heard(), @set_list())

  // The draft is the one layer of this round's singer.
  prove every singer in 0..=round.singer {
    singer == @erased or heard.count(layer => layer.singer == singer) == 1
  }

  @tallies.push(judge.judge(round.request, heard).tally())
  @layers = heard

  // The open request has become a past one, so the set list still fits.
  prove asked_in(@tallies, none) == old asked_in(@tallies, @round)
  @round = deal_round(@deal, listed, @layers, @tallies, @erased is none)
  @listed = listed
  true
}
