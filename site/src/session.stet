// The game that's being played. It's kept in the browser, so it survives a reload.
import json { Json }
import storage
import widgets/toasts
import ./conductor
import ./game { Deal, Game, Move }
import ./music { Beat, Singer, Voice }
import ./singers { name_of }

data Saved is Json { game: Game? = none, best_score: Int = 0 }

fn Saved.play(edit self, move: Move) {
  if edit @game is some(latest) and latest.play(move) and latest.round is none {
    @best_score = max(@best_score, latest.score())
  }
}

data BestScore is Json { best_score: Int }

// A game that can't be read is set aside, and the best score is kept.
fn read_saved(text: Str) -> Saved? {
  if json.try_decode<Saved>(text) is some(whole) { return whole }
  json.try_decode<BestScore>(text).map(it => Saved { best_score: it.best_score })
}

live saved =
  storage.slot("choir", Saved {}, from_text: read_saved, on.outside_change: @picked = none)

pub live current = @saved.value.game
pub live round = @current?.round
pub live is_over = @current is not none and @round is none
pub live best_score = @saved.value.best_score

// The card that the player has picked up, by its position in the hand.
pub var picked: Int? = none

pub live picked_pitch = if @picked is some(card) {
  @round?.hand.cards.get(card)?.pitch
} else {
  none
}

pub fn start(deal: Deal) {
  @picked = none
  @saved.change(it => it.game = Game(deal))
}

pub fn leave() { @saved.change(it => it.game = none) }

fn play(move: Move) {
  @picked = none
  @saved.change(it => it.play(move))
}

// Picks a card up from the hand or the board, or puts it down if it's picked already.
// A card that's being dragged leaves the choir asleep until it's dropped.
pub fn pick(card: Int, is_dragged: Bool = false) {
  if @picked == card { return put_down() }
  open = @round else return
  pitch = open.hand.cards.get(card)?.pitch else return
  if not is_dragged { conductor.wake() }
  conductor.audition(Voice { singer: open.singer, pitch })
  play(:lift(card))
  @picked = card
}

pub fn put_down() { @picked = none }

// Places the picked card on a beat. If there's none, this picks up the card that's there.
pub fn choose_beat(beat: Beat) {
  hand = @round?.hand else return
  if @picked is some(card) {
    place(card, beat)
  } else if hand.card_on(beat) is some(card) {
    pick(card)
  } else {
    toasts.show("Pick a card first, and then a beat.")
  }
}

pub fn place(card: Int, beat: Beat) {
  play(:place(card, beat))
  if @round?.hand.card_on(beat) != card {
    toasts.show("A layer has four notes. To use this card, put it on a beat that has one of them.")
  }
}

pub fn redraw() { play(:redraw) }
pub fn erase(singer: Singer) { play(:erase(singer)) }

pub fn record() {
  singer = @round?.singer else return
  play(:record)
  tally = @current?.tallies.get(singer) else return
  (outcome, kind) = if tally.is_met() {
    ("met", toasts.Kind.success)
  } else {
    ("missed", toasts.Kind.info)
  }

  toasts.show(
    "Request {outcome}. {name_of(singer)} joins the choir with {tally.points()} points.",
    kind: kind,
  )
}
