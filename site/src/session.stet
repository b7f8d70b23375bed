// The game that's being played. It's kept in the browser, so it survives a reload, and
// backup.stet sees it through a crash.
import json { Json }
import storage
import ./conductor
import ./game { Deal, Game, Move }
import ./hand { Card }
import ./music { Beat, Layer, Singer, Voice }
import ./notice
import ./singers { name_of }

// `saved_song` has the layers that were saved as a sound file since this game began, if any were.
pub data Saved is Json { game: Game? = none, best_score: Int = 0, saved_song: List<Layer> = [] }

fn Saved.has_unsaved_song(self) -> Bool {
  @game is some(game) and game.round is none and game.layers != @saved_song
}

// `seen` is the game that the player chose to leave. Another tab may have finished a song since.
fn Saved.replace(edit self, next: Game?, seen: Game?) -> Bool {
  spec is_at_stake = old @game is some(was) and was.round is none and was.layers != old @saved_song
  claim result == (not is_at_stake or old @game == seen)
  claim if result { @game == next and @saved_song.is_empty() } else { identical(self, old self) }
  claim @best_score == old @best_score

  if @has_unsaved_song() and @game != seen { return false }
  @game = next
  @saved_song = []
  true
}

fn Saved.play(edit self, move: Move) {
  if edit @game is some(latest) and latest.play(move) and latest.round is none {
    @best_score = max(@best_score, latest.score())
  }
}

data BestScore is Json { best_score: Int }

// A game that can't be read is set aside, and the best score is kept.
fn read_saved(text: Str) -> Saved? {
  if json.try_decode<Saved>(text) is some(whole) { return whole }
  json.try_decode<BestScore>(text).map(it => Saved { best_score: it.best_score })
}

pub const storage_key = "choir"

live slot = storage.slot(
  storage_key,
  Saved {},
  from_text: read_saved,
  shows_notice: false,
  on.outside_change: forget_last_move(),
)

pub live saved = @slot.value
pub live current = @saved.game
pub live round = @current?.round
pub live is_over = @current is not none and @round is none
pub live can_record = @round is some(open) and open.hand.is_ready()
pub live has_unsaved_song = @saved.has_unsaved_song()
pub live best_score = @saved.best_score
pub live has_save_failed = @slot.has_failed

// Takes up a save that has been stored from outside this file.
pub fn read_again() { @slot.read_again() }

// The card that the player has picked up, by its position in the hand, and the beat that it was on.
data Pick { card: Int, home: Beat? }

var held: Pick? = none

// What was picked until a drag took up `held` in its place.
var held_before_drag: Pick? = none

pub live picked = @held?.card

pub live picked_pitch = if @picked is some(card) {
  @round?.hand.cards.get(card)?.pitch
} else {
  none
}

// A picked card and a message are about the game as it was.
fn forget_last_move() {
  @held = none
  notice.clear()
}

// Leaves the game that the player has seen, for a new deal or else the first screen. Returns false
// if that would lose some other song.
pub fn replace(seen: Game?, deal: Deal?) -> Bool {
  forget_last_move()
  next = deal.map(it => Game(it))
  is_replaced = @slot.change(it => it.replace(next, seen))
  if not is_replaced {
    notice.show("This song was finished in another tab, so it's been kept.")
  }

  is_replaced
}

pub fn note_saved_song(layers: [Layer]) { @slot.change(it => it.saved_song = layers) }

fn play(move: Move) {
  @held = none
  @slot.change(it => it.play(move))
}

// Picks a card up from the hand or the board, or puts it down if it's picked already.
// A card that's being dragged leaves the choir asleep until it's dropped.
pub fn pick(card: Int, is_dragged: Bool = false) {
  if @picked == card { return put_down() }
  open = @round else return
  Card { pitch, beat: home } = open.hand.cards.get(card) else return
  if not is_dragged { conductor.wake() }
  conductor.audition(Voice { singer: open.singer, pitch })
  @held_before_drag = if is_dragged { @held } else { none }
  play(:lift(card))
  @held = Pick { card, home }
}

// The picked card stays in the hand, even if it came from the board.
pub fn put_down() { @held = none }

// The picked card goes back to where it was.
pub fn put_back() {
  if @held is some(it) and it.home is some(beat) { place(it.card, beat) } else { put_down() }
}

// The dragged card goes back to where it was, and one that was picked before it is picked again.
pub fn call_off_drag() {
  put_back()
  @held = @held_before_drag.take()
}

// Places the picked card on a beat. If there's none, this picks up the card that's there.
pub fn choose_beat(beat: Beat) {
  hand = @round?.hand else return
  if @picked is some(card) {
    place(card, beat)
  } else if hand.card_on(beat) is some(card) {
    pick(card)
  } else {
    notice.show("Pick a card first, and then a beat.")
  }
}

pub fn place(card: Int, beat: Beat) {
  play(:place(card, beat))
  if @round?.hand.card_on(beat) != card {
    notice.show("A layer has four notes. To use this card, put it on a beat that has one of them.")
  }
}

pub fn redraw() { play(:redraw) }
pub fn erase(singer: Singer) { play(:erase(singer)) }

// This changes no card, so one that's picked up stays picked.
pub fn ease() { @slot.change(it => it.play(:ease)) }

pub fn record() {
  if not @can_record { return }
  singer = @round?.singer else return
  play(:record)
  tally = @current?.tallies.get(singer) else return
  (outcome, tone) = if tally.is_met() {
    ("met", notice.Tone.success)
  } else {
    ("missed", notice.Tone.plain)
  }

  notice.show(
    "Request {outcome}. {name_of(singer)} joins the choir with {tally.points()} points.",
    tone: tone,
  )
}
