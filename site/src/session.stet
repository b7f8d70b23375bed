// The game that's being played. It's kept in the browser, so it survives a reload, and
// backup.stet sees it through a crash.
import json { Json }
import storage
import ./game { Deal, Game, Move }
import ./music { Layer }
import ./notice
import ./picking

// `saved_song` has the layers that were saved as a sound file since this game began, if any were.
pub data Saved is Json { game: Game? = none, best_score: Int = 0, saved_song: List<Layer> = [] }

fn Saved.has_unsaved_song(self) -> Bool {
  @game is some(game) and game.round is none and game.layers != @saved_song
}

// `seen` is the game that the player chose to leave. Another tab may have finished a song since.
fn Saved.replace(edit self, next: Game?, seen: Game?) -> Bool {
  spec is_at_stake = old @game is some(was) and was.round is none and was.layers != old @saved_song
  claim result == (not is_at_stake or old @game == seen)
  claim if result { @game == next and @saved_song.is_empty() } else { identical(self, old self) }
  claim @best_score == old @best_score

  if @has_unsaved_song() and @game != seen { return false }
  @game = next
  @saved_song = []
  true
}

fn Saved.play(edit self, move: Move) {
  if edit @game is some(latest) and latest.play(move) and latest.round is none {
    @best_score = max(@best_score, latest.score())
  }
}

data BestScore is Json { best_score: Int }

// A game that can't be read is set aside, and the best score is kept.
fn read_saved(text: Str) -> Saved? {
  if json.try_decode<Saved>(text) is some(whole) { return whole }
  json.try_decode<BestScore>(text).map(it => Saved { best_score: it.best_score })
}

pub const storage_key = "choir"

live slot = storage.slot(
  storage_key,
  Saved {},
  from_text: read_saved,
  shows_notice: false,
  on.outside_change: forget_last_move(),
)

pub live saved = @slot.value
pub live current = @saved.game
pub live round = @current?.round
pub live is_over = @current is not none and @round is none
pub live can_record = @round is some(open) and open.hand.is_ready()
pub live has_unsaved_song = @saved.has_unsaved_song()
pub live best_score = @saved.best_score
pub live has_save_failed = @slot.has_failed

// Takes up a save that has been stored from outside this file.
pub fn read_again() { @slot.read_again() }

// A picked card and a message are about the game as it was.
fn forget_last_move() {
  picking.put_down()
  notice.clear()
}

// Leaves the game that the player has seen, for a new deal or else the first screen. Returns false
// if that would lose some other song.
pub fn replace(seen: Game?, deal: Deal?) -> Bool {
  forget_last_move()
  next = deal.map(it => Game(it))
  is_replaced = @slot.change(it => it.replace(next, seen))
  if not is_replaced {
    notice.show("This song was finished in another tab, so it's been kept.")
  }

  is_replaced
}

pub fn note_saved_song(layers: [Layer]) { @slot.change(it => it.saved_song = layers) }

pub fn play(move: Move) { @slot.change(it => it.play(move)) }
