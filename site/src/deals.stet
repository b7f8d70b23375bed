// The ways to choose a deal: at random, by the date, or from a friend's link.
import browser
import router
import time
import widgets/dialog
import ./conductor
import ./game { Deal, Game }
import ./notice
import ./session
import ./song

// Random deals stay below the daily ones, whose numbers are dates such as 20270301.
const random_deals = 1_000_000

pub fn start_at_random() { await begin(Random.below(random_deals)) }

pub fn start_daily() {
  today = time.date(Clock.now() + Window.utc_offset_minutes() * 1m)
  await begin(today.year * 10_000 + today.month * 100 + today.day)
}

fn begin(deal: Deal) {
  if await leave_for(deal, "Play again?", "Play again") { conductor.wake() }
}

pub fn start_over() { _ = await leave_for(none, "Start over?", "Start over") }

// Leaves the game for this deal, or else for the first screen. Returns false if the game is kept.
fn leave_for(deal: Deal?, question: Str, accept: Str) -> Bool {
  seen = session.current
  if seen is some(game) and (game.round is not none or session.has_unsaved_song) {
    if not await may_abandon(game, question, accept) { return false }
  }

  session.replace(seen, deal)
}

fn may_abandon(game: Game, question: Str, accept: Str) -> Bool {
  claim if result { dialog.confirm returned true }

  (detail, decline) = if game.round is none {
    ("You haven't saved “{song.title(game.layers)}”, so it will be lost.", "Keep my song")
  } else {
    ("The choir that you've built will be lost.", "Keep my choir")
  }

  await dialog.confirm(
    question,
    detail: detail,
    accept: accept,
    decline: decline,
    is_destructive: true,
  )
}

pub fn copy_challenge(game: Game) {
  link = "{window.location.origin}{window.location.pathname}?deal={game.deal}"

  // A game from before there were set lists may not have had its deal's own.
  offer = if game.set_list() == Game(game.deal).set_list() {
    "the same cards and set list"
  } else {
    "the same cards, with a new set list"
  }

  challenge = "I scored {game.score()} in A Choir of Past Hands. Try {offer}: {link}"
  if await Clipboard.write(challenge) {
    notice.show("Copied your score, and a link to {offer}.", tone: :success)
  } else {
    notice.show("Send them this link: {link}", stays: true)
  }
}

pub fn accept_challenge() {
  number = router.query("deal") else return

  // The link is used up, so that a reload doesn't deal again.
  router.replace("/")
  deal = Deal.of(number.to_int() else -1) else return notice.show("That link doesn't name a deal.")
  if session.current?.deal == deal and not session.is_over { return }
  _ = await leave_for(deal, "Play the cards in this link?", "Play them")
}
