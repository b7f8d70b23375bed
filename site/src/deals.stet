// The ways to choose a deal: at random, by the date, or from a friend's link.
import browser
import router
import time
import widgets/dialog
import widgets/toasts
import ./conductor
import ./game { Deal, Game }
import ./session

// Random deals stay below the daily ones, whose numbers are dates such as 20270301.
const random_deals = 1_000_000

pub fn start_at_random() { begin(Random.below(random_deals)) }

pub fn start_daily() {
  today = time.date(Clock.now() + Window.utc_offset_minutes() * 1m)
  begin(today.year * 10_000 + today.month * 100 + today.day)
}

fn begin(deal: Deal) {
  session.start(deal)
  conductor.wake()
}

pub fn start_over() {
  if session.is_over or await may_abandon("Start over?", "Start over") { session.leave() }
}

fn may_abandon(question: Str, accept: Str) -> Bool {
  if session.current is none { return true }
  await dialog.confirm(
    question,
    detail: "The choir that you've built will be lost.",
    accept: accept,
    decline: "Keep my choir",
    is_destructive: true,
  )
}

pub fn copy_challenge(game: Game) {
  link = "{window.location.origin}{window.location.pathname}?deal={game.deal}"
  challenge = "I scored {game.score()} in A Choir of Past Hands. Try the same cards: {link}"
  if await Clipboard.write(challenge) {
    toasts.show("Copied your score, and a link to the same cards.", kind: :success)
  } else {
    toasts.show("Send them this link: {link}", duration: 0s)
  }
}

pub fn accept_challenge() {
  number = router.query("deal") else return

  // The link is used up, so that a reload doesn't deal again.
  router.replace("/")
  deal = Deal.of(number.to_int() else -1) else return toasts.show("That link doesn't name a deal.")
  if session.current?.deal == deal and not session.is_over { return }
  if await may_abandon("Play the cards in this link?", "Play them") { session.start(deal) }
}
