// The page's one message. It has a line of its own, so it never covers the game.

pub type Tone = plain | success | error

// `number` tells a message from the same words said earlier, so that they're read out again.
data Message { number: Int, text: Text, tone: Tone }

var latest: Message? = none

// Replaces the last message. One that `stays` is there until the next.
pub action show(text: Text, tone: Tone = :plain, stays: Bool = false) {
  restart if running

  @latest = Message { number: (@latest?.number else 0) + 1, text, tone }
  if stays { return }
  await sleep(5s)
  @latest = none
}

pub fn clear() { @latest = none }

// This has to outlast the screens, since a screen reader may not read a region that's just
// appeared.
pub view Notice(has_save_failed: Bool, is_at_risk: Bool) {
  <div class="notice" role="status" aria-atomic="false">
    if has_save_failed {
      <p class="tone-error">"Your changes couldn't be saved on this device."</p>
    } else if is_at_risk {
      <p class="tone-error">"This device may not keep your latest moves."</p>
    }
    if @latest is some(message) {
      <p key={message.number} class="tone-{message.tone.name}">{message.text}</p>
    }
  </div>
}
