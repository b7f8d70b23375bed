// Keeps time, and gives the speaker each beat's notes just before they're due.
import ./cues { cue }
import ./music { Beat, Voice, beat_count }
import ./session
import ./speaker { Speaker }

pub const beat_time = 500ms

// Notes are sent this early, so that a late timer doesn't make them late.
const lead_time = 80ms

// A beat that's late still gets this much notice, so that its notes can start together.
const least_lead_time = 10ms

// The choir is `waiting` until the player first does something, since a browser is silent till
// then.
type Playback = waiting | playing | paused

var playback = Playback.waiting

pub live is_playing = @playback == :playing

// How many beats have gone by before this one, and what's sung on it.
pub data Pulse { step: Size, voices: List<Voice> }

pub var pulse: Pulse? = none
pub live beat: Beat? = @pulse.map(it => it.step % beat_count)
pub live voices: List<Voice> = @pulse?.voices else []

pub fn play() {
  Speaker.wake()
  @playback = :playing
}

pub fn toggle() {
  if not @is_playing { return play() }
  @playback = :paused
  @pulse = none
}

// Starts the loop, unless the player has paused it. A browser allows that only during a click, a
// key press or the end of a drag.
pub fn wake() {
  if @playback != :paused { play() }
}

// Lets the player hear the card that they've picked up.
pub fn audition(voice: Voice) {
  if @is_playing { Speaker.sing([voice], 0s) }
}

task keep_time {
  run while @is_playing
  restart on session.is_over

  @pulse = none
  await conduct()
  @pulse = none
  @playback = :waiting
}

// Returns once there's no more to sing.
fn conduct() {
  // The speaker gets the current game's cues just as they are, and no beat is skipped or repeated.
  claim before Speaker.sing(voices, _) {
    last cue(game) returned some(sung) and voices == sung and game == session.current
  }

  claim before cue(_, step) { step == Speaker.sing.calls.size }

  var due = Clock.monotonic() + lead_time, step = 0
  loop {
    prepare(step)
    game = session.current else return
    sung = cue(game, step) else return

    // If preparing was slow, or the laptop has slept, the loop goes on without catching up.
    now = Clock.monotonic()
    due = max(due, now + least_lead_time)
    Speaker.sing(sung, due - now)
    await sleep(due - Clock.monotonic())
    @pulse = Pulse { step, voices: sung }
    (due, step) = (due + beat_time, step + 1)
    await sleep(due - Clock.monotonic() - lead_time)
  }
}

fn prepare(step: Size) {
  if session.current is some(game) and cue(game, step) is some(sung) { Speaker.prepare(sung) }
}
