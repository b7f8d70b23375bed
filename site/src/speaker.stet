// The page's way out to the loudspeaker. It's a port so that a test can listen in.
import browser
import ./hall { Hall }
import ./music { Voice }

pub port Speaker {
  // A browser allows sound only if this is called during a click, a key press or the end of a drag.
  wake()

  // Synthesizes any of these notes that are new, so that singing them takes no time.
  prepare(voices: [Voice])
  sing(voices: [Voice], delay: Duration)
}

var audio: AudioContext? = none
var room: Hall? = none

type Sound = picked_card | beat

// The sounds that are waiting for the audio clock to start.
var waiting: List<Sound> = []

pub data BrowserSpeaker {}

pub BrowserSpeaker is Speaker {
  fn wake(self) { open_audio() }
  fn prepare(self, voices: [Voice]) { synthesize(voices) }
  fn sing(self, voices: [Voice], delay: Duration) { schedule(voices, delay) }
}

fn open_audio() {
  if @audio is none and window.supports("AudioContext") {
    opened = AudioContext()
    @audio = opened
    @room = Hall(opened)
  }

  resume()
}

fn synthesize(voices: [Voice]) {
  if edit @room is some(open) {
    for voice in voices { open.prepare(voice) }
  }
}

fn schedule(voices: [Voice], delay: Duration) {
  context = @audio else return

  // One beat may wait, beside the card that woke the choir. Any more would all sound at once.
  if context.state == :running {
    @waiting.clear()
  } else {
    sound = if delay == 0s { Sound.picked_card } else { Sound.beat }
    if @waiting.has(sound) { return }
    @waiting.push(sound)
  }

  time = context.current_time + delay.float_seconds()
  if edit @room is some(open) {
    for voice in voices { open.sing(voice, time) }
  }
}

action resume() {
  restart if running

  if @audio is some(context) and context.state != :running { await context.resume() }
}
