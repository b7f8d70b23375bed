// The page's way out to the loudspeaker. It's a port so that a test can listen in.
import browser
import ./hall { Hall }
import ./music { Voice }

pub port Speaker {
  // A browser allows sound only if this is called during a click or a key press.
  wake()
  sing(voices: [Voice], delay: Duration)
}

var audio: AudioContext? = none
var room: Hall? = none
var has_notes_waiting = false

pub data BrowserSpeaker {}

pub BrowserSpeaker is Speaker {
  fn wake(self) { open_audio() }
  fn sing(self, voices: [Voice], delay: Duration) { schedule(voices, delay) }
}

fn open_audio() {
  if @audio is none and window.supports("AudioContext") {
    opened = AudioContext()
    @audio = opened
    @room = Hall(opened)
  }

  resume()
}

fn schedule(voices: [Voice], delay: Duration) {
  context = @audio else return

  // One beat may wait for the audio clock to start. Any more would pile up and sound all at once.
  is_stopped = context.state != :running
  if is_stopped and @has_notes_waiting { return }
  @has_notes_waiting = is_stopped

  time = context.current_time + delay.float_seconds()
  if edit @room is some(open) {
    for voice in voices { open.sing(voice, time) }
  }
}

action resume() {
  restart if running

  if @audio is some(context) and context.state != :running { await context.resume() }
}
