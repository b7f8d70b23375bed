// Puts the singers' voices in a room, with the browser's Web Audio.
import browser
import random
import ./music { Voice, round_count }
import ./voice { sample_rate, synthesize }

pub const echo_seconds = 2.2
const echo_level = 0.8
const volume = 0.7

// `notes` keeps each note once it has been synthesized.
pub type Hall { context: BaseAudioContext, stage: GainNode, notes: Map<Voice, AudioBuffer> }

pub fn Hall.new(context: BaseAudioContext) -> Hall {
  stage = GainNode(context, gain: volume)
  limiter = DynamicsCompressorNode(context, threshold: -10, knee: 6, ratio: 12)
  echo = ConvolverNode(context, buffer: echo_of_a_clap(context))
  stage.connect(limiter)
  stage.connect(echo).connect(GainNode(context, gain: echo_level)).connect(limiter)
  limiter.connect(context.destination)
  Hall { context, stage, notes: Map() }
}

// Returns the note, which is slow to make the first time.
pub fn Hall.prepare(edit self, sung: Voice) -> ignorable AudioBuffer {
  buffer = @notes.get(sung) else recording_of(sung)
  @notes[sung] = buffer
  buffer
}

// `time` is in seconds, on the context's clock. Each singer is heard from where they're drawn.
pub fn Hall.sing(edit self, sung: Voice, time: F64) {
  buffer = @prepare(sung)
  side = F64(sung.singer) / F64(round_count - 1) - 0.5
  source = AudioBufferSourceNode(@context, buffer: buffer)
  source.connect(StereoPannerNode(@context, pan: side)).connect(@stage)
  source.start(time)
}

fn recording_of(sung: Voice) -> AudioBuffer {
  samples = synthesize(sung)
  buffer = AudioBuffer(length: samples.size, sample_rate: sample_rate)
  buffer.copy_to_channel(samples, 0)
  buffer
}

// Noise that dies away, and differs in each ear, sounds like a stone room.
fn echo_of_a_clap(context: BaseAudioContext) -> AudioBuffer {
  length = (context.sample_rate * echo_seconds).to_int_clamped(1, 10_000_000)
  buffer = context.create_buffer(2, length, context.sample_rate)
  var rng = random.new(0)
  for ear in 0..2 {
    noise = List.filled_by(length, at => F32(rng.normal() * (-7.0 * F64(at) / F64(length)).exp()))
    buffer.copy_to_channel(noise, ear)
  }

  buffer
}
