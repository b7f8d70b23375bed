// Synthesizes one sung syllable. A buzz like that of the vocal folds passes through resonances like
// those of a mouth, which glide from the shape of the consonant to the shape of the vowel.
import math { tau }
import random
import ./music { Pitch, Singer, Voice, pitch_count }

pub const sample_rate = 32_000
const note_seconds = 0.62
const attack_seconds = 0.07
const release_seconds = 0.2
const glide_seconds = 0.12
const harmonics = 16

// Every note is brought to this average level, so that no layer hides another.
const loudness = 0.1

// The first six notes of B major, in hertz.
fn frequency(pitch: Pitch) -> F64 {
  semitones = [0.0, 2.0, 4.0, 5.0, 7.0, 9.0][pitch]
  246.94 * 2.0.pow(semitones / 12.0)
}

// `consonant` and `vowel` are the mouth's three lowest resonances, in hertz. `hiss` is how much
// noise the consonant has.
data Syllable { consonant: [F64; 3], vowel: [F64; 3], hiss: F64 = 0.0 }

const oh = [450.0, 820.0, 2750.0]
const eh = [480.0, 1900.0, 2650.0]
const ee = [340.0, 2250.0, 2950.0]
const ah = [760.0, 1200.0, 2750.0]

table syllable_for(pitch: Pitch) -> Syllable {
  0    => Syllable { consonant: [230.0, 1700.0, 2700.0], vowel: oh, hiss: 0.01 }
  1    => Syllable { consonant: [340.0, 1100.0, 1500.0], vowel: eh }
  2    => Syllable { consonant: [220.0, 1000.0, 2200.0], vowel: ee }
  3    => Syllable { consonant: [400.0, 1050.0, 2300.0], vowel: ah, hiss: 0.015 }
  4    => Syllable { consonant: [320.0, 1450.0, 2700.0], vowel: oh, hiss: 0.035 }
  else => Syllable { consonant: [300.0, 1150.0, 2900.0], vowel: ah }
}

// A larger `size` lowers the resonances, and a higher `softness` weakens the upper harmonics. Each
// singer has their own vibrato, which makes a unison shimmer. None of them is detuned, since two
// that drifted out of step would cancel each other.
data Throat { size: F64, softness: F64, vibrato_rate: F64 }

table throat_of(singer: Singer) -> Throat {
  0    => Throat { size: 0.97, softness: 1.5, vibrato_rate: 5.2 }
  1    => Throat { size: 1.14, softness: 1.2, vibrato_rate: 4.7 }
  2    => Throat { size: 0.9, softness: 1.6, vibrato_rate: 5.8 }
  3    => Throat { size: 1.07, softness: 1.3, vibrato_rate: 5.0 }
  4    => Throat { size: 1.0, softness: 1.7, vibrato_rate: 5.5 }
  else => Throat { size: 0.87, softness: 1.7, vibrato_rate: 6.1 }
}

pub fn synthesize(voice: Voice) -> List<F32> {
  tone = voiced(voice)
  gain = loudness / (tone.sum(sample => sample * sample) / F64(tone.size)).sqrt()
  noise = hiss(voice, tone.size)
  List.filled_by(tone.size, at => F32(tone[at] * gain + noise[at]))
}

fn voiced(voice: Voice) -> List<F64> {
  (throat, syllable) = (throat_of(voice.singer), syllable_for(voice.pitch))
  hertz = frequency(voice.pitch)
  levels = List.filled_by(harmonics, at => F64(at + 1).pow(-throat.softness))
  var mouth = [Resonator {}; 4], phase = 0.0, samples = List<F64>()
  for at in 0..sample_count(note_seconds) {
    time = seconds_at(at)
    vibrato = 0.009 * ease(time / 0.35) * (tau * throat.vibrato_rate * time).sin()
    phase += tau * hertz * (1.0 + vibrato) / F64(sample_rate)
    var sample = buzz(phase, levels)
    for index in 0..mouth.size {
      sample = mouth[index].ring(sample, syllable.resonance(index, time) / throat.size)
    }

    samples.push(
      sample * ease(time / attack_seconds) * ease((note_seconds - time) / release_seconds)
    )
  }

  samples
}

// A fourth resonance stays put, and gives the voice its ring.
fn Syllable.resonance(self, index: Int, time: F64) -> F64 {
  start = @consonant.get(index) else return 3600.0
  start + (@vowel[index] - start) * ease(time / glide_seconds)
}

// Adds up the harmonics. Each one's sine follows from the two before it, which saves calling `sin`.
fn buzz(phase: F64, levels: [F64]) -> F64 {
  factor = 2.0 * phase.cos()
  var previous = 0.0, sine = phase.sin(), sum = 0.0
  for level in levels {
    sum += level * sine
    (previous, sine) = (sine, factor * sine - previous)
  }

  sum
}

// A puff of noise at the start of the note. Taking differences leaves just its high part.
fn hiss(voice: Voice, count: Size) -> List<F64> {
  var rng = random.new(voice.singer * pitch_count + voice.pitch)
  white = List.filled_by(count + 1, _ => rng.float())
  level = syllable_for(voice.pitch).hiss
  List.filled_by(count, at => {
    time = seconds_at(at)
    (white[at + 1] - white[at]) * level * ease(time / 0.015) * ease(1.0 - time / 0.09)
  })
}

// A two-pole filter, with its last two outputs.
type Resonator { last: F64 = 0.0, before_last: F64 = 0.0 }

fn Resonator.ring(edit self, input: F64, hertz: F64) -> F64 {
  bandwidth = 90.0 + hertz * 0.04
  radius = (-0.5 * tau * bandwidth / F64(sample_rate)).exp()
  (pull, drag) = (2.0 * radius * (tau * hertz / F64(sample_rate)).cos(), radius * radius)
  output = (1.0 - pull + drag) * input + pull * @last - drag * @before_last
  (@before_last, @last) = (@last, output)
  output
}

// Rises smoothly from 0 to 1 as `progress` does, and is flat outside that range.
fn ease(progress: F64) -> F64 {
  part = progress.clamp(0.0, 1.0)
  part * part * (3.0 - 2.0 * part)
}

fn seconds_at(sample: Int) -> F64 { F64(sample) / F64(sample_rate) }

pub fn sample_count(seconds: F64) -> Int {
  (seconds * F64(sample_rate)).round().to_int() else panic("a sound's length is finite")
}
