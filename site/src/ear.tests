// Measures what's in a sound.
import math { tau }

// B3 up to G♯4, from a table of pitches.
const scale_hertz = [246.9, 277.2, 311.1, 329.6, 370.0, 415.3]

// How strongly each pitch of the scale sounds, in samples taken 32,000 times a second.
pub fn pitch_levels(samples: [F64]) -> List<F64> {
  scale_hertz.map(hertz => {
    var across = 0.0, up = 0.0
    for at, sample in samples {
      window = 1.0 - (tau * F64(at) / F64(samples.size)).cos()
      angle = tau * hertz * F64(at) / 32_000.0
      across += window * sample * angle.cos()
      up += window * sample * angle.sin()
    }

    2.0 * (across * across + up * up).sqrt() / F64(samples.size)
  })
}
