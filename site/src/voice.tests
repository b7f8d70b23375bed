import ./ear { pitch_levels }

test "every singer sings every note in tune, without clipping or a click" {
  (singer, pitch) = (each(0..6), each(0..6))
  samples = synthesize(Voice { singer, pitch }).map(sample => F64(sample))
  for other, level in pitch_levels(samples) {
    expect if other == pitch { level > 0.03 } else { level < 0.003 }
  }

  expect samples.all(sample => sample.abs() < 0.5)
  expect samples[0].abs() < 0.001 and samples[samples.size - 1].abs() < 0.001
}

test "two singers in unison are louder than one, and don't cancel out" {
  pitch = each(0..6)
  notes = List.filled_by(6, singer => synthesize(Voice { singer, pitch }))
  for one in notes {
    for other in notes {
      both = List.filled_by(one.size, at => one[at] + other[at])
      expect both.sum(sample => sample * sample) > one.sum(sample => sample * sample)
    }
  }
}
