import codec
import test_tabs { becomes_true }
import ./ear { pitch_levels }
import ./music { syllable }
import ./scenes { open_finale }

// The left and right channels, mixed, for the middle of one beat.
fn samples_of(file: [u8], step: Int) -> List<F64> {
  List.filled_by(10_000, at => {
    start = 44 + 4 * (step * 16_000 + 4_000 + at)
    (sample_at(file, start) + sample_at(file, start + 2)) / 2.0
  })
}

fn sample_at(file: [u8], at: Int) -> F64 {
  F64(i16.wrap(file.le16(at) else panic("the file is too short"))) / 32_767.0
}

// The notes that can be heard on each beat, in one turn of the loop. Echoes are too faint to count.
fn turn_of(file: [u8], turn: Int) -> Text {
  beats = List.filled_by(8, beat => {
    levels = pitch_levels(samples_of(file, turn * 8 + beat))
    [0, 1, 2, 3, 4, 5]
      .filter(pitch => levels[pitch] > 0.033)
      .map(pitch => syllable(pitch))
      .join(" ")
  })

  beats.join("|")
}

test "the saved file sounds the notes of the song" with test_tabs {
  set_time_limit(120s)
  tab = open_finale()
  tab.click("Save the song")
  expect becomes_true(60s, () => tab.downloads().size == 1)
  file = tab.downloads()[0]
  expect file.name.ends_with("for Five Shining Hands.wav")

  // Python's wave module writes this header for 26.2 seconds of such sound.
  expect codec.hex(file.body[..44])
    == "52494646242c330057415645666d74201000000001000200007d000000f401000400100064617461002c3300"
  expect turn_of(file.body, 0) == "do||mi||so||mi|"
  expect turn_of(file.body, 5) == "do so|re la|do mi|re|so|fa la|mi so|do mi so"
}
