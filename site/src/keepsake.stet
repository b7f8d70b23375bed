// Saves the song as a sound file.
import browser
import ./conductor { beat_time }
import ./hall { Hall, echo_seconds }
import ./music { Layer }
import ./notice
import ./session
import ./song
import ./voice { sample_count, sample_rate }
import ./wav

pub fn save_song(layers: [Layer]) {
  if not window.supports("OfflineAudioContext") {
    return notice.show("This browser can't make a sound file.", tone: :error)
  }

  sound = await perform(layers).start_rendering()
  bytes =
    wav.encode(sound.get_channel_data(0).list(), sound.get_channel_data(1).list(), sample_rate)
  Files.download(Files.from_bytes("{song.title(layers)}.wav", "audio/wav", bytes))
  session.note_saved_song(layers)
}

fn perform(layers: [Layer]) -> OfflineAudioContext {
  beats = song.length_in_beats(layers)
  seconds = (beat_time * beats).float_seconds() + echo_seconds
  context = OfflineAudioContext(2, sample_count(seconds), sample_rate)
  var room = Hall(context)
  for step in 0..beats {
    for sung in song.voices_at(layers, step) { room.sing(sung, (beat_time * step).float_seconds()) }
  }

  context
}
