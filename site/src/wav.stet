// Writes a WAV file of 16-bit stereo sound.
const header_size = 44
const frame_size = 4

pub fn encode(left: [F32], right: [F32], sample_rate: u32) -> List<u8> {
  require left.size == right.size

  data_size = u32(left.size * frame_size)
  var file = List<u8>()
  file.extend("RIFF")
  file.put_le32(header_size - 8 + data_size)
  file.extend("WAVEfmt ")
  file.put_le32(16)  // This is the size of the format's description.
  file.put_le16(1)   // The samples aren't compressed.
  file.put_le16(2)   // There are two channels.
  file.put_le32(sample_rate)
  file.put_le32(sample_rate * frame_size)
  file.put_le16(frame_size)
  file.put_le16(16)  // Each sample has this many bits.
  file.extend("data")
  file.put_le32(data_size)
  for at in 0..left.size {
    file.put_le16(quantize(left[at]))
    file.put_le16(quantize(right[at]))
  }

  file
}

fn quantize(sample: F32) -> u16 {
  u16.wrap((F64(sample) * 32_767.0).round().to_int_clamped(-32_767, 32_767))
}

expect encode([1.5], [-1.0], 8000)[header_size..] == [0xff, 0x7f, 0x01, 0x80]
