// Writes sound as a WAV file, with one channel of 16-bit samples.

const bytes_per_sample = 2
const uncompressed = 1

pub fn encode(samples: [F32], sample_rate: u16) -> List<u8> {
  sound_size = u32(samples.size * bytes_per_sample)
  var file = List<u8>()
  file.extend("RIFF")
  file.put_le32(36 + sound_size)  // This is the size of all that follows.
  file.extend("WAVEfmt ")
  file.put_le32(16)  // This is the size of the next six fields.
  file.put_le16(uncompressed)
  file.put_le16(1)
  file.put_le32(sample_rate)
  file.put_le32(u32(sample_rate) * bytes_per_sample)
  file.put_le16(bytes_per_sample)
  file.put_le16(8 * bytes_per_sample)
  file.extend("data")
  file.put_le32(sound_size)
  for sample in samples {
    file.put_le16(u16.wrap((F64(sample) * 32_767.0).round().to_int_clamped(-32_767, 32_767)))
  }

  file
}
