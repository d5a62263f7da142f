// Every verse once as a WAV file, played by the same synthesizer as the page's own sound.
import ../rules/score { Score }
import ./synth { Beam, Synth }

const rate = 44_100
const frames_per_block = 100
const bytes_per_frame = 4

// The last chord's echo gets this long to die away.
const seconds_of_echo = 2

pub fn record(score: Score, turns_a_minute: Int) -> List<u8> {
  blocks = score.tunes.size * 60 * rate / (turns_a_minute * frames_per_block)
  echo_blocks = seconds_of_echo * rate / frames_per_block
  var file = header((blocks + echo_blocks) * frames_per_block * bytes_per_frame)
  var synth = Synth(F64(rate))
  synth.obey(:play(score))
  synth.obey(:aim(Beam { speed: F64(turns_a_minute) / 60.0, is_lit: true }))
  add_blocks(edit file, edit synth, blocks)
  synth.obey(:aim(Beam {}))
  add_blocks(edit file, edit synth, echo_blocks)
  file
}

fn add_blocks(edit file: List<u8>, edit synth: Synth, count: Int) {
  var block = List.filled(2 * frames_per_block, F32(0.0))
  for _ in 0..count {
    synth.fill(edit block)
    for sample in block {
      file.put_le16(u16.wrap((F64(sample) * 32767.0).round().to_int_clamped()))
    }
  }
}

// The samples are uncompressed, in two channels of 16 bits.
fn header(data_size: Int) -> List<u8> {
  (uncompressed, channels, bits) = (u16(1), u16(2), u16(16))
  var bytes = List<u8>()
  bytes.extend("RIFF")
  bytes.put_le32(u32(36 + data_size))
  bytes.extend("WAVEfmt ")
  bytes.put_le32(16)
  bytes.put_le16(uncompressed)
  bytes.put_le16(channels)
  bytes.put_le32(rate)
  bytes.put_le32(rate * bytes_per_frame)
  bytes.put_le16(bytes_per_frame)
  bytes.put_le16(bits)
  bytes.extend("data")
  bytes.put_le32(u32(data_size))
  bytes
}
