// The echo of a stone room: a few delay lines, each of which feeds all the others.

const delays_in_seconds = [0.0437, 0.0531, 0.0673, 0.0797, 0.0971, 0.1139]
const seconds_to_die_away = 2.6
const wetness = 0.08

type DelayLine { samples: List<F64>, feedback: F64, at: Int = 0, output: F64 = 0.0 }

pub type Reverb { lines: List<DelayLine> }

pub fn Reverb.new(rate: F64) -> Reverb {
  lines = delays_in_seconds.map(seconds => DelayLine {
    samples: List.filled((seconds * rate).to_int_clamped(1, 100_000), 0.0),
    feedback: 0.001.pow(seconds / seconds_to_die_away),
  })

  Reverb { lines }
}

// Adds the echo to a block of left and right samples.
pub fn Reverb.apply(edit self, edit block: [F32]) {
  for i in 0..block.size by 2 {
    // The tiny offset keeps a dying echo out of the subnormal numbers, which are slow.
    dry = F64(block[i] + block[i + 1]) / 2.0 + 1e-18
    var total = 0.0
    for edit line in @lines {
      // Following the line only part of the way dulls the high notes, as walls do.
      line.output += 0.45 * (line.samples[line.at] * line.feedback - line.output)
      total += line.output
    }

    // This mix is a reflection, so it neither adds energy nor takes any.
    shared = total * 2.0 / F64(@lines.size)
    for number, edit line in @lines {
      line.samples[line.at] = line.output - shared + (if number % 3 == 0 { -dry } else { dry })
      line.at = (line.at + 1) % line.samples.size
      block[i + number % 2] += F32(line.output * wetness)
    }
  }
}
