// One pitch of the instrument: a tone like a rubbed glass, and a chime for when the beam arrives.
import math { tau }

const lowest_frequency = 130.8128  // The C below middle C, in hertz.
const silence = 0.0001

pub fn frequency_of(pitch: Int) -> F64 { lowest_frequency * (F64(pitch) / 12.0).exp2() }

// The wave is a point that goes round a circle, which is cheaper than a sine for every sample.
// `held` and `struck` are the levels that `level` and `chime` are gliding toward.
pub type Voice {
  turn_sin: F64,
  turn_cos: F64,
  glide: F64,
  attack: F64,
  decay: F64,
  brightness: F64,
  pan: F64,
  sin: F64 = 0.0,
  cos: F64 = 1.0,
  pub readonly held: F64 = 0.0,
  level: F64 = 0.0,
  pub readonly struck: F64 = 0.0,
  chime: F64 = 0.0,
}

pub fn Voice.new(pitch: Int, rate: F64) -> Voice {
  claim identical(result.held, 0.0)

  angle = tau * frequency_of(pitch) / rate
  Voice {
    turn_sin: angle.sin(),
    turn_cos: angle.cos(),
    glide: 1.0 / (0.05 * rate),
    attack: 1.0 / (0.003 * rate),
    decay: 1.0 - 1.0 / (0.3 * rate),
    // Small speakers can't play the low notes, so those get more overtones.
    brightness: 0.5 * (F64(-pitch) / 14.0).exp2(),
    // Going by fifths puts notes that are close in pitch on different sides.
    pan: 0.3 + 0.4 * F64(pitch * 7 % 12) / 11.0,
  }
}

pub fn Voice.hold(edit self, level: F64) { @held = level }

pub fn Voice.strike(edit self, level: F64) { @struck = max(@struck, level) }

// Adds its sound to a block of left and right samples.
pub fn Voice.add_to(edit self, edit block: [F32]) {
  if @held + @level + @struck + @chime < silence { return }
  for i in 0..block.size by 2 {
    sample = @next_sample()
    block[i] += F32(sample * (1.0 - @pan))
    block[i + 1] += F32(sample * @pan)
  }
}

fn Voice.next_sample(edit self) -> F64 {
  (@sin, @cos) = (@sin * @turn_cos + @cos * @turn_sin, @cos * @turn_cos - @sin * @turn_sin)
  @level += (@held - @level) * @glide
  @chime += (@struck - @chime) * @attack
  @struck *= @decay

  // These are the sines of two, three and four times the angle.
  second = 2.0 * @sin * @cos
  third = @sin * (3.0 - 4.0 * @sin * @sin)
  fourth = 2.0 * second * (1.0 - 2.0 * @sin * @sin)
  @level * (@sin + @brightness * (second + 0.4 * third))
    + @chime * (@sin + 0.3 * second + 2.0 * @chime * fourth)
}
