// An ear for tests.
import math { tau }

// How strong this frequency is in some samples, which fade in and out so that others don't leak in.
pub fn strength(samples: [F64], rate: F64, frequency: F64) -> F64 {
  var along = 0.0, across = 0.0
  for i, sample in samples {
    faded = sample * (1.0 - (tau * F64(i) / F64(samples.size)).cos())
    along += faded * (tau * frequency * F64(i) / rate).cos()
    across += faded * (tau * frequency * F64(i) / rate).sin()
  }

  2.0 * along.hypot(across) / F64(samples.size)
}
