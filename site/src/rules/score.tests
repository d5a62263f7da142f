import ../geometry/sweep { step_at }
import ./windows { stripe, striped }

fn pitches_and_widths(glass: Glass, turns: F64) -> List<(Int, Int)> {
  score_of(glass)[step_at(turns)].map(tone => (tone.pitch, tone.width)).sorted()
}

test "at three o'clock the beam sounds three stripes, each an octave further up" {
  // The stripes' hearts are 0, 400 and 765 from the center.
  expect pitches_and_widths(striped([:c, :g, :d, :e, :a]), 0.25)
    == [(2, 200), (12 + 4, 400), (24 + 9, 400)]
}

test "a recoloring gives a new tune over the same rhythm" {
  var glass = striped([:c, :g, :d, :e, :d])
  _ = glass.recolor(stripe(glass, 2), :e)
  expect pitches_and_widths(glass, 0.25) == [(4, 200), (12 + 2, 400), (24 + 4, 400)]
}
