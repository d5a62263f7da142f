import ../geometry/curves { circle }
import ../geometry/layout { Layout }
import ../geometry/leadwork { Leadwork }
import ../geometry/sweep { step_at }
import ../geometry/vector { Vector }
import ./notes { Note, Scale }
import ./windows { stripe, striped }

fn pitches_and_widths(glass: Glass, turns: F64) -> List<(Int, Int)> {
  score_of(Piece(glass)).chord_at(0, step_at(turns)).map(tone => (tone.pitch, tone.width)).sorted()
}

test "the beam sounds each pane that it crosses, and each ring is an octave further up" {
  rings = Leadwork().with_lines([circle(Vector {}, 400.0), circle(Vector {}, 750.0)])
  layout = Frozen.of(Layout(rings))
  notes = layout.distances.map(distance => if 400 < distance < 750 { Note.g } else { Note.d })
  glass = Glass.of(layout, Scale.morning.palette(), notes, [false; 3]) else panic("G is between Ds")
  expect pitches_and_widths(glass, 0.25) == [(2, 400), (12 + 7, 350), (24 + 2, 250)]
}

test "a recoloring gives a new tune over the same rhythm" {
  var glass = striped([:c, :g, :d, :e, :d])
  expect pitches_and_widths(glass, 0.25) == [(12 + 2, 200), (12 + 4, 400), (24 + 2, 400)]
  _ = glass.recolor(stripe(glass, 2), :e)
  expect pitches_and_widths(glass, 0.25) == [(12 + 2, 400), (12 + 4, 200), (24 + 4, 400)]
}
