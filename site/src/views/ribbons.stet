// The shape that each pane has in the piano roll. It runs along the steps at which the pane sounds,
// and is as thick as the pane is loud. It doesn't depend on the pane's note.
import ../audio/synth { loudness }
import ../geometry/layout { Layout }

const thickest = 18.0

// A pane sounds from `start`, with these widths at one step after another.
data Run { start: Int, widths: List<Int> }

pub fn ribbon_paths(layout: Layout) -> List<Text> {
  runs_of(layout).map(runs => runs.map(run => run.path()).join(""))
}

fn runs_of(layout: Layout) -> List<List<Run>> {
  var all = List.filled(layout.size(), List<Run>())
  for step, touches in layout.sweep {
    for touch in touches {
      edit runs = all[touch.pane]
      goes_on = runs.last() is some(last) and last.start + last.widths.size == step
      if not goes_on { runs.push(Run { start: step, widths: [] }) }
      runs[runs.size - 1].widths.push(touch.width)
    }
  }

  all
}

// Goes along the top, and back along the bottom.
fn Run.path(self) -> Text {
  halves = (@widths + @widths[@widths.size - 1..]).map(
    width => (loudness(width) * thickest / 2.0).to_fixed(1)
  )
  top = List.filled_by(halves.size, i => "{@start + i} -{halves[i]}")
  bottom = List.filled_by(halves.size, i => "{@start + i} {halves[i]}")
  "M{(top + bottom.reversed()).join("L")}"
}
