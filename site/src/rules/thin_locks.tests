// Cuts that leave a locked pane so thin that its lock would pass to a neighbor.
import random
import ../counting { numbers_below }
import ../geometry/grid { Point }
import ../geometry/layout { Layout }
import ../geometry/pane { Pane }
import ../geometry/patterns { Pattern }
import ../geometry/stroke { Guides, lines_from }
import ../geometry/symmetry { Symmetry }
import ../geometry/vector { Vector, vector_to }
import ./glazing { glaze }
import ./notes { Scale }
import ./refit { refitted }

// The share of a pane's glass that's inside another outline, by counting points one at a time.
fn share_inside(pane: Pane, other: Pane) -> F64 {
  (xs, ys) = (pane.edges.map(edge => edge.from.x), pane.edges.map(edge => edge.from.y))
  var points = List<Point>()
  for x in (xs.min() else 0)..(xs.max() else 0) by 3 {
    for y in (ys.min() else 0)..(ys.max() else 0) by 3 {
      if pane.holds(Point { x, y }) { points.push(Point { x, y }) }
    }
  }

  F64(points.count(point => other.holds(point))) / F64(points.size)
}

// A hand that goes to and fro round a spot, and so leaves glass that's too thin to keep.
fn shading_round(spot: Vector, edit rng: random.Rng) -> List<Vector> {
  (reach, turns) = (40.0 + 120.0 * rng.float(), rng.float())
  List.filled_by(2 + rng.below(12), i => {
    spot
      + Vector { x: if i % 2 == 0 { -reach } else { reach }, y: 60.0 * (rng.float() - 0.5) }.turned(
        turns
      )
  })
}

test "a cut is refused just when it would pass a lock on to other glass" {
  set_time_limit(120s)
  pattern = Pattern.all[each(0..3)]
  unlocked = glaze(pattern.leadwork(), Scale.morning.palette(), 1)
  (lead, panes) = (copy unlocked.layout.leadwork, copy unlocked.layout.panes)
  smallest = numbers_below(panes.size).sorted_by(i => panes[i].area())[..12].list()
  var rng = random.new(1), refusals = 0
  for _ in 0..60 {
    pane = smallest[rng.below(smallest.size)]
    heart = unlocked.layout.hearts[pane]
    var glass = copy unlocked
    glass.set_lock(pane, true)
    trail = shading_round(vector_to(heart), edit rng)
    changed = lead.with_lines(lines_from(trail, :freehand, Symmetry {}, Guides(lead)))
    layout = Layout(changed)
    heir = layout.pane_at(heart) else panic("the panes fill the window")
    share = share_inside(layout.panes[heir], panes[pane])

    // The two ways of measuring may differ a little.
    after = refitted(glass, changed, 1, change: :cut) catch _ {
      expect share < 0.55
      refusals += 1
      continue
    }

    expect share > 0.45 and after.locked_panes() == [heir]
  }

  expect 0 < refusals < 30
}
