// What the beam touches as it goes round. It's a ray from the center, and it knows nothing of
// notes.
import ./grid { Edge }
import ./pane { Pane }
import ./vector { Vector, polar, vector_to }

// The beam is measured at every half a degree.
pub const steps_per_turn = 720

// `width` is the length of beam that lies on the pane.
pub data Touch { pane: Int, width: Int }

// The step that the beam is in, after that many turns.
pub fn step_at(turns: F64) -> Int {
  (turns.floor_mod(1.0) * F64(steps_per_turn)).to_int_clamped(0, steps_per_turn - 1)
}

// Each step is measured in its middle, so that the beam doesn't run along a spoke.
fn heading_at(step: Int) -> Vector { polar(1.0, (F64(step) + 0.5) / F64(steps_per_turn)) }

pub spec fn is_sweep_of(sweep: [List<Touch>], panes: [Pane]) -> Bool {
  sweep.size == steps_per_turn and every step, touches in sweep { lists(touches, panes, step) }
}

// These are all the panes that have some width at this step, once each, and with their own widths.
spec fn lists(touches: [Touch], panes: [Pane], step: Int) -> Bool {
  are_true = every touch in touches {
    0 <= touch.pane < panes.size
      and touch.width > 0
      and widths(panes[touch.pane]).get(step) == touch.width
  }

  are_all = every pane, shape in panes {
    if widths(shape).get(step) is some(width) and width > 0 { touches.has(Touch { pane, width }) }
  }

  are_true and are_all and every i in 1..touches.size { touches[i - 1].pane < touches[i].pane }
}

// For each step, the panes that the beam touches.
pub fn sweep_over(panes: [Pane]) -> List<List<Touch>> {
  claim is_sweep_of(result, panes)

  var sweep = List.filled(steps_per_turn, List<Touch>())
  for pane, shape in panes {
    for step, width in widths(shape) {
      if width > 0 { sweep[step].push(Touch { pane, width }) }
    }
  }

  sweep
}

// The beam's length on a pane is the distances at which it leaves, less those at which it enters.
fn widths(pane: Pane) -> List<Int> {
  claim result.size == steps_per_turn

  var lengths = List.filled(steps_per_turn, 0.0)
  for edge in pane.edges {
    leaving = vector_to(edge.from).cross(vector_to(edge.to))
    if leaving == 0.0 { continue }
    for step in steps_near(if leaving > 0.0 { edge } else { edge.reversed() }) {
      if Vector {}.reach(heading_at(step), edge) is some(distance) and distance > 0.0 {
        lengths[step] += distance * leaving.sign()
      }
    }
  }

  lengths.map(length => length.round().to_int_clamped())
}

// The steps from one end of a clockwise edge to the other.
fn steps_near(edge: Edge) -> List<Int> {
  (first, last) = (step_at(vector_to(edge.from).turns()), step_at(vector_to(edge.to).turns()))
  List.filled_by((last - first).floor_mod(steps_per_turn) + 1, i => (first + i) % steps_per_turn)
}
