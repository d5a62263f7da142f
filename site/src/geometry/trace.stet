// Finds the panes that a set of edges divides the plane into.
import ../counting { numbers_below }
import ./grid { Edge, Point, doubled_area, encloses }
import ./pane { Pane }

// The edges have to meet only at their ends. The same list always gives the same order of panes.
pub fn trace_panes(edges: [Edge]) -> List<Pane> {
  loops = walk_loops(edges)
  outlines = loops.filter(it => doubled_area(it) > 0)
  var panes = outlines.map(outline => Pane { edges: outline })

  // A loop that goes the other way is the outside of an island of lead, or of the whole window.
  for shore in loops {
    if doubled_area(shore) <= 0 and innermost_around(outlines, shore[0].from) is some(around) {
      panes[around].edges.extend(shore)
    }
  }

  panes
}

// The smallest outline that has the point inside it, and not on it.
fn innermost_around(outlines: [List<Edge>], point: Point) -> Int? {
  numbers_below(outlines.size)
    .filter(i => encloses(outlines[i], point) and outlines[i].all(edge => edge.from != point))
    .min_by(i => doubled_area(outlines[i]))
}

// Walks along both sides of every edge, always taking the sharpest right turn.
fn walk_loops(edges: [Edge]) -> List<List<Edge>> {
  both_ways = edges.flat_map(edge => [edge, edge.reversed()])
  next = right_turns(both_ways)
  var is_walked = List.filled(both_ways.size, false), loops = List<List<Edge>>()
  for start in 0..both_ways.size {
    var walk = List<Edge>(), at: Int = start
    while not is_walked[at] {
      is_walked[at] = true
      walk.push(both_ways[at])
      at = next[at]
    }

    if not walk.is_empty() { loops.push(walk) }
  }

  loops
}

// For each edge, the position of the one that turns most sharply right at its end. Edges come in
// pairs, so the reverse of the one at `i` is at `i ^ 1`.
fn right_turns(both_ways: [Edge]) -> List<Int> {
  var exits = Map<Point, List<Int>>()
  for i, edge in both_ways { exits.get_or_insert(edge.from, []).push(i) }
  var next = List.filled(both_ways.size, 0)
  for _, edit fan in exits {
    fan.sort_with((a, b) => is_earlier_clockwise(both_ways[a], both_ways[b]))
    for i, exit in fan { next[exit ^ 1] = fan[(i + fan.size - 1) % fan.size] }
  }

  next
}

// Compares the directions of two edges that leave the same point.
fn is_earlier_clockwise(a: Edge, b: Edge) -> Bool {
  (is_a_first_half, is_b_first_half) = (a.from < a.to, b.from < b.to)
  if is_a_first_half == is_b_first_half { a.side_of(b.to) > 0 } else { is_a_first_half }
}
