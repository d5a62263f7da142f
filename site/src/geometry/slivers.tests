import ./layout { Layout }
import ./leadwork { Leadwork }
import ./patterns { Pattern }
import ./shapes { at, scribbles, through }

// Walks along each lead as it's drawn, 12 wide, and looks at the glass that shows on its two sides.
// Gives the longest stretch over which those are two panes that aren't neighbors.
pub fn longest_false_edge(layout: Layout) -> F64 {
  var longest = 0.0
  for own, pane in layout.panes {
    var run = 0.0, last: Int? = none
    for edge in pane.edges {
      along = vector_to(edge.to) - vector_to(edge.from)
      outward = Vector { x: along.y, y: -along.x }.with_length(12.0)
      steps = (edge.length() / 20.0).ceil().to_int_clamped()
      for step in 0..steps {
        spot = vector_to(edge.from) + along * ((F64(step) + 0.5) / F64(steps)) + outward
        seen = layout.pane_at(spot.nearest_point())
        is_stranger = seen is some(other) and other != own and not layout.graph.touches(own, other)
        run = if is_stranger and seen == last { run + edge.length() / F64(steps) } else { 0.0 }
        (longest, last) = (max(longest, run), seen)
      }
    }
  }

  longest
}

test "two panes that a hidden tail would keep apart are made neighbors" {
  wedge = [through([(-1100, 0), (1100, 0)]), through([(-1100, 2), (-1000, 0), (1100, -63)])]
  layout = Layout(Leadwork().with_lines(wedge))
  expect layout.size() == 3
  expect layout.graph.touches(
    layout.pane_at(at(0, -500)) else -1,
    layout.pane_at(at(0, 500)) else -1,
  )
}

// An inner pane's outline begins at its leftmost corner, which here is halfway along the thin tip.
test "a thin tip is measured whole, even if the pane's outline begins in the middle of it" {
  outer = through([(0, -1100), (0, 0), (-3, 36), (0, 73), (20, 200), (20, 1100)])
  inner = through([(1100, -300), (0, 0), (4, 36), (14, 71), (200, 300), (1100, 300)])
  layout = Layout(Leadwork().with_lines([outer, inner, through([(20, 300), (200, 300)])]))
  expect layout.graph.touches(
    layout.pane_at(at(-500, 0)) else -1,
    layout.pane_at(at(500, 50)) else -1,
  )
}

test "panes across a crossing of thirty degrees still meet only at a point" {
  cross = [through([(-1100, 0), (1100, 0)]), through([(-1100, 635), (1100, -635)])]
  expect Layout(Leadwork().with_lines(cross)).graph.neighbors.map(it => it.size) == [2; 4]
}

test "in the patterns, panes that seem to share an edge are neighbors" {
  expect longest_false_edge(Layout(Pattern.all[each(0..4)].leadwork())) < 80.0
}

test "whatever is drawn, panes that seem to share an edge are neighbors" (
  strokes: List<List<(u8, u8)>>,
) {
  var work = Leadwork()
  for stroke in scribbles(strokes) { work = work.with_lines([stroke]) }
  expect longest_false_edge(Layout(work)) < 80.0
}
