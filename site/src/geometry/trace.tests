import ./shapes { at, line }

fn square(reach: Int) -> List<Edge> {
  grid.edges_around([at(-reach, -reach), at(reach, -reach), at(reach, reach), at(-reach, reach)])
}

fn areas(edges: [Edge]) -> List<F64> { trace_panes(edges).map(pane => pane.area()).sorted() }

test "a diagonal cuts a square in two" {
  expect areas(square(10)) == [400.0]
  expect areas(square(10) + [line(-10, -10, 10, 10)]) == [200.0, 200.0]
}

test "an island is a hole in the pane just round it, and in no other" {
  expect areas(square(30) + square(10) + square(20)) == [400.0, 1200.0, 2000.0]
}

test "one lead from an island to the shore divides nothing, and a second does" {
  moat = square(10) + square(20) + [line(10, 10, 20, 20)]
  expect areas(moat) == [400.0, 1200.0]
  expect areas(moat + [line(10, -10, 20, -20)]) == [300.0, 400.0, 900.0]
}

test "the heart of a ring is in its glass, and a square's is at its center" {
  panes = trace_panes(square(100) + square(200)).sorted_by(pane => pane.area())
  expect panes[0].heart() == at(0, 0)
  expect panes[1].holds(panes[1].heart()) and not panes[0].holds(panes[1].heart())
}
