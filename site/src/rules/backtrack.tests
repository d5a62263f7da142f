import ./graphs { dodecahedron, graph_of }

// Tries all 3^6 colorings.
fn has_coloring(graph: Graph, choices: [List<Int>]) -> Bool {
  for number in 0..729 {
    colors = List.filled_by(6, pane => number / 3.pow(pane) % 3)
    is_allowed = List.filled_by(6, pane => choices[pane].has(colors[pane])).all(it => it)
    if is_allowed and graph.is_proper(colors) { return true }
  }

  false
}

test "a small graph is decided as trying everything does" (pairs: List<(u8, u8)>, masks: [u8; 6]) {
  graph = graph_of(6, pairs.map(((a, b)) => (Int(a) % 6, Int(b) % 6)).filter(((a, b)) => a != b))
  choices = masks.map(mask => [0, 1, 2].filter(color => ((7 - Int(mask) % 7) >> color) & 1 == 1))
  expect (search(graph, choices) is not none) == has_coloring(graph, choices)
}

test "a pane's first choice is kept when it can be" {
  expect search(graph_of(3, [(0, 1), (1, 2)]), [[2, 1], [1, 2], [3, 1]]) == some([2, 1, 3])
}

test "a dodecahedron needs four colors, and the search gives up if it hasn't the patience to see so" {
  three: List<List<Int>> = List.filled(12, [0, 1, 2])
  expect search(dodecahedron(), List.filled(12, [0, 1, 2, 3].list())) is not none
  expect search(dodecahedron(), three) is none
  expect search(dodecahedron(), three, patience: 3) fails GaveUp {}
}

test "easy panes don't multiply the dead ends of a knot that's elsewhere" {
  knot = graph_of(43, [(40, 41), (41, 42), (42, 40)])
  expect search(knot, List.filled(43, [0, 1].list()), patience: 4) is none
}
