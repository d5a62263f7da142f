// Graphs for other tests to use.
import ./graph { Graph }

pub fn graph_of(size: Size, pairs: [(Int, Int)]) -> Graph {
  var graph = Graph(size)
  for (a, b) in pairs { graph.join(a, b) }
  graph
}

// The faces of a dodecahedron. Each has five neighbors, which is the hard case for five colors.
pub fn dodecahedron() -> Graph {
  var pairs = List<(Int, Int)>()
  for i in 0..5 {
    (upper, next_upper) = (1 + i, 1 + (i + 1) % 5)
    (lower, next_lower) = (upper + 5, next_upper + 5)
    pairs.extend([(0, upper), (upper, next_upper), (upper, lower), (next_upper, lower)])
    pairs.extend([(lower, next_lower), (lower, 11)])
  }

  graph_of(12, pairs)
}
