// Graphs for other tests to use.
import ./graph { Graph }

pub fn graph_of(size: Size, pairs: [(Int, Int)]) -> Graph {
  var graph = Graph(size)
  for (a, b) in pairs { graph.join(a, b) }
  graph
}
