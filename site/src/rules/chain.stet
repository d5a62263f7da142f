// Chains of panes in two alternating colors, which mathematicians call Kempe chains. Swapping the
// two colors all along one never makes neighbors equal.
import ./graph { Graph }

// `panes` begins with the pane that was asked about, and spreads outward from it. `parents` says
// for each one the position in `panes` of the neighbor by which it was reached.
pub data Chain { panes: List<Int>, parents: List<Int> }

// Each of these panes has one of the two colors.
pub spec fn has_only<T: Equal>(colors: [T], panes: [Int], a: T, b: T) -> Bool {
  every pane in panes {
    0 <= pane < colors.size and (colors[pane] == a or colors[pane] == b)
  }
}

// None of `others` that has one of the two colors is left out of `panes`.
pub spec fn takes_in<T: Equal>(colors: [T], panes: [Int], others: [Int], a: T, b: T) -> Bool {
  every other in others {
    if 0 <= other < colors.size and (colors[other] == a or colors[other] == b) { panes.has(other) }
  }
}

// The chain is in one piece, since each pane after the first shares an edge with an earlier one.
pub spec fn is_connected(graph: Graph, panes: [Int], parents: [Int]) -> Bool {
  parents.size == panes.size and every i in 1..panes.size {
    0 <= parents[i] < i and graph.touches(panes[parents[i]], panes[i])
  }
}

// All the panes that can be reached from `start` through its own color and `wanted`.
pub fn chain_from<T: Equal>(graph: Graph, colors: [T], start: Int, wanted: T) -> Chain {
  require colors.size == graph.size() and 0 <= start < graph.size()
  claim result.panes.first() == start
  claim has_only(colors, result.panes, colors[start], wanted)
  claim every pane in result.panes {
    takes_in(colors, result.panes, graph.neighbors[pane], colors[start], wanted)
  }

  claim is_connected(graph, result.panes, result.parents)

  own = colors[start]
  var panes: List<Int> = [start], parents: List<Int> = [0], done = 0
  while done < panes.size {
    // The panes that are done have had all their neighbors of the two colors brought in.
    invariant every i in 0..done {
      takes_in(colors, panes, graph.neighbors[panes[i]], own, wanted)
    }

    pane = panes[done]
    for at, other in graph.neighbors[pane] {
      invariant takes_in(colors, panes, graph.neighbors[pane][..at], own, wanted)

      if (colors[other] == own or colors[other] == wanted) and not panes.has(other) {
        panes.push(other)
        parents.push(done)
      }
    }

    done += 1
  }

  Chain { panes, parents }
}

// Exchanges `a` and `b` on the given panes.
pub fn swapped<T: Equal + Copy>(colors: [T], panes: [Int], a: T, b: T) -> List<T> {
  claim result.size == colors.size
  claim every pane, color in colors {
    result[pane] == if not panes.has(pane) { color } else if color == a { b } else { a }
  }

  var out = List<T>()
  for pane, color in colors {
    out.push(if not panes.has(pane) { color } else if color == a { b } else { a })
  }

  out
}

// How many steps each pane of the chain is from the first.
pub fn Chain.distances(self) -> List<Int> {
  var distances = List<Int>()
  for i, parent in @parents {
    distances.push(if i == 0 { 0 } else { distances[parent] + 1 })
  }

  distances
}
