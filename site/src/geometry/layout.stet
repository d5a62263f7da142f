// A window before it's colored: its lead, its panes, their neighbors, and when the beam is on each.
import ../rules/graph { Graph }
import ./grid { Edge, Point }
import ./leadwork { Leadwork }
import ./pane { Pane }
import ./sweep { Touch, is_sweep_of, sweep_over }
import ./trace { trace_panes }

// Two panes share an edge if one's outline runs back along a piece of the other's. A corner in
// common isn't enough.
pub spec fn share_an_edge(a: Pane, b: Pane) -> Bool { runs_back_along(a.edges, b) }

spec fn runs_back_along(edges: [Edge], pane: Pane) -> Bool {
  any edge in edges { pane.edges.has(Edge { from: edge.to, to: edge.from }) }
}

pub type Layout {
  pub readonly leadwork: Leadwork,
  pub readonly panes: List<Pane>,
  pub readonly hearts: List<Point>,
  pub readonly distances: List<Int>,
  pub readonly graph: Graph,
  pub readonly sweep: List<List<Touch>>,
}
  claim @hearts.size == @panes.size
    and @distances.size == @panes.size
    and @graph.size() == @panes.size
  claim is_sweep_of(@sweep, @panes)
  // The graph joins all the panes that share an edge, and no others.
  claim every a in 0..@panes.size {
    every b in 0..@panes.size {
      @graph.touches(a, b) == (a != b and share_an_edge(@panes[a], @panes[b]))
    }
  }

pub fn Layout.new(take leadwork: Leadwork) -> Layout {
  panes = trace_panes(leadwork.edges())
  hearts = panes.map(pane => pane.heart())
  distances = panes.map(pane => pane.distance())
  Layout {
    leadwork,
    hearts,
    distances,
    graph: neighbors_of(panes),
    sweep: sweep_over(panes),
    panes,
  }
}

pub fn Layout.size(self) -> Size { @panes.size }

pub fn Layout.pane_at(self, point: Point) -> Int? { @panes.find_where(pane => pane.holds(point)) }

fn neighbors_of(panes: [Pane]) -> Graph {
  claim result.size() == panes.size
  claim every a in 0..panes.size {
    every b in 0..panes.size {
      result.touches(a, b) == (a != b and share_an_edge(panes[a], panes[b]))
    }
  }

  owners = owners_of(panes)
  var graph = Graph(panes.size)
  for a, pane in panes {
    invariant every x in 0..panes.size {
      every y in 0..panes.size {
        graph.touches(x, y) == (x != y and (x < a or y < a) and share_an_edge(panes[x], panes[y]))
      }
    }

    others = panes_bordering(pane, owners, panes)

    graph.join_all(a, others)
  }

  graph
}

// The panes that have one of this pane's edges, reversed.
fn panes_bordering(pane: Pane, owners: Map<Edge, List<Int>>, panes: [Pane]) -> List<Int> {
  proved require lists_owners(owners, panes)
  claim every b: Int {
    result.has(b) == (0 <= b < panes.size and share_an_edge(pane, panes[b]))
  }

  var found = List<Int>()
  for at, edge in pane.edges {
    invariant every b: Int {
      found.has(b) == (0 <= b < panes.size and runs_back_along(pane.edges[..at], panes[b]))
    }

    if owners.get(edge.reversed()) is some(others) { found.extend(others) }
  }

  found
}

// The panes that have each edge in their outline.
fn owners_of(panes: [Pane]) -> Map<Edge, List<Int>> {
  claim lists_owners(result, panes)

  var owners = Map<Edge, List<Int>>()
  for i, pane in panes {
    spec earlier = owners
    for at, edge in pane.edges {
      invariant every e: Edge {
        every p: Int {
          is_owner(owners, e, p)
            == (is_owner(earlier, e, p) or (p == i and pane.edges[..at].has(e)))
        }
      }

      owners.get_or_insert(edge, []).push(i)
    }
  }

  owners
}

spec fn lists_owners(owners: Map<Edge, List<Int>>, panes: [Pane]) -> Bool {
  every edge: Edge {
    every i: Int {
      is_owner(owners, edge, i) == (0 <= i < panes.size and panes[i].edges.has(edge))
    }
  }
}

spec fn is_owner(owners: Map<Edge, List<Int>>, edge: Edge, pane: Int) -> Bool {
  owners.get(edge) is some(panes) and panes.has(pane)
}
