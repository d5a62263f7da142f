// Turns edges that cross into edges that meet only at their ends, by snap rounding. Each crossing
// moves to the nearest grid point, and every edge that grazes that point is bent to go through it.
// No edge moves by as much as one unit, and the bending is known never to make a new crossing.
import ./grid { Edge, Point, edge_between, edges_along }

// The ends of all the edges and the places where they cross, in order.
pub fn junctions_of(edges: [Edge]) -> List<Point> {
  var points = Set<Point>()
  for edge in edges { points.extend([edge.from, edge.to]) }
  each_nearby_pair(edges, (a, b) => if a.crossing(b) is some(point) { points.add(point) })
  points.into_list().sorted()
}

// Breaks each edge at the junctions that it grazes. Pieces that end up in the same place become
// one.
pub fn snap_to(edges: [Edge], junctions: [Point]) -> List<Edge> {
  var pieces = Set<Edge>()
  for edge in edges {
    first = junctions.partition_point(point => point.x < min(edge.from.x, edge.to.x))
    end = junctions.partition_point(point => point.x <= max(edge.from.x, edge.to.x))
    var stops = junctions[first..end].filter(point => edge.grazes(point))
    stops.sort_by(point => point.x * edge.dx() + point.y * edge.dy())
    pieces.extend(edges_along(stops))
  }

  pieces.into_list().sorted()
}

// Whether the edges are all different, and meet only at their ends.
pub fn is_flat(edges: [Edge]) -> Bool {
  var is_clear = edges.all(edge => edge.from != edge.to)
  each_nearby_pair(edges, (a, b) => if collide(a, b) { is_clear = false })
  is_clear
}

fn collide(a: Edge, b: Edge) -> Bool {
  a == b
    or a.crossing(b) is not none
    or a.runs_over(b.from)
    or a.runs_over(b.to)
    or b.runs_over(a.from)
    or b.runs_over(a.to)
}

// Visits each pair of edges that overlap from left to right, since no others can meet.
fn each_nearby_pair(edges: [Edge], visit: fn(Edge, Edge)) {
  ordered = edges.map(edge => edge_between(edge.from, edge.to)).sorted()
  for i, edge in ordered {
    for other in ordered[i + 1..] {
      if other.from.x > edge.to.x { break }
      visit(edge, other)
    }
  }
}
