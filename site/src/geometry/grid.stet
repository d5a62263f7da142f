// Points and edges on a grid of whole numbers, where every question about them has an exact answer.
// The window's center is at 0, 0, and y points down.

pub data Point { x: Int, y: Int }
pub Point is Ordered

pub data Edge { from: Point, to: Point }
pub Edge is Ordered

// The edge between two points, written in the same way whichever comes first.
pub fn edge_between(a: Point, b: Point) -> Edge {
  if a < b { Edge { from: a, to: b } } else { Edge { from: b, to: a } }
}

// The edges from each point to the next.
pub fn edges_along(points: [Point]) -> List<Edge> {
  var edges = List<Edge>()
  for i in 1..points.size {
    if points[i - 1] != points[i] { edges.push(edge_between(points[i - 1], points[i])) }
  }

  edges
}

// The edges of a polygon, each pointing the way that its corners go round.
pub fn edges_around(corners: [Point]) -> List<Edge> {
  List.filled_by(corners.size, i => Edge { from: corners[i], to: corners[(i + 1) % corners.size] })
}

pub fn Edge.dx(self) -> Int { @to.x - @from.x }
pub fn Edge.dy(self) -> Int { @to.y - @from.y }
pub fn Edge.length(self) -> F64 { F64(@dx()).hypot(F64(@dy())) }
pub fn Edge.reversed(self) -> Edge { Edge { from: @to, to: @from } }

// Positive for a point to the right of the edge as it's seen on the screen, and 0 for one in line.
pub fn Edge.side_of(self, point: Point) -> Int {
  @dx() * (point.y - @from.y) - @dy() * (point.x - @from.x)
}

// Whether the point is in the smallest upright box that holds the edge.
pub fn Edge.spans(self, point: Point) -> Bool {
  min(@from.x, @to.x) <= point.x <= max(@from.x, @to.x)
    and min(@from.y, @to.y) <= point.y <= max(@from.y, @to.y)
}

// Whether the point is on the edge, and is neither of its ends.
pub fn Edge.runs_over(self, point: Point) -> Bool {
  point != @from and point != @to and @spans(point) and @side_of(point) == 0
}

// The grid point that's nearest to where two edges cross. Edges that only touch don't cross.
pub fn Edge.crossing(self, other: Edge) -> Point? {
  (before, after) = (other.side_of(@from), other.side_of(@to))
  if not are_opposite(before, after) { return none }
  if not are_opposite(@side_of(other.from), @side_of(other.to)) { return none }
  (part, whole) = (before.abs(), before.abs() + after.abs())
  Point { x: @from.x + rounded(@dx() * part, whole), y: @from.y + rounded(@dy() * part, whole) }
}

fn are_opposite(a: Int, b: Int) -> Bool { (a < 0 and b > 0) or (a > 0 and b < 0) }

// A fraction, rounded to the nearest whole number. A half goes up.
fn rounded(numerator: Int, denominator: Int) -> Int {
  (2 * numerator + denominator).floor_div(2 * denominator)
}

// Whether some part of the edge would be rounded to this point. Those places make a square, which
// has its top left corner and none of the other three.
pub fn Edge.grazes(self, point: Point) -> Bool {
  if not @spans(point) { return false }
  offset = 2 * @side_of(point)
  offset.abs() < @dx().abs() + @dy().abs() or offset == @dx() - @dy()
}

// Whether a point is inside the closed loops that these edges make. A point on an edge counts as
// being just to its right or below it, so it belongs to only one of two panes that meet there.
pub fn encloses(edges: [Edge], point: Point) -> Bool {
  crossings = edges.count(edge => {
    (edge.from.y > point.y) != (edge.to.y > point.y) and edge.side_of(point) * edge.dy() > 0
  })

  crossings % 2 == 1
}

// Twice the area inside some closed loops. It's positive if they go clockwise on the screen.
pub fn doubled_area(edges: [Edge]) -> Int {
  edges.sum(edge => edge.from.x * edge.to.y - edge.to.x * edge.from.y)
}
