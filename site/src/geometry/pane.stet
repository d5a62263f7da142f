// The shape of one piece of glass.
import ./grid { Edge, Point, doubled_area, encloses }
import ./vector { Vector, vector_to }

// `edges` go clockwise round the outside, and then the other way round any holes. So a pane is
// always to the right of its own edges, and its neighbor has the same edge reversed.
pub data Pane { edges: List<Edge> }

pub fn Pane.area(self) -> F64 { F64(doubled_area(@edges)) / 2.0 }

pub fn Pane.holds(self, point: Point) -> Bool { encloses(@edges, point) }

// A point well inside the pane, where its label goes. The center of mass looks best, but in a ring
// or a crescent that's outside the glass.
pub fn Pane.heart(self) -> Point {
  roomiest = @row_middles().max_by(point => @clearance(point)) else panic("a pane has an inside")
  center = @center_of_mass().nearest_point()
  if @holds(center) and @clearance(center) > 0.7 * @clearance(roomiest) { center } else { roomiest }
}

fn Pane.clearance(self, point: Point) -> F64 {
  @edges.map(edge => vector_to(point).distance_to(edge)).min() else 0.0
}

pub fn Pane.center_of_mass(self) -> Vector {
  var moment = Vector {}
  for edge in @edges {
    (from, to) = (vector_to(edge.from), vector_to(edge.to))
    moment += (from + to) * from.cross(to)
  }

  moment / (6.0 * @area())
}

// How far the glass is from the window's center, as a root mean square.
pub fn Pane.distance(self) -> Int {
  moment = @edges.sum(edge => {
    (from, to) = (vector_to(edge.from), vector_to(edge.to))
    from.cross(to) * (from.dot(from) + from.dot(to) + to.dot(to))
  })

  (moment / (12.0 * @area())).sqrt().to_int_clamped()
}

// Whether over half of this pane's glass is inside the other's outline, as measured along rows.
pub fn Pane.lies_mostly_in(self, other: Pane) -> Bool {
  if self == other { return true }
  heights = @edges.map(edge => edge.from.y)
  var inside = 0.0, whole = 0.0
  for row in (heights.min() else 0)..(heights.max() else 0) by 4 {
    y = F64(row) + 0.5
    others = other.stretches_at(y)
    for (left, right) in @stretches_at(y) {
      whole += right - left
      inside += others.sum(((from, to)) => max(0.0, min(right, to) - max(left, from)))
    }
  }

  2.0 * inside > whole
}

// New lead bends the old by less than this, where they're rounded to the grid.
const largest_bend = 2.0

// Whether this pane's outline runs only where the other's does. A lead that has this pane on both
// sides, such as one from an island to the rim, is no part of its outline.
pub fn Pane.keeps_to_outline_of(self, other: Pane) -> Bool {
  if self == other { return true }
  (own, others) = (Set.of(@edges), Set.of(other.edges))
  @edges.filter(edge => not others.has(edge) and not own.has(edge.reversed())).all(edge => {
    (from, to) = (vector_to(edge.from), vector_to(edge.to))
    [from, (from + to) / 2.0, to].all(spot => {
      other.edges.any(near => spot.distance_to(near) < largest_bend)
    })
  })
}

// The left and right ends of each stretch of glass along a row.
fn Pane.stretches_at(self, y: F64) -> List<(F64, F64)> {
  crossings = @edges.filter_map(edge => Vector { y }.reach(Vector { x: 1.0 }, edge)).sorted()
  crossings.chunks(2).map(pair => (pair[0], pair[1]))
}

// The middle of each stretch of glass along a few rows across the pane.
fn Pane.row_middles(self) -> List<Point> {
  rows = 9
  heights = @edges.map(edge => F64(edge.from.y))
  (top, bottom) = (heights.min() else 0.0, heights.max() else 0.0)
  var middles = List<Point>()
  for row in 0..rows {
    y = top + (bottom - top) * (F64(row) + 0.5) / F64(rows)
    for (left, right) in @stretches_at(y) {
      middles.push(Vector { x: (left + right) / 2.0, y }.nearest_point())
    }
  }

  middles
}
