// Curves to make lead from, each as a list of points with straight pieces between them.
import ./vector { Vector, polar }

pub type Line = List<Vector>

// The number of corners is a multiple of 24, so that spokes at the usual angles end on corners.
pub fn circle(center: Vector, radius: F64) -> Line {
  corners = if radius < 100.0 { 24 } else if radius < 400.0 { 48 } else { 96 }
  List.filled_by(corners + 1, i => center + polar(radius, F64(i % corners) / F64(corners)))
}

// A curve that leans toward `control` on its way.
pub fn bow(from: Vector, control: Vector, to: Vector) -> Line {
  pieces = 12
  List.filled_by(pieces + 1, i => {
    t = F64(i) / F64(pieces)
    from * ((1.0 - t) * (1.0 - t)) + control * (2.0 * t * (1.0 - t)) + to * (t * t)
  })
}

pub fn spoke(from: F64, to: F64, turns: F64) -> Line { [polar(from, turns), polar(to, turns)] }

// The line's reflection from left to right.
pub fn reflected(line: Line) -> Line { line.map(spot => Vector { ..spot, x: -spot.x }) }

pub fn turned(line: Line, turns: F64) -> Line { line.map(spot => spot.turned(turns)) }

// The line and its reflection.
pub fn mirrored(line: Line) -> List<Line> { [line, reflected(line)] }

// That many copies of the lines, spaced evenly round the center.
pub fn repeated(lines: [Line], copies: Int) -> List<Line> {
  var all = List<Line>()
  for i in 0..copies {
    for line in lines { all.push(turned(line, F64(i) / F64(copies))) }
  }

  all
}
