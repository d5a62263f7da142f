// Shapes, written as an SVG path's `d`.
import ../geometry/curves { Line }
import ../geometry/grid { Edge, Point }

// The pen is only lifted where an edge doesn't begin at the end of the one before.
pub fn path_along(edges: [Edge]) -> Text {
  var path = "", pen: Point? = none
  for edge in edges {
    if pen != edge.from { path.add("M{edge.from.x} {edge.from.y}") }
    path.add("L{edge.to.x} {edge.to.y}")
    pen = edge.to
  }

  path
}

pub fn path_through(line: Line) -> Text {
  "M" + line.map(spot => "{spot.x.to_fixed(0)} {spot.y.to_fixed(0)}").join("L")
}
