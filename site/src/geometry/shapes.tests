// Short ways for tests to write points and lines.
import ./grid { Edge, Point, edge_between }
import ./leadwork { Leadwork }
import ./vector { Vector }

pub fn at(x: Int, y: Int) -> Point { Point { x, y } }

pub fn line(x1: Int, y1: Int, x2: Int, y2: Int) -> Edge { edge_between(at(x1, y1), at(x2, y2)) }

// A line to add to a window, through these points.
pub fn through(points: [(Int, Int)]) -> List<Vector> {
  points.map(((x, y)) => Vector { x: F64(x), y: F64(y) })
}

// Lines for generated tests. Their corners are near a coarse lattice, so that they often overlap,
// nearly overlap, or nearly cross in one point.
pub fn scribbles(strokes: [List<(u8, u8)>]) -> List<List<Vector>> {
  strokes[..min(strokes.size, 6)].map(stroke => {
    through(stroke[..min(stroke.size, 6)].map(((x, y)) => (near_lattice(x), near_lattice(y))))
  })
}

fn near_lattice(byte: u8) -> Int { (Int(byte) % 7 - 3) * 400 + Int(byte) / 7 % 12 }

// Four quarters, which all meet at the center.
pub fn quarters() -> Leadwork {
  Leadwork().with_lines([through([(-1100, 0), (1100, 0)]), through([(0, -1100), (0, 1100)])])
}
