// Short ways for tests to write points and lines.
import ./grid { Edge, Point, edge_between }

pub fn at(x: Int, y: Int) -> Point { Point { x, y } }

pub fn line(x1: Int, y1: Int, x2: Int, y2: Int) -> Edge { edge_between(at(x1, y1), at(x2, y2)) }
