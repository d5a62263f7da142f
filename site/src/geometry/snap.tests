import ./shapes { line }

fn snapped(edges: [Edge]) -> List<Edge> { snap_to(edges, junctions_of(edges)) }

test "a cross becomes four edges" {
  expect snapped([line(0, 5, 10, 5), line(5, 0, 5, 10)])
    == [line(0, 5, 5, 5), line(5, 0, 5, 5), line(5, 5, 5, 10), line(5, 5, 10, 5)]
}

test "edges that overlap share a piece" {
  expect snapped([line(0, 0, 6, 0), line(4, 0, 9, 0)])
    == [line(0, 0, 4, 0), line(4, 0, 6, 0), line(6, 0, 9, 0)]
}

test "edges aren't flat if they cross, overlap, repeat or end on one another" {
  expect is_flat([line(0, 0, 4, 0), line(4, 0, 4, 4)])
  expect not is_flat([line(0, 0, 4, 4), line(0, 4, 4, 0)])
  expect not is_flat([line(0, 0, 4, 0), line(0, 0, 6, 0)])
  expect not is_flat([line(0, 0, 4, 0), line(0, 0, 4, 0).reversed()])
  expect not is_flat([line(0, 0, 4, 0), line(2, 0, 2, 4)])
  expect not is_flat([line(1, 1, 1, 1)])
}

// On so small a grid, nearly every crossing is rounded and many edges graze each other.
test "any tangle becomes flat" (ends: List<(u8, u8, u8, u8)>) {
  edges = ends.map(((a, b, c, d)) => line(Int(a) % 13 - 6, Int(b) % 13 - 6, c % 7, d % 7))
  pieces = snapped(edges)
  for i, a in pieces {
    for b in pieces[..i] { expect not collide(a, b) }
  }
}
