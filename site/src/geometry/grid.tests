import ./shapes { at, line }

test "edges cross at the nearest grid point" {
  expect line(0, 0, 10, 10).crossing(line(0, 10, 10, 0)) == at(5, 5)
  expect line(0, 0, 10, 1).crossing(line(7, -5, 7, 5)) == at(7, 1)
  expect line(0, 0, -10, -1).crossing(line(-3, -5, -3, 5)) == at(-3, 0)
}

test "edges that only touch, or that run together, don't cross" {
  expect line(0, 0, 10, 0).crossing(line(5, 0, 5, 5)) is none
  expect line(0, 0, 10, 0).crossing(line(5, 0, 15, 0)) is none
}

test "a diagonal through the corner of four squares grazes the one that owns the corner" {
  rising = line(0, 1, 1, 0)
  expect rising.grazes(at(1, 1)) and not rising.grazes(at(0, 0))
  falling = line(0, 0, 1, 1)
  expect not falling.grazes(at(0, 1)) and not falling.grazes(at(1, 0))
}

test "a point on the edge between two squares is in just one of them" {
  left = edges_around([at(0, 0), at(4, 0), at(4, 4), at(0, 4)])
  right = edges_around([at(4, 0), at(8, 0), at(8, 4), at(4, 4)])
  expect encloses(left, at(2, 2)) and not encloses(right, at(2, 2))
  expect encloses(right, at(4, 2)) and not encloses(left, at(4, 2))
  expect doubled_area(left) == 32
}
