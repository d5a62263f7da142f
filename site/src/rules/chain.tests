import ./graphs { graph_of }

test "a chain stops at a third color, and doesn't jump over it" {
  row = graph_of(5, [(0, 1), (1, 2), (2, 3), (3, 4)])
  colors = ['r', 'b', 'r', 'g', 'b']
  chain = chain_from(row, colors, 1, 'r')
  expect chain.panes == [1, 0, 2]
  expect swapped(colors, chain.panes, 'b', 'r') == ['b', 'r', 'b', 'g', 'b']
}

test "a chain that closes on itself has each pane once, at its shortest distance" {
  ring = graph_of(4, [(0, 1), (1, 2), (2, 3), (3, 0)])
  chain = chain_from(ring, ['r', 'b', 'r', 'b'], 0, 'b')
  expect chain.panes == [0, 1, 3, 2]
  expect chain.distances() == [0, 1, 1, 2]
}

test "a pane with no neighbor of the wanted color is a chain by itself" {
  expect chain_from(graph_of(2, [(0, 1)]), ['r', 'b'], 0, 'g').panes == [0]
}
