import ./graphs { dodecahedron, graph_of }

const five: List<Note> = [:c, :d, :e, :g, :a]

// Pane 0 is a hub, and the other five are a ring round it.
fn wheel() -> Graph {
  graph_of(6, [(0, 1), (0, 2), (0, 3), (0, 4), (0, 5), (1, 2), (2, 3), (3, 4), (4, 5), (5, 1)])
}

test "five notes are enough, whatever the panes would prefer" (picks: [u8; 12], seed: u16) {
  wishes = picks.map(pick => Wish.prefers(five[pick % 5]))
  notes = find_coloring(dodecahedron(), five, wishes, seed) else panic("found no coloring")
  expect dodecahedron().is_proper(notes)
  expect notes.all(note => five.has(note))
}

test "preferences that already differ are all granted" {
  notes: List<Note> = [:a, :c, :d, :c, :d, :e]
  expect find_coloring(wheel(), five, notes.map(note => Wish.prefers(note)), 1) == notes
}

test "a pane that is ringed by all five notes gets one, and most of the ring stays" {
  wishes = [Wish.anything] + five.map(note => Wish.prefers(note))
  notes = find_coloring(wheel(), five, wishes, 1) else panic("found no coloring")
  expect wheel().is_proper(notes)
  expect List.filled_by(5, i => notes[i + 1] == five[i]).count(is_kept => is_kept) >= 3
}

test "room is made by the one neighbor that isn't fixed" {
  loose = each(0..5)
  var wishes = [Wish.anything] + five.map(note => Wish.fixed(note))
  wishes[loose + 1] = :prefers(five[loose])
  notes = find_coloring(wheel(), five, wishes, 1) else panic("found no coloring")
  expect wheel().is_proper(notes) and notes[0] == five[loose]
}

test "a pane that is ringed by five fixed notes has no coloring" {
  wishes = [Wish.anything] + five.map(note => Wish.fixed(note))
  expect find_coloring(wheel(), five, wishes, 1) is none
}

test "every note of the palette gets used" (seed: u16) {
  notes = find_coloring(graph_of(5, []), five, [Wish.anything; 5], seed) else []
  expect five.all(note => notes.has(note))
}
