import ./shapes { at, quarters, scribbles, through }
import ./vector { Vector, polar, vector_to }

fn are_neighbors(layout: Layout, a: Point, b: Point) -> Bool {
  layout.graph.touches(layout.pane_at(a) else -1, layout.pane_at(b) else -1)
}

test "panes that meet only at a point aren't neighbors" {
  layout = Layout(quarters())
  expect are_neighbors(layout, at(300, 300), at(300, -300))
  expect are_neighbors(layout, at(300, 300), at(-300, 300))
  expect not are_neighbors(layout, at(300, 300), at(-300, -300))
}

test "six slices that meet at the center have two neighbors each" {
  diameters = [0.03, 0.19, 0.41].map(turns => [polar(1100.0, turns), polar(-1100.0, turns)].list())
  layout = Layout(Leadwork().with_lines(diameters))
  expect layout.graph.neighbors.map(others => others.size) == [2; 6]
}

test "an island is a neighbor of the pane round it" {
  island = through([(100, 100), (400, 100), (400, 400), (100, 100)])
  layout = Layout(quarters().with_lines([island]))
  expect are_neighbors(layout, at(300, 200), at(600, 600))
  expect not are_neighbors(layout, at(300, 200), at(600, -600))
}

test "there is no pane outside the rim" { expect Layout(quarters()).pane_at(at(800, 800)) is none }

// This finds neighbors as a person would, by looking at the glass on each side of a lead.
test "the panes on the two sides of any lead are neighbors" (strokes: List<List<(u8, u8)>>) {
  layout = Layout(Leadwork().with_lines(scribbles(strokes)))
  edges = layout.leadwork.edges()
  for lead in layout.leadwork.leads {
    middle = (vector_to(lead.from) + vector_to(lead.to)) / 2.0
    if edges.count(edge => middle.distance_to(edge) < 4.0) > 1 { continue }
    aside = Vector { x: F64(lead.dy()), y: F64(-lead.dx()) }.with_length(2.0)
    a = layout.pane_at((middle + aside).nearest_point()) else panic("no glass beside a lead")
    b = layout.pane_at((middle - aside).nearest_point()) else panic("no glass beside a lead")
    expect a == b or layout.graph.touches(a, b)
  }
}
