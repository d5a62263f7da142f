import ./curves { repeated, spoke }
import ./shapes { line, quarters }
import ./vector { polar, vector_to }

test "the eraser finds the nearest lead and its copies, but never the rim" {
  expect leads_near(quarters(), Vector { x: 500.0, y: 30.0 }, Symmetry {}) == [line(0, 0, 1000, 0)]
  expect leads_near(quarters(), Vector { x: 500.0, y: 30.0 }, Symmetry { copies: 2 })
    == [line(0, 0, 1000, 0), line(-1000, 0, 0, 0)]
  expect leads_near(quarters(), Vector { x: 700.0, y: 700.0 }, Symmetry { copies: 8 }).is_empty()
}

// The picked ones of eight wedges, which are numbered from 1, clockwise from twelve o'clock.
fn picked_eighths(spot: Vector, copies: Int, is_mirrored: Bool = false) -> List<Int> {
  layout = Layout(Leadwork().with_lines(repeated([spoke(0.0, 1050.0, 0.0)], 8)))
  panes_under(layout, spot, Symmetry { copies, is_mirrored })
    .map(pane => 1 + (8.0 * vector_to(layout.hearts[pane]).turns()).to_int_clamped())
}

test "a spot's copies are picked clockwise, and then its mirror image's" {
  spot = polar(600.0, 0.2)
  expect picked_eighths(spot, 1) == [2]
  expect picked_eighths(spot, 3) == [2, 5, 7]
  expect picked_eighths(spot, 4, is_mirrored: true) == [2, 4, 6, 8, 7, 1, 3, 5]
}

test "a pane that's picked twice counts once, and the stone picks none" {
  expect picked_eighths(polar(600.0, 0.2), 8, is_mirrored: true) == [2, 3, 4, 5, 6, 7, 8, 1]
  expect picked_eighths(Vector {}, 8, is_mirrored: true).size == 1
  expect picked_eighths(polar(1040.0, 0.2), 8, is_mirrored: true) == []
}

test "a spot on lead picks the pane to its right, and so does its copy" {
  expect picked_eighths(Vector { y: -500.0 }, 2, is_mirrored: true) == [1, 4]
}
