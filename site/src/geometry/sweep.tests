import ./curves { circle }
import ./layout { Layout }
import ./leadwork { Leadwork }
import ./shapes { at, quarters, scribbles, through }

fn width_at(layout: Layout, x: Int, y: Int, turns: F64) -> Int {
  pane = layout.pane_at(at(x, y))
  layout.sweep[step_at(turns)].filter(touch => touch.pane == pane).sum(touch => touch.width)
}

test "the beam starts at twelve and goes clockwise, through each quarter for a quarter of a turn" {
  layout = Layout(quarters())
  order = [at(300, -300), at(300, 300), at(-300, 300), at(-300, -300)]
  for step, touches in layout.sweep {
    expect touches.map(touch => some(touch.pane)) == [layout.pane_at(order[step / 180])]
  }
}

test "a pane is as wide as the length of beam on it" {
  layout = Layout(Leadwork().with_lines([through([(-1100, -400), (1100, -400)])]))
  expect width_at(layout, 0, -700, 0.0) == 600 and width_at(layout, 0, 0, 0.0) == 400

  // At 45.25 degrees the lead is 400 / cos(45.25°) = 568 from the center.
  expect width_at(layout, 0, 0, 0.125) == 568
  expect width_at(layout, 0, -700, 0.25) == 0
}

test "a hole isn't part of a pane's width" {
  layout = Layout(Leadwork().with_lines([circle(Vector { y: -500.0 }, 200.0)]))
  expect 399 <= width_at(layout, 0, -500, 0.0) <= 401 and 599 <= width_at(layout, 0, 0, 0.0) <= 601
}

test "every pane is heard, and the widths add up to the beam" (strokes: List<List<(u8, u8)>>) {
  layout = Layout(Leadwork().with_lines(scribbles(strokes)))
  var heard = Set<Int>()
  for touches in layout.sweep {
    expect (touches.sum(touch => touch.width) - 1000).abs() <= 3 + touches.size
    heard.extend(touches.map(touch => touch.pane))
  }

  expect heard.size == layout.size()
}
