import math
import ./curves { circle }
import ./layout { Layout }
import ./leadwork { Leadwork }
import ./patterns { Pattern }
import ./shapes { at, quarters, scribbles, through }

fn width_at(layout: Layout, x: Int, y: Int, turns: F64) -> Int {
  pane = layout.pane_at(at(x, y))
  layout.sweep[step_at(turns)].filter(touch => touch.pane == pane).sum(touch => touch.width)
}

test "the beam starts at twelve and goes clockwise, through each quarter for a quarter of a turn" {
  layout = Layout(quarters())
  order = [at(300, -300), at(300, 300), at(-300, 300), at(-300, -300)]
  for step, touches in layout.sweep {
    expect touches.map(touch => some(touch.pane)) == [layout.pane_at(order[step / 180])]
  }
}

test "a pane is as wide as the length of beam on it" {
  layout = Layout(Leadwork().with_lines([through([(-1100, -400), (1100, -400)])]))
  expect width_at(layout, 0, -700, 0.0) == 600 and width_at(layout, 0, 0, 0.0) == 400

  // At 45.25 degrees the lead is 400 / cos(45.25°) = 568 from the center.
  expect width_at(layout, 0, 0, 0.125) == 568
  expect width_at(layout, 0, -700, 0.25) == 0
}

test "a hole isn't part of a pane's width" {
  layout = Layout(Leadwork().with_lines([circle(Vector { y: -500.0 }, 200.0)]))
  expect 399 <= width_at(layout, 0, -500, 0.0) <= 401 and 599 <= width_at(layout, 0, 0, 0.0) <= 601
}

test "every pane is heard, and the widths add up to the beam" (strokes: List<List<(u8, u8)>>) {
  layout = Layout(Leadwork().with_lines(scribbles(strokes)))
  var heard = Set<Int>()
  for touches in layout.sweep {
    expect (touches.sum(touch => touch.width) - 1000).abs() <= 3 + touches.size
    heard.extend(touches.map(touch => touch.pane))
  }

  expect heard.size == layout.size()
}

// A slow model, which shares no code with the sweep. It cuts the beam wherever that crosses lead,
// and gives each piece to the pane that its middle is in.
fn walked_widths(layout: Layout, step: Int) -> List<F64> {
  angle = math.tau * (F64(step) + 0.5) / 720.0
  (dx, dy) = (angle.sin(), -angle.cos())
  var cuts: List<F64> = [0.0]
  for edge in layout.leadwork.edges() {
    (x1, y1, x2, y2) = (F64(edge.from.x), F64(edge.from.y), F64(edge.to.x), F64(edge.to.y))
    share = (dy * x1 - dx * y1) / (dx * (y2 - y1) - dy * (x2 - x1))
    distance = dx * (x1 + share * (x2 - x1)) + dy * (y1 + share * (y2 - y1))
    if 0.0 <= share <= 1.0 and distance > 0.0 { cuts.push(distance) }
  }

  cuts.sort()
  var lengths = List.filled(layout.size(), 0.0)
  for i in 1..cuts.size {
    if cuts[i] - cuts[i - 1] < 1e-6 { continue }
    middle = (cuts[i - 1] + cuts[i]) / 2.0
    pane = layout.panes.find_where(it => surrounds(it, middle * dx, middle * dy))
    lengths[pane else panic("the beam is on no glass")] += cuts[i] - cuts[i - 1]
  }

  lengths
}

fn surrounds(pane: Pane, x: F64, y: F64) -> Bool {
  crossings = pane.edges.count(edge => {
    (x1, y1, x2, y2) = (F64(edge.from.x), F64(edge.from.y), F64(edge.to.x), F64(edge.to.y))
    (y1 > y) != (y2 > y) and x < x1 + (x2 - x1) * (y - y1) / (y2 - y1)
  })

  crossings % 2 == 1
}

pub fn expect_true_widths(layout: Layout) {
  for step, touches in layout.sweep {
    for pane, length in walked_widths(layout, step) {
      width = touches.sum(touch => if touch.pane == pane { touch.width } else { 0 })
      expect F64(width).is_near(length, 0.501)
    }
  }
}

test "in the patterns, each pane has its true width at every step" {
  expect_true_widths(Layout(Pattern.all[each(0..4)].leadwork()))
}

test "whatever is drawn, each pane has its true width at every step" (
  strokes: List<List<(u8, u8)>>,
) {
  expect_true_widths(Layout(Leadwork().with_lines(scribbles(strokes))))
}
