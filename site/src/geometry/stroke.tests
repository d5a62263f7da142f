import random
import ./layout { Layout }
import ./patterns { Pattern }
import ./shapes { line, quarters, through }
import ./vector { polar }

fn drawn(
  work: Leadwork,
  trail: [(Int, Int)],
  shape: Shape,
  symmetry: Symmetry = Symmetry {},
) -> Leadwork {
  work.with_lines(lines_from(through(trail), shape, symmetry, Guides(work)))
}

fn size(work: Leadwork) -> Int { Layout(work).size() }

const mirror = Symmetry { is_mirrored: true }

test "a short line is carried on at both ends, as far as the next lead" {
  work = drawn(quarters(), [(300, 300), (300, 400)], :straight)
  expect work.leads.has(line(300, 0, 300, 953)) and size(work) == 5
}

test "a line that goes just past a lead stops at it, and one that goes well past carries on" {
  expect size(drawn(quarters(), [(300, 400), (300, -40)], :straight)) == 5
  expect size(drawn(quarters(), [(300, 400), (300, -100)], :straight)) == 6
}

test "an end near a junction lands on it" {
  expect drawn(quarters(), [(980, 20), (15, 975)], :straight).leads.has(line(0, 1000, 1000, 0))
}

test "a click draws nothing" {
  shape = each(Shape.freehand, Shape.straight, Shape.ring)
  expect drawn(quarters(), [(300, 300)], shape) == quarters()
  expect drawn(quarters(), [(300, 300), (310, 320)], shape) == quarters()
}

test "copies of a spoke, or of a line near the center, meet in one point" {
  spokes = drawn(Leadwork(), [(10, -15), (100, -600)], :straight, symmetry: Symmetry { copies: 3 })
  expect Layout(spokes).graph.neighbors.map(it => it.size) == [2; 3]
  star = drawn(Leadwork(), [(-500, 120), (500, -80)], :straight, symmetry: Symmetry { copies: 6 })
  expect Layout(star).graph.neighbors.map(it => it.size) == [2; 6]
}

test "a mirror doubles a line" {
  work = drawn(Leadwork(), [(300, -200), (300, 200)], :straight, symmetry: Symmetry {
    is_mirrored: true,
  })

  expect work.leads.map(lead => lead.from.x) == [-300, 300]
}

// A stroke that's its own mirror image: along the axis, straight across it, a V or a ring.
fn symmetrical_stroke(edit rng: random.Rng) -> (List<Vector>, Shape) {
  (x, y) = (40.0 + 600.0 * rng.float(), 1400.0 * rng.float() - 700.0)
  on_axis = Vector { y: if rng.below(2) == 0 { 0.0 } else { 1400.0 * rng.float() - 700.0 } }
  match rng.below(5) {
    0 | 1 => ([on_axis, Vector { y }], :straight)
    2 => ([Vector { x: -x, y }, Vector { x, y }], :straight)
    3 => ([Vector { x: -x, y }, on_axis, Vector { x, y }], :freehand)
    else => ([on_axis, Vector { x, y }], :ring)
  }
}

test "a line that's its own mirror image, or a copy's, cuts just as it does with Mirror off" {
  set_time_limit(120s)
  work = Pattern.all[each(0..4)].leadwork()
  var rng = random.new(1)
  for _ in 0..60 {
    copies = [1, 1, 2, 3, 4, 6, 8][rng.below(7)]
    (upright, shape) = symmetrical_stroke(edit rng)

    // With copies, the mirror has that many axes.
    turns = F64(rng.below(copies)) / F64(2 * copies)
    trail = upright.map(spot => spot.turned(turns))
    cuts = [false, true].map(is_mirrored => {
      work.with_lines(lines_from(trail, shape, Symmetry { copies, is_mirrored }, Guides(work)))
    })

    expect cuts[0] == cuts[1]
  }
}

test "however near to the axis a hand's line from the center is, Mirror leaves two panes" {
  (x, y) = (each(0..40), each(-60, -400, -1000, -1100, 700))
  expect size(drawn(Leadwork(), [(0, 0), (x, y)], :straight, symmetry: mirror)) == 2
}

test "a line near the axis is still mirrored if that leaves glass wide enough to keep" {
  expect size(drawn(Leadwork(), [(10, 300), (10, 600)], :straight, symmetry: mirror)) == 3
  wedge = drawn(Leadwork(), [(0, 0), (5, -100)], :straight, symmetry: mirror)
  expect wedge.leads.size == 2 and wedge.leads.all(lead => lead.from.y <= 0 and lead.to.y <= 0)
}

test "a ring that starts near the center is centered" {
  work = drawn(Leadwork(), [(20, 10), (500, 0)], :ring)
  expect size(work) == 2
  expect work.leads.all(lead => vector_to(lead.from).length().is_near(500.0, 1.0))
}

test "a freehand loop that nearly closes becomes an island" {
  trail = List.filled_by(30, i => polar(200.0, F64(i) / 30.0) + 300.0)
  layout =
    Layout(Leadwork().with_lines(lines_from(trail, :freehand, Symmetry {}, Guides(Leadwork()))))
  expect layout.size() == 2 and layout.leadwork.rim == Leadwork().rim
}
