import random
import ./curves { circle }
import ./grid { Point }
import ./leadwork { Leadwork }
import ./pane { Pane }
import ./patterns { Pattern }
import ./shapes { at, quarters, through }
import ./vector { Vector, polar, vector_to }

// Whether the old panes at these places are untouched.
fn untouched_at(before: Leadwork, after: Leadwork, places: [(Int, Int)]) -> List<Bool> {
  layout = Layout(before)
  lineage = Lineage(layout, Layout(after))
  places.map(
    ((x, y)) => lineage.untouched.has(some(layout.pane_at(at(x, y)) else panic("no pane")))
  )
}

const in_quarters = [(500, -500), (500, 500), (-500, 500), (-500, -500)]

test "a line touches the pane that it divides, and not one whose outline it ends on" {
  slanted = Leadwork().with_lines([through([(-1100, -333), (1100, 401)])])
  cut = slanted.with_lines([through([(123, -1100), (123, 90)])])
  expect untouched_at(slanted, cut, [(0, -500), (0, 500)]) == [false, true]
}

test "an erasure touches the panes that it joins, however short the lead between them" {
  crossed = Leadwork().with_lines([
    through([(-1100, 0), (1100, 0)]),
    through([(0, -1100), (0, 0)]),
    through([(2, 0), (2, 1100)]),
  ])

  erased = crossed.without([shapes.line(0, 0, 2, 0)])
  expect untouched_at(crossed, erased, in_quarters) == [false, true, false, true]
}

test "an island touches the pane round it, but a lead from there to the rim divides nothing" {
  island = quarters().with_lines([circle(Vector { x: 400.0, y: 400.0 }, 20.0)])
  expect untouched_at(quarters(), island, in_quarters) == [true, false, true, true]
  expect untouched_at(island, quarters(), in_quarters) == [true, false, true, true]
  moored = island.with_lines([through([(410, 400), (1100, 400)])])
  expect moored != island and untouched_at(island, moored, in_quarters) == [true; 4]
  expect untouched_at(moored, island, in_quarters) == [true; 4]
}

test "a sliver touches the pane that loses it and the pane that takes it in" {
  moved = Leadwork().with_lines([
    through([(-1100, 0), (1100, 0)]),
    through([(8, -1100), (8, 0)]),
    through([(0, 0), (0, 1100)]),
  ])

  expect untouched_at(quarters(), moved, in_quarters) == [false, true, true, false]
}

// Whether some of the first pane's glass is outside the second, and this far from both outlines.
fn sticks_out(pane: Pane, other: Pane, margin: F64) -> Bool {
  (xs, ys) = (pane.edges.map(edge => edge.from.x), pane.edges.map(edge => edge.from.y))
  for x in (xs.min() else 0)..(xs.max() else 0) by 2 {
    for y in (ys.min() else 0)..(ys.max() else 0) by 2 {
      point = Point { x, y }
      if pane.holds(point)
          and not other.holds(point)
          and (pane.edges + other.edges).all(edge => vector_to(point).distance_to(edge) > margin) {
        return true
      }
    }
  }

  false
}

test "a pane is untouched just when it has the same glass, by counting points one at a time" {
  set_time_limit(120s)
  before = Layout(Pattern.all[each(0..3)].leadwork())
  var rng = random.new(1), bent = 0
  for _ in 0..8 {
    (from, to) = (polar(1100.0, rng.float()), polar(1100.0, rng.float()))
    after = Layout(before.leadwork.with_lines([[from, to], circle(from * rng.float(), 300.0)]))
    lineage = Lineage(before, after)
    for pane, was in before.panes {
      heir = lineage.heirs[pane] else panic("the panes fill the window")
      now = after.panes[heir]
      if now == was {
        expect lineage.untouched[heir] == pane
      } else if lineage.untouched[heir] == pane {
        expect not sticks_out(was, now, 1.0) and not sticks_out(now, was, 1.0)
        bent += 1
      } else {
        expect sticks_out(was, now, 0.0) or sticks_out(now, was, 0.0)
      }
    }
  }

  expect bent > 0
}
