// Works on a window as a person would: strokes of each shape with symmetry, erasures and locks, on
// top of a pattern. The other generated tests only add plain lines to a bare window.
import random
import ../geometry/grid { Point }
import ../geometry/layout { Layout }
import ../geometry/leadwork { Leadwork }
import ../geometry/lineage { Lineage }
import ../geometry/pane { Pane }
import ../geometry/patterns { Pattern }
import ../geometry/slivers { longest_false_edge }
import ../geometry/stroke { Guides, Shape, Symmetry, leads_near, lines_from }
import ../geometry/sweep { expect_true_widths }
import ../geometry/vector { Vector, polar, vector_to }
import ./backtrack { search }
import ./code
import ./glass { Glass }
import ./notes { Note, Scale }
import ./piece { Piece }
import ./refit { Refusal, cut, glaze, recut }

fn any_symmetry(edit rng: random.Rng) -> Symmetry {
  Symmetry { copies: [1, 1, 2, 3, 4, 6, 8][rng.below(7)], is_mirrored: rng.below(4) == 0 }
}

fn any_trail(edit rng: random.Rng) -> List<Vector> {
  var trail: List<Vector> = [polar(1050.0 * rng.float(), rng.float())], heading = rng.float()
  for _ in 0..2 + rng.below(30) {
    heading += 0.2 * (rng.float() - 0.5)
    trail.push(trail[trail.size - 1] + polar(30.0, heading))
  }

  trail
}

fn any_cut_or_erasure(lead: Leadwork, edit rng: random.Rng) -> Leadwork {
  symmetry = any_symmetry(edit rng)
  if rng.below(3) == 0 and rng.choice(lead.leads) is some(aimed) {
    lead.without(lead.stretches_through(leads_near(lead, vector_to(aimed.from), symmetry)))
  } else {
    lead.with_lines(
      lines_from(any_trail(edit rng), Shape.all[rng.below(3)], symmetry, Guides(lead))
    )
  }
}

fn work_on(edit glass: Glass, edit rng: random.Rng) {
  changed = any_cut_or_erasure(glass.layout.leadwork, edit rng)
  if rng.below(2) == 0 { glass.set_lock(rng.below(glass.size()), true) }
  glass = recut(glass, changed, rng.below(1000)) catch refusal {
    expect refusal is :too_intricate or (refusal is :locked(blockers) and blockers.size >= 2)
    return
  }
}

fn expect_sound_window(glass: Glass) {
  layout = glass.layout.value
  expect code.decode(code.encode(Piece(glass))) == Piece(glass)
  expect longest_false_edge(layout) < 80.0
  expect Set.of(layout.sweep.flat_map(touches => touches.map(it => it.pane))).size == glass.size()
  for pane, heart in layout.hearts { expect layout.pane_at(heart) == pane }
}

fn run_session(seed: Int) {
  var rng = random.new(seed)
  var glass = glaze(Pattern.all[rng.below(4)].leadwork(), Scale.morning.palette(), seed)
  for _ in 0..5 {
    work_on(edit glass, edit rng)
    expect_sound_window(glass)
  }

  expect_true_widths(glass.layout.value)
}

test "a window that's been worked on can be saved, seen and heard as it is" (seed: u16) {
  set_time_limit(120s)
  run_session(seed)
}

test "the session that once hid a thin tip between two panes" { run_session(3296) }

// Whether the window could be colored with these notes on these panes, and its locked notes kept.
fn can_hold(glass: Glass, held: [Note?]) -> Bool {
  choices = List.filled_by(glass.size(), pane => {
    glass.palette.filter(note => {
      note == (held[pane] else note) and (not glass.locks[pane] or note == glass.notes[pane])
    })
  })

  search(glass.layout.graph, choices, patience: 1_000_000) is not none
}

// Returns whether the untouched panes kept their notes.
fn expect_no_needless_change(before: Glass, after: Glass) -> Bool {
  lineage = Lineage(before.layout.value, after.layout.value)
  var held = lineage.untouched.map(source => source.map(pane => before.notes[pane]))
  is_kept = every pane, note in after.notes { note == (held[pane] else note) }
  expect is_kept == can_hold(after, held)
  if not is_kept { return false }

  // No other note that's lost could have gone on a piece of its pane, beside those that were kept.
  pieces = List.filled_by(before.size(), pane => {
    List
      .filled_by(after.size(), piece => Int(piece))
      .filter(piece => lineage.heirs[pane] == piece or lineage.sources[piece] == pane)
  })

  for pane, note in before.notes {
    for piece in pieces[pane].filter(it => after.notes[it] == note) { held[piece] = note }
  }

  for pane, note in before.notes {
    if pieces[pane].any(piece => held[piece] == note) { continue }
    for piece in pieces[pane].filter(it => held[it] is none) {
      var trial = copy held
      trial[piece] = note
      expect not can_hold(after, trial)
    }
  }

  true
}

test "a cut or an erasure changes no note that it could have kept" {
  set_time_limit(120s)
  leadwork = Pattern.all[each(0..3)].leadwork()
  var rng = random.new(1), kept = 0, forced = 0
  for seed in 0..100 {
    var glass = glaze(leadwork, Scale.morning.palette(), seed)
    for _ in 0..2 {
      if seed % 2 == 0 { glass.set_lock(rng.below(glass.size()), true) }
      changed = any_cut_or_erasure(glass.layout.leadwork, edit rng)
      after = recut(glass, changed, seed) catch refusal {
        expect refusal is :too_intricate | :locked(_)
        continue
      }

      if expect_no_needless_change(glass, after) { kept += 1 } else { forced += 1 }
      glass = after
    }
  }

  expect kept > 100 and forced > 0
}

// The share of a pane's glass that's inside another outline, by counting points one at a time.
fn share_inside(pane: Pane, other: Pane) -> F64 {
  (xs, ys) = (pane.edges.map(edge => edge.from.x), pane.edges.map(edge => edge.from.y))
  var points = List<Point>()
  for x in (xs.min() else 0)..(xs.max() else 0) by 3 {
    for y in (ys.min() else 0)..(ys.max() else 0) by 3 {
      if pane.holds(Point { x, y }) { points.push(Point { x, y }) }
    }
  }

  F64(points.count(point => other.holds(point))) / F64(points.size)
}

// A hand that goes to and fro round a spot, and so leaves glass that's too thin to keep.
fn shading_round(spot: Vector, edit rng: random.Rng) -> List<Vector> {
  (reach, turns) = (40.0 + 120.0 * rng.float(), rng.float())
  List.filled_by(2 + rng.below(12), i => {
    spot
      + Vector { x: if i % 2 == 0 { -reach } else { reach }, y: 60.0 * (rng.float() - 0.5) }.turned(
        turns
      )
  })
}

test "a cut is refused just when it would pass a lock on to other glass" {
  set_time_limit(120s)
  pattern = Pattern.all[each(0..3)]
  unlocked = glaze(pattern.leadwork(), Scale.morning.palette(), 1)
  (lead, panes) = (copy unlocked.layout.leadwork, copy unlocked.layout.panes)
  smallest = List.filled_by(panes.size, i => Int(i)).sorted_by(i => panes[i].area())[..12].list()
  var rng = random.new(1), refusals = 0
  for _ in 0..60 {
    pane = smallest[rng.below(smallest.size)]
    heart = unlocked.layout.hearts[pane]
    var glass = copy unlocked
    glass.set_lock(pane, true)
    trail = shading_round(vector_to(heart), edit rng)
    changed = lead.with_lines(lines_from(trail, :freehand, Symmetry {}, Guides(lead)))
    layout = Layout(changed)
    heir = layout.pane_at(heart) else panic("the panes fill the window")
    share = share_inside(layout.panes[heir], panes[pane])

    // The two ways of measuring may differ a little.
    after = cut(glass, changed, 1) catch _ {
      expect share < 0.55
      refusals += 1
      continue
    }

    expect share > 0.45 and after.locked_panes() == [heir]
  }

  expect 0 < refusals < 30
}
