// Works on a window as a person would: strokes of each shape with symmetry, erasures and locks, on
// top of a pattern. The other generated tests only add plain lines to a bare window.
import random
import ../geometry/aiming { leads_near }
import ../geometry/leadwork { Leadwork }
import ../geometry/patterns { Pattern }
import ../geometry/slivers { longest_false_edge }
import ../geometry/stroke { Guides, Shape, lines_from }
import ../geometry/sweep { expect_true_widths }
import ../geometry/symmetry { Symmetry }
import ../geometry/vector { Vector, polar, vector_to }
import ./code
import ./glass { Glass }
import ./glazing { glaze }
import ./notes { Scale }
import ./piece { Piece }
import ./refit { refitted }

fn any_symmetry(edit rng: random.Rng) -> Symmetry {
  Symmetry { copies: [1, 1, 2, 3, 4, 6, 8][rng.below(7)], is_mirrored: rng.below(4) == 0 }
}

fn any_trail(edit rng: random.Rng) -> List<Vector> {
  var trail: List<Vector> = [polar(1050.0 * rng.float(), rng.float())], heading = rng.float()
  for _ in 0..2 + rng.below(30) {
    heading += 0.2 * (rng.float() - 0.5)
    trail.push(trail[trail.size - 1] + polar(30.0, heading))
  }

  trail
}

pub fn any_cut_or_erasure(lead: Leadwork, edit rng: random.Rng) -> Leadwork {
  symmetry = any_symmetry(edit rng)
  if rng.below(3) == 0 and rng.choice(lead.leads) is some(aimed) {
    lead.without(lead.stretches_through(leads_near(lead, vector_to(aimed.from), symmetry)))
  } else {
    lead.with_lines(
      lines_from(any_trail(edit rng), Shape.all[rng.below(3)], symmetry, Guides(lead))
    )
  }
}

fn work_on(edit glass: Glass, edit rng: random.Rng) {
  changed = any_cut_or_erasure(glass.layout.leadwork, edit rng)
  if rng.below(2) == 0 { glass.set_lock(rng.below(glass.size()), true) }
  glass = refitted(glass, changed, rng.below(1000)) catch refusal {
    expect refusal is :too_intricate or (refusal is :locked(blockers) and blockers.size >= 2)
    return
  }
}

fn expect_sound_window(glass: Glass) {
  layout = glass.layout.value
  expect code.decode(code.encode(Piece(glass))) == Piece(glass)
  expect longest_false_edge(layout) < 80.0
  expect Set.of(layout.sweep.flat_map(touches => touches.map(it => it.pane))).size == glass.size()
  for pane, heart in layout.hearts { expect layout.pane_at(heart) == pane }
}

fn run_session(seed: Int) {
  var rng = random.new(seed)
  var glass = glaze(Pattern.all[rng.below(4)].leadwork(), Scale.morning.palette(), seed)
  for _ in 0..5 {
    work_on(edit glass, edit rng)
    expect_sound_window(glass)
  }

  expect_true_widths(glass.layout.value)
}

test "a window that's been worked on can be saved, seen and heard as it is" (seed: u16) {
  set_time_limit(120s)
  run_session(seed)
}

test "the session that once hid a thin tip between two panes" { run_session(3296) }
