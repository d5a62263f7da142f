// That the search for notes doesn't give up, whichever change asks for it.
import ../geometry/curves { circle }
import ../geometry/leadwork { Leadwork }
import ../geometry/patterns { Pattern }
import ../geometry/shapes { scribbles }
import ../geometry/vector { Vector }
import ./glazing { glaze }
import ./notes { Scale }
import ./refit { refitted }
import ./refusal { Refusal }
import ./retuning { retune, shuffle }
import ./windows { jumbled }

test "with nothing locked, no cut or palette is refused" (
  strokes: List<List<(u8, u8)>>,
  seed: u16,
) {
  var glass = glaze(Leadwork(), Scale.aurora.palette(), seed)
  for stroke in scribbles(strokes) {
    glass = refitted(glass, glass.layout.leadwork.with_lines([stroke]), seed)
    glass = retune(glass, Scale.all[(seed + glass.size()) % Scale.all.size].palette(), seed)
  }

  expect shuffle(glass, seed).size() == glass.size()
}

// A search that gave up would meet the claims. Here that refusal isn't caught, and fails the test.
test "however a pattern is locked, the search decides each erasure, cut and smaller palette" {
  leadwork = Pattern.all[each(0..3)].leadwork()
  six = glaze(leadwork, Scale.blues.palette(), 1)
  five = glaze(leadwork, Scale.morning.palette(), 1)
  for seed in 0..16 {
    percent = 15 + 5 * seed
    glass = jumbled(five, percent, seed)
    lead = leadwork.leads[seed * 37 % leadwork.leads.size]
    erased = leadwork.without(leadwork.stretches_through([lead]))
    cut = leadwork.with_lines([circle(Vector { x: 20.0 * F64(seed) }, 500.0)])
    _ = refitted(glass, erased, seed) catch Refusal.locked(_) { copy glass }
    expect refitted(glass, leadwork, seed).notes == glass.notes
    _ = refitted(glass, cut, seed) catch Refusal.locked(_) { copy glass }

    var wide = jumbled(six, percent, seed)
    for pane, note in copy wide.notes {
      if note == :e_flat { wide.set_lock(pane, false) }
    }

    _ = retune(wide, Scale.morning.palette(), seed) catch Refusal.locked(_) { copy wide }
  }
}
