// What random cuts and erasures on the patterns do to the notes of the panes that they don't touch.
import random
import ../counting { numbers_below }
import ../geometry/lineage { Lineage }
import ../geometry/patterns { Pattern }
import ./backtrack { search }
import ./glass { Glass }
import ./glazing { glaze }
import ./notes { Note, Scale }
import ./refit { refitted }
import ./sessions { any_cut_or_erasure }

// Whether the window could be colored with these notes on these panes, and its locked notes kept.
fn can_hold(glass: Glass, held: [Note?]) -> Bool {
  choices = List.filled_by(glass.size(), pane => {
    glass.palette.filter(note => {
      note == (held[pane] else note) and (not glass.locks[pane] or note == glass.notes[pane])
    })
  })

  search(glass.layout.graph, choices, patience: 1_000_000) is not none
}

// Returns whether the untouched panes kept their notes.
fn expect_no_needless_change(before: Glass, after: Glass) -> Bool {
  lineage = Lineage(before.layout.value, after.layout.value)
  var held = lineage.untouched.map(source => source.map(pane => before.notes[pane]))
  is_kept = every pane, note in after.notes { note == (held[pane] else note) }
  expect is_kept == can_hold(after, held)
  if not is_kept { return false }

  // No other note that's lost could have gone on a piece of its pane, beside those that were kept.
  pieces = List.filled_by(before.size(), pane => {
    numbers_below(after.size())
      .filter(piece => lineage.heirs[pane] == piece or lineage.sources[piece] == pane)
  })

  for pane, note in before.notes {
    for piece in pieces[pane].filter(it => after.notes[it] == note) { held[piece] = note }
  }

  for pane, note in before.notes {
    if pieces[pane].any(piece => held[piece] == note) { continue }
    for piece in pieces[pane].filter(it => held[it] is none) {
      var trial = copy held
      trial[piece] = note
      expect not can_hold(after, trial)
    }
  }

  true
}

test "a cut or an erasure changes no note that it could have kept" {
  set_time_limit(120s)
  leadwork = Pattern.all[each(0..3)].leadwork()
  var rng = random.new(1), kept = 0, forced = 0
  for seed in 0..100 {
    var glass = glaze(leadwork, Scale.morning.palette(), seed)
    for _ in 0..2 {
      if seed % 2 == 0 { glass.set_lock(rng.below(glass.size()), true) }
      changed = any_cut_or_erasure(glass.layout.leadwork, edit rng)
      after = refitted(glass, changed, seed) catch refusal {
        expect refusal is :too_intricate | :locked(_)
        continue
      }

      if expect_no_needless_change(glass, after) { kept += 1 } else { forced += 1 }
      glass = after
    }
  }

  expect kept > 100 and forced > 0
}
