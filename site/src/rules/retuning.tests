import ../geometry/curves { circle, repeated, spoke }
import ../geometry/layout { Layout }
import ../geometry/leadwork { Leadwork }
import ../geometry/patterns { Pattern }
import ../geometry/vector { Vector, vector_to }
import ./glazing { glaze }
import ./notes { Scale, palette_of }
import ./windows { jumbled, left_to_right, stripe, striped, stripes }

fn palette(notes: [Note]) -> Palette { palette_of(notes) else panic("that isn't a palette") }

test "a new palette keeps the notes that it shares, and replaces the rest in order" {
  retuned = retune(striped([:c, :d, :e, :g, :a]), Scale.vespers.palette(), 1)
  expect left_to_right(retuned) == [:c, :e_flat, :f, :g, :b_flat]
}

test "a sixth note is heard at once, and can be taken out again" {
  six = retune(striped([:c, :d, :e, :g, :a], locked: [0]), palette([:c, :d, :e, :g, :a, :b]), 1)
  expect left_to_right(six) == [:c, :b, :e, :g, :a]
  expect left_to_right(retune(six, Scale.morning.palette(), 1)) == [:c, :d, :e, :g, :a]
}

test "a locked pane's note can't leave the palette" {
  glass = striped([:c, :d, :e, :g, :a], locked: [0, 2])
  expect retune(glass, Scale.vespers.palette(), 1) fails Refusal.locked([stripe(glass, 2)])
}

test "a palette is refused if the locked notes leave none for a pane between them" {
  wheel = Leadwork()
    .with_lines([circle(Vector {}, 300.0)].list() + repeated([spoke(290.0, 1100.0, 0.0)], 5))
  layout = Frozen.of(Layout(wheel))
  morning = Scale.morning.palette()
  ring = layout.hearts.map(heart => morning[(vector_to(heart).turns() * 5.0).to_int_clamped(0, 4)])
  locks = layout.distances.map(distance => distance > 300)
  notes = List.filled_by(6, pane => if locks[pane] { ring[pane] } else { Note.b })
  var glass =
    Glass.of(layout, palette(morning + [Note.b]), notes, locks) else panic("all six differ")
  expect retune(glass, morning, 1) fails Refusal.locked(glass.locked_panes())
  glass.set_lock(glass.locked_panes()[0], false)
  expect retune(glass, morning, 1) succeeds
}

test "a scale that has the locked notes, and is no smaller, keeps the tune's shape" (seed: u16) {
  var glass = jumbled(
    glaze(stripes().with_lines([circle(Vector {}, 700.0)]), Scale.morning.palette(), seed),
    70,
    seed,
  )
  for pane, note in copy glass.notes {
    if note is not :c | :g { glass.set_lock(pane, false) }
  }

  expected = glass.notes.map(
    note => Scale.vespers.notes[glass.palette.find(note) else panic("a stray note")]
  )
  expect retune(glass, Scale.vespers.palette(), seed).notes == expected
}

test "a shuffle changes the notes" {
  glass = striped([:c, :d, :c, :d, :c])
  expect shuffle(glass, 1).notes != glass.notes
}

// The quick search misses three of these, which were once refused.
test "a half locked nautilus can always be shuffled into a new tune" {
  leadwork = Pattern.nautilus.leadwork()
  for seed in 0..60 {
    glass = jumbled(glaze(leadwork, Scale.morning.palette(), seed), 50, seed)
    expect shuffle(glass, seed).notes != glass.notes
  }
}
