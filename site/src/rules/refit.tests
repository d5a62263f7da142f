import random
import ../geometry/curves { circle, repeated, spoke }
import ../geometry/patterns { Pattern }
import ../geometry/shapes { at, scribbles, through }
import ../geometry/vector { Vector, vector_to }
import ./notes { Scale, palette_of }
import ./windows { left_to_right, stripe, striped, stripes }

fn note_at(glass: Glass, x: Int, y: Int) -> Note? {
  glass.notes[try glass.layout.pane_at(at(x, y))]
}

// The stripes, without the lead at this x.
fn stripes_without(x: Int) -> Leadwork {
  stripes().without(stripes().leads.filter(lead => lead.from.x == x))
}

fn palette(notes: [Note]) -> Palette { palette_of(notes) else panic("that isn't a palette") }

test "a cut leaves the old notes on the main pieces, and gives new ones to the offcuts" {
  glass = striped([:c, :g, :c, :e, :g], locked: [2])
  cut = recut(glass, stripes().with_lines([through([(-1100, 400), (1100, 400)])]), 1)
  expect cut.size() == 10 and left_to_right(cut) == [:c, :g, :c, :e, :g]
  expect cut.locked_panes() == [stripe(cut, 2)]
  expect note_at(cut, 0, 600) != some(:c)
}

test "joined panes take the larger one's note, unless the smaller is locked" {
  expect note_at(recut(striped([:a, :g, :c, :e, :g]), stripes_without(-600), 1), -800, 0)
    == some(:g)
  locked = striped([:a, :g, :c, :e, :g], locked: [0])
  expect note_at(recut(locked, stripes_without(-600), 1), -400, 0) == some(:a)
}

test "two locked panes can't be joined" {
  glass = striped([:a, :g, :c, :e, :g], locked: [0, 1, 4])
  expect recut(glass, stripes_without(-600), 1) fails Refusal.locked([0, 1])
}

test "two locked panes with the same note can't be made neighbors" {
  glass = striped([:c, :g, :c, :e, :g], locked: [0, 2])
  expect recut(glass, stripes_without(-600), 1) fails Refusal.locked([0, 2])
}

test "a window can't have too many panes" {
  offsets = List.filled_by(21, i => 90 * Int(i) - 900)
  mesh = offsets.flat_map(n => [through([(n, -1100), (n, 1100)]), through([(-1100, n), (1100, n)])])
  glass = striped([:c, :g, :c, :e, :g])
  expect recut(glass, Leadwork().with_lines(mesh), 1) fails Refusal.too_intricate
}

test "a new palette keeps the notes that it shares, and replaces the rest in order" {
  retuned = retune(striped([:c, :d, :e, :g, :a]), Scale.vespers.palette(), 1)
  expect left_to_right(retuned) == [:c, :e_flat, :f, :g, :b_flat]
}

test "a sixth note is heard at once, and can be taken out again" {
  six = retune(striped([:c, :d, :e, :g, :a], locked: [0]), palette([:c, :d, :e, :g, :a, :b]), 1)
  expect left_to_right(six) == [:c, :b, :e, :g, :a]
  expect left_to_right(retune(six, Scale.morning.palette(), 1)) == [:c, :d, :e, :g, :a]
}

test "a locked pane's note can't leave the palette" {
  glass = striped([:c, :d, :e, :g, :a], locked: [0, 2])
  expect retune(glass, Scale.vespers.palette(), 1) fails Refusal.locked([stripe(glass, 2)])
}

test "a shuffle changes the notes" {
  glass = striped([:c, :d, :c, :d, :c])
  expect shuffle(glass, 1).notes != glass.notes
}

test "with nothing locked, no cut or palette is refused" (
  strokes: List<List<(u8, u8)>>,
  seed: u16,
) {
  var glass = glaze(Leadwork(), Scale.aurora.palette(), seed)
  for stroke in scribbles(strokes) {
    glass = recut(glass, glass.layout.leadwork.with_lines([stroke]), seed)
    glass = retune(glass, Scale.all[(seed + glass.size()) % Scale.all.size].palette(), seed)
  }

  expect shuffle(glass, seed).size() == glass.size()
}

// The same lead with jumbled notes, and about this percentage of its panes locked.
fn jumbled(take glass: Glass, percent: Int, seed: Int) -> Glass {
  var rng = random.new(seed), out = glass
  for _ in 0..200 {
    _ = out.recolor(rng.below(out.size()), out.palette[rng.below(5)])
  }

  for pane in 0..out.size() { out.set_lock(pane, rng.below(100) < percent) }
  out
}

// The quick search misses three of these, which were once refused.
test "a half locked nautilus can always be shuffled into a new tune" {
  leadwork = Pattern.nautilus.leadwork()
  for seed in 0..60 {
    glass = jumbled(glaze(leadwork, Scale.morning.palette(), seed), 50, seed)
    expect shuffle(glass, seed).notes != glass.notes
  }
}

test "a palette is refused if the locked notes leave none for a pane between them" {
  wheel = Leadwork()
    .with_lines([circle(Vector {}, 300.0)].list() + repeated([spoke(290.0, 1100.0, 0.0)], 5))
  layout = Frozen.of(Layout(wheel))
  morning = Scale.morning.palette()
  ring = layout.hearts.map(heart => morning[(vector_to(heart).turns() * 5.0).to_int_clamped(0, 4)])
  locks = layout.distances.map(distance => distance > 300)
  notes = List.filled_by(6, pane => if locks[pane] { ring[pane] } else { Note.b })
  var glass =
    Glass.of(layout, palette(morning + [Note.b]), notes, locks) else panic("all six differ")
  expect retune(glass, morning, 1) fails Refusal.locked(glass.locked_panes())
  glass.set_lock(glass.locked_panes()[0], false)
  expect retune(glass, morning, 1) succeeds
}

// A search that gave up would meet the claims. Here that refusal isn't caught, and fails the test.
test "however a pattern is locked, the search decides each erasure, cut and smaller palette" {
  leadwork = Pattern.all[each(0..3)].leadwork()
  six = glaze(leadwork, Scale.blues.palette(), 1)
  five = glaze(leadwork, Scale.morning.palette(), 1)
  for seed in 0..16 {
    percent = 15 + 5 * seed
    glass = jumbled(five, percent, seed)
    lead = leadwork.leads[seed * 37 % leadwork.leads.size]
    erased = leadwork.without(leadwork.stretches_through([lead]))
    cut = leadwork.with_lines([circle(Vector { x: 20.0 * F64(seed) }, 500.0)])
    _ = recut(glass, erased, seed) catch Refusal.locked(_) { copy glass }
    expect recut(glass, leadwork, seed).notes == glass.notes
    _ = recut(glass, cut, seed) catch Refusal.locked(_) { copy glass }

    var wide = jumbled(six, percent, seed)
    for pane, note in copy wide.notes {
      if note == :e_flat { wide.set_lock(pane, false) }
    }

    _ = retune(wide, Scale.morning.palette(), seed) catch Refusal.locked(_) { copy wide }
  }
}

test "a scale that has the locked notes, and is no smaller, keeps the tune's shape" (seed: u16) {
  var glass = jumbled(
    glaze(stripes().with_lines([circle(Vector {}, 700.0)]), Scale.morning.palette(), seed),
    70,
    seed,
  )
  for pane, note in copy glass.notes {
    if note is not :c | :g { glass.set_lock(pane, false) }
  }

  expected = glass.notes.map(
    note => Scale.vespers.notes[glass.palette.find(note) else panic("a stray note")]
  )
  expect retune(glass, Scale.vespers.palette(), seed).notes == expected
}

test "a joined pane takes the smaller one's note, if an untouched neighbor has the larger one's" {
  erased = recut(striped([:a, :g, :c, :e, :c]), stripes_without(200), each(0..5))
  expect left_to_right(erased) == [:a, :g, :e, :e, :c]
}
