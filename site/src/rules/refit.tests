import ../geometry/shapes { at, through }
import ./windows { left_to_right, stripe, striped, stripes }

// One verse by itself. An erasure is held to the fewest rules, so that serves for any new lead.
pub fn refitted(glass: Glass, lead: Leadwork, seed: Int, change: LeadChange = :erasure) -> Glass {
  fit_verse(glass, trace_lead(glass, lead, change), seed)
}

fn note_at(glass: Glass, x: Int, y: Int) -> Note? {
  glass.notes[try glass.layout.pane_at(at(x, y))]
}

// The stripes, without the lead at this x.
fn stripes_without(x: Int) -> Leadwork {
  stripes().without(stripes().leads.filter(lead => lead.from.x == x))
}

test "a cut leaves the old notes on the main pieces, and gives new ones to the offcuts" {
  glass = striped([:c, :g, :c, :e, :g], locked: [2])
  cut = refitted(glass, stripes().with_lines([through([(-1100, 400), (1100, 400)])]), 1)
  expect cut.size() == 10 and left_to_right(cut) == [:c, :g, :c, :e, :g]
  expect cut.locked_panes() == [stripe(cut, 2)]
  expect note_at(cut, 0, 600) != some(:c)
}

test "joined panes take the larger one's note, unless the smaller is locked" {
  expect note_at(refitted(striped([:a, :g, :c, :e, :g]), stripes_without(-600), 1), -800, 0)
    == some(:g)
  locked = striped([:a, :g, :c, :e, :g], locked: [0])
  expect note_at(refitted(locked, stripes_without(-600), 1), -400, 0) == some(:a)
}

test "two locked panes can't be joined" {
  glass = striped([:a, :g, :c, :e, :g], locked: [0, 1, 4])
  expect refitted(glass, stripes_without(-600), 1) fails Refusal.locked([0, 1])
}

test "two locked panes with the same note can't be made neighbors" {
  glass = striped([:c, :g, :c, :e, :g], locked: [0, 2])
  expect refitted(glass, stripes_without(-600), 1) fails Refusal.locked([0, 2])
}

test "a window can't have too many panes" {
  offsets = List.filled_by(21, i => 90 * Int(i) - 900)
  mesh = offsets.flat_map(n => [through([(n, -1100), (n, 1100)]), through([(-1100, n), (1100, n)])])
  glass = striped([:c, :g, :c, :e, :g])
  expect refitted(glass, Leadwork().with_lines(mesh), 1) fails Refusal.too_intricate
}

test "a joined pane takes the smaller one's note, if an untouched neighbor has the larger one's" {
  erased = refitted(striped([:a, :g, :c, :e, :c]), stripes_without(200), each(0..5))
  expect left_to_right(erased) == [:a, :g, :e, :e, :c]
}
