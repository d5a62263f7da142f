import random
import ../geometry/patterns { Pattern }
import ./glazing { glaze }
import ./notes { Scale }
import ./windows { eighth, eighths }

// Gives the notes afterwards, clockwise, or else "refused".
fn recolored(take glass: Glass, numbers: [Int], note: Note) -> Text {
  before = copy glass
  if recolor_all(edit glass, numbers.map(n => eighth(before, n)), note).is_refused() {
    expect glass == before
    return "refused"
  }

  List.filled_by(8, i => glass.notes[eighth(glass, i + 1)].label).join(" ")
}

const plain = [Note.c, :d, :e, :g, :c, :d, :e, :g]

test "each picked pane that lacks the note swaps along its own chain" {
  expect recolored(eighths(plain), [1, 5], :d) == "D C E G D C E G"
  expect recolored(eighths(plain), [3, 5, 7, 1], :e) == "E D E G E D E G"
}

test "a pane that an earlier chain gave the note isn't swapped back" {
  expect recolored(eighths([:c, :d, :c, :d, :c, :d, :c, :d]), [1, 5], :d) == "D C D C D C D C"
}

test "a lock on a later chain refuses the earlier ones too" {
  expect recolored(eighths(plain, locked: [6]), [1, 5], :d) == "refused"
  expect recolored(eighths(plain, locked: [6]), [1, 5], :a) == "A D E G A D E G"
}

test "a locked pane may be picked if it has the note already" {
  expect recolored(eighths(plain, locked: [3]), [1, 3], :e) == "E D E G C D E G"
}

test "picked panes that share an edge are refused" {
  expect recolored(eighths(plain), [1, 8], each(Note.a, :c, :g)) == "refused"
}

test "so are picked panes that one chain gives the note only in turns" {
  expect recolored(eighths([:c, :d, :c, :d, :e, :g, :e, :g]), each([1, 4], [4, 1]), :d) == "refused"
}

test "the order matters, since each chain is found as the earlier swaps left the window" {
  glass = eighths([:c, :d, :e, :g, :a, :g, :a, :g])
  expect recolored(glass, [1, 3], :d) == "D C D G A G A G"
  expect recolored(glass, [3, 1], :d) == "D E D G A G A G"
}

// Each picked pane that lacks the note swaps along its chain, in turn. This gives none for a
// refusal, which is due if a chain has a locked pane or a picked pane ends up without the note.
fn slow_model(glass: Glass, picked: [Int], note: Note) -> List<Note>? {
  var notes = copy glass.notes
  for pane in picked {
    had = notes[pane]
    if had == note { continue }
    var chain: List<Int> = [pane]
    while List.filled_by(notes.size, i => Int(i)).first_where(other => {
      (notes[other] == had or notes[other] == note)
        and not chain.has(other)
        and chain.any(link => glass.layout.graph.touches(link, other))
    }) is some(next) {
      chain.push(next)
    }

    for link in chain {
      if glass.locks[link] { return none }
      notes[link] = if notes[link] == had { note } else { had }
    }
  }

  if picked.all(pane => notes[pane] == note) { notes } else { none }
}

test "it matches a slow model, on patterns with a few locks" {
  set_time_limit(120s)
  var glass = glaze(Pattern.all[each(0..3)].leadwork(), Scale.morning.palette(), 1)
  var rng = random.new(1), refusals = 0
  for _ in 0..3 { glass.set_lock(rng.below(glass.size()), true) }
  for _ in 0..200 {
    picked = List.filled_by(1 + rng.below(6), _ => rng.below(glass.size()))
    note = glass.palette[rng.below(5)]
    (before, due) = (copy glass.notes, slow_model(glass, picked, note))
    expect recolor_all(edit glass, picked, note).is_refused() == (due is none)
    expect glass.notes == (due else before)
    if due is none { refusals += 1 }
  }

  expect 20 < refusals < 180
}
