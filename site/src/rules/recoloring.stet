// Gives several panes one note, by a swap for each. Either they all end up with it, or nothing
// changes.
import ./glass { Glass, Swap, keeps_lead_and_locks }
import ./notes { Note }

// `swaps` has one for each picked pane that lacked the note at its turn, and `missed` has the
// picked panes that lacked it after the last turn.
pub data Recoloring { picked: List<Int>, note: Note, swaps: List<Swap>, missed: List<Int> }

pub fn Recoloring.is_refused(self) -> Bool {
  @swaps.any(swap => swap.is_refused()) or not @missed.is_empty()
}

// The window after an ordinary recoloring of a pane that lacks the note, or none if a lock refuses
// it.
fn after_turn(glass: Glass, pane: Int, note: Note) -> Glass? {
  if glass.notes[pane] == note { return glass }
  var turned = copy glass
  if turned.recolor(pane, note).is_refused() { none } else { turned }
}

spec fn after_turns(glass: Glass, picked: [Int], note: Note) -> Glass? {
  last = picked.last() else return glass
  after_turn(try after_turns(glass, picked[..picked.size - 1], note), last, note)
}

// What a click should leave, or none if it should be refused.
pub spec fn due_after(glass: Glass, picked: [Int], note: Note) -> Glass? {
  after = try after_turns(glass, picked, note)
  if picked.all(pane => after.notes.get(pane) == note) { after } else { none }
}

// The swap was made on all of its chain and nowhere else, unless it was refused.
pub spec fn is_outcome_of(swap: Swap, before: Glass, after: Glass) -> Bool {
  every pane, was in before.notes {
    is_swapped = not swap.is_refused() and swap.chain.panes.has(pane)
    after.notes[pane]
      == if not is_swapped { was } else if was == swap.to { swap.from } else { swap.to }
  }
}

pub fn recolor_all(edit glass: Glass, picked: [Int], note: Note) -> Recoloring {
  require picked.all(pane => 0 <= pane < glass.size()) and glass.palette.has(note)
  claim result.picked == picked and result.note == note
  claim identical(
    due_after(old glass, picked, note),
    if result.is_refused() { none } else { some(glass) },
  )
  claim if result.is_refused() {
    identical(glass, old glass)
  } else {
    every pane in picked { glass.notes[pane] == note }
  }

  claim keeps_lead_and_locks(old glass, glass) and glass.palette == old glass.palette
  claim result.swaps.is_empty() == picked.all(pane => old glass.notes[pane] == note)
  claim if result.swaps.is_empty() { not result.is_refused() and identical(glass, old glass) }

  // One pane makes an ordinary swap, if it needs one, and only a lock can refuse that.
  claim if picked.size == 1 and old glass.notes[picked[0]] != note {
    due = (old glass).plan_swap(picked[0], note)
    result.swaps == [due]
      and result.is_refused() == due.is_refused()
      and is_outcome_of(due, old glass, glass)
  }

  var trial = copy glass, swaps = List<Swap>()
  for at, pane in picked {
    invariant identical(
      after_turns(glass, picked[..at], note),
      if swaps.any(swap => swap.is_refused()) { none } else { some(trial) },
    )
    invariant swaps.is_empty() == picked[..at].all(done => glass.notes[done] == note)
    invariant if swaps.is_empty() { identical(trial, glass) }
    invariant if at == 1 and glass.notes[picked[0]] != note {
      swaps == [glass.plan_swap(picked[0], note)] and is_outcome_of(swaps[0], glass, trial)
    }

    if trial.notes[pane] != note { swaps.push(trial.recolor(pane, note)) }
  }

  // One pane's chain can take the note from another, as it always does if they share an edge.
  missed = picked.filter(pane => trial.notes[pane] != note)
  recoloring = Recoloring { picked, note, swaps, missed }
  if not recoloring.is_refused() { glass = trial }
  recoloring
}
