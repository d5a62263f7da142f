// Gives several panes one note, by a swap for each. Either they all end up with it, or nothing
// changes.
import ./glass { Glass, Swap }
import ./notes { Note }
import ./refit { keeps_lead_and_locks }

// `swaps` has one for each picked pane that lacked the note at its turn, and `missed` has the
// picked panes that lacked it after the last turn.
pub data Recoloring { picked: List<Int>, note: Note, swaps: List<Swap>, missed: List<Int> }

pub fn Recoloring.is_refused(self) -> Bool {
  @swaps.any(swap => swap.is_refused()) or not @missed.is_empty()
}

pub fn recolor_all(edit glass: Glass, picked: [Int], note: Note) -> Recoloring {
  require picked.all(pane => 0 <= pane < glass.size()) and glass.palette.has(note)
  claim if result.is_refused() {
    identical(glass, old glass)
  } else {
    every pane in picked { glass.notes[pane] == note }
  }

  claim keeps_lead_and_locks(old glass, glass) and glass.palette == old glass.palette

  var trial = copy glass, swaps = List<Swap>()
  for pane in picked {
    if trial.notes[pane] != note { swaps.push(trial.recolor(pane, note)) }
  }

  // One pane's chain can take the note from another, as it always does if they share an edge.
  missed = picked.filter(pane => trial.notes[pane] != note)
  recoloring = Recoloring { picked, note, swaps, missed }
  if not recoloring.is_refused() { glass = trial }
  recoloring
}
