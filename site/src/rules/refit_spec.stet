// What a cut or an erasure owes to one verse, in the words that the claims use.
import ../geometry/layout { Layout }
import ../geometry/lineage { is_untouched }
import ./glass { Glass }

// The pane that's now under each old padlock is locked, and has the same note.
pub spec fn inherits_locks(before: Glass, after: Glass) -> Bool {
  every pane, note in before.notes {
    if before.locks[pane] {
      after.layout.value.pane_at(before.layout.hearts[pane]) is some(heir)
        and after.locks[heir]
        and after.notes[heir] == note
    }
  }
}

pub spec fn adds_no_locks(before: Glass, after: Glass) -> Bool {
  every heir, is_locked in after.locks {
    if is_locked {
      any pane, heart in before.layout.hearts {
        before.locks[pane] and after.layout.value.pane_at(heart) == heir
      }
    }
  }
}

// Each pane that's locked now is mostly glass that was locked before, in the same note.
pub spec fn locks_only_locked_glass(before: Glass, after: Glass) -> Bool {
  every heir, is_locked in after.locks {
    if is_locked {
      any pane, shape in before.layout.panes {
        before.locks[pane]
          and before.notes[pane] == after.notes[heir]
          and after.layout.panes[heir].lies_mostly_in(shape)
      }
    }
  }
}

// No window has the new lead and the old palette, and keeps the locked notes.
pub spec fn cannot_refit(glass: Glass, layout: Layout) -> Bool {
  every other: Glass {
    if identical(other.layout.value, layout) and other.palette == glass.palette {
      not inherits_locks(glass, other)
    }
  }
}

// Each pane that's neither divided nor joined to other glass has the note that it had.
pub spec fn keeps_untouched(before: Glass, after: Glass) -> Bool {
  every heir, note in after.notes {
    every pane, was in before.notes {
      if is_untouched(before.layout.value, pane, after.layout.value, heir) { note == was }
    }
  }
}

// An untouched pane has another note only if no window with this lead and palette keeps the locks
// and every such pane's note.
pub spec fn changes_none_needlessly(before: Glass, after: Glass) -> Bool {
  keeps_untouched(before, after) or every other: Glass {
    if identical(other.layout, after.layout) and other.palette == before.palette {
      not (inherits_locks(before, other) and keeps_untouched(before, other))
    }
  }
}
