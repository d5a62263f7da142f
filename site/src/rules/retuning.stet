// New notes over the same lead: a shuffle or a new palette. Each keeps the locked panes' notes.
import ../counting { numbers_below }
import ./coloring { Wish }
import ./glass { Glass, keeps_lead_and_locks }
import ./granting { grant }
import ./motif { suggest_notes }
import ./notes { Note, Palette }
import ./refusal { Refusal }

pub fn shuffle(glass: Glass, seed: Int) -> Glass {
  claim succeeds and keeps_lead_and_locks(glass, result) and result.palette == glass.palette

  suggested = suggest_notes(glass.layout.value, glass.palette, seed)
  recast(glass, glass.palette, suggested.map(note => some(note)), seed)
}

// Notes that are in both palettes stay, and the rest are replaced in order, so the tune keeps its
// shape. A sixth note is given a share of the panes, so that it's heard at once.
pub fn retune(glass: Glass, palette: Palette, seed: Int) -> Glass {
  claim if succeeds {
    keeps_lead_and_locks(glass, result) and result.palette == palette
  }

  claim if fails Refusal.locked(_) { cannot_retune(glass, palette) }
  claim never fails Refusal.too_intricate

  // So adding a sixth note is never refused.
  claim if glass.notes.all(note => palette.has(note)) { succeeds }

  stranded = glass.locked_panes().filter(pane => not palette.has(glass.notes[pane]))
  if not stranded.is_empty() { fail Refusal.locked(stranded) }

  dropped = glass.palette.filter(note => not palette.has(note))
  added = palette.filter(note => not glass.palette.has(note))
  var wanted = glass.notes.map(note => {
    if dropped.find(note) is some(rank) { added.get(rank) } else { some(note) }
  })

  if added.get(dropped.size) is some(sixth) {
    for pane in scattered_panes(glass) { wanted[pane] = sixth }
  }

  recast(glass, palette, wanted, seed)
}

// About a sixth of the unlocked panes, of which no two are neighbors.
fn scattered_panes(glass: Glass) -> List<Int> {
  unlocked = numbers_below(glass.size()).filter(pane => not glass.locks[pane])
  var picked = List<Int>()
  for i in 0..unlocked.size by 6 {
    pane = unlocked[i]
    if not picked.any(other => glass.layout.graph.touches(pane, other)) { picked.push(pane) }
  }

  picked
}

// No window has this lead and palette, and keeps the locked notes.
pub spec fn cannot_retune(glass: Glass, palette: Palette) -> Bool {
  every other: Glass {
    not (keeps_lead_and_locks(glass, other) and other.palette == palette)
  }
}

// Gives the unlocked panes these notes, as nearly as the rules allow. If the search gives up, the
// notes stay as they are, so long as the palette has them.
fn recast(glass: Glass, palette: Palette, wanted: [Note?], seed: Int) -> Glass {
  require wanted.size == glass.size()
  claim if succeeds {
    keeps_lead_and_locks(glass, result) and result.palette == palette
  }

  claim if fails Refusal.locked(_) { cannot_retune(glass, palette) }
  claim never fails Refusal.too_intricate
  claim if glass.notes.all(note => palette.has(note)) { succeeds }

  wishes = List.filled_by(glass.size(), pane => {
    if glass.locks[pane] { Wish.fixed(glass.notes[pane]) } else { preference(wanted[pane]) }
  })

  unchanged = Glass.of(glass.layout, palette, glass.notes, glass.locks)
  granted = grant(glass.layout, palette, wishes, seed) catch _ {
    return unchanged else fail Refusal.undecided(glass.locked_panes())
  }

  granted else fail Refusal.locked(glass.locked_panes())
}

fn preference(note: Note?) -> Wish {
  if note is some(wanted) { :prefers(wanted) } else { :anything }
}
