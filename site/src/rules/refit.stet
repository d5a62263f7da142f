// The changes after which the page has to choose notes itself: new lead, a new palette, a shuffle.
// Each keeps the locked panes' notes, or else is refused.
import ../counting { numbers_below }
import ../geometry/layout { Layout }
import ../geometry/leadwork { Leadwork }
import ../geometry/lineage { Lineage, Remnant, is_lineage, is_untouched }
import ./backtrack { is_solution, search }
import ./coloring { Wish, find_coloring }
import ./glass { Glass }
import ./motif { suggest_notes }
import ./notes { Note, Palette }

// Past these, a window is too fine to see or to hear, and slow to change.
pub const most_panes = 250
pub const most_edges = 5000

pub type Refusal =
  | too_intricate
  // These locked panes would lose their notes, or would force two neighbors to be the same.
  | locked(List<Int>)
  // These locked panes leave so little room that the search gave up.
  | undecided(List<Int>)
  // These locked panes would be cut so thin that a neighbor would take them in, lock and all.
  | too_thin(List<Int>)

// Colors a window from nothing.
pub fn glaze(take leadwork: Leadwork, palette: Palette, seed: Int) -> Glass {
  layout = Frozen.of(Layout(leadwork))
  wishes = suggest_notes(layout.value, palette, seed).map(note => Wish.prefers(note))
  (grant(layout, palette, wishes, seed) catch _ { none })
    else panic("five notes are enough when nothing is locked")
}

// The window has this lead and palette, and each fixed pane has its note.
spec fn grants(glass: Glass, layout: Frozen<Layout>, palette: Palette, wishes: [Wish]) -> Bool {
  identical(glass.layout, layout)
    and glass.palette == palette
    and glass.size() == wishes.size
    and every pane, wish in wishes {
      if wish is :fixed(note) { glass.notes[pane] == note }
    }
}

// Gives a window in which the fixed panes are locked, or none if there can't be one. The quick
// search's answer is used if it obeys every rule, and otherwise the full search decides.
fn grant(layout: Frozen<Layout>, palette: Palette, wishes: [Wish], seed: Int) -> Glass? {
  require wishes.size == layout.size()
  claim if succeeds and result is some(glass) {
    grants(glass, layout, palette, wishes)
      and every pane, wish in wishes { glass.locks[pane] == (wish is :fixed(_)) }
  }

  claim if succeeds and result is none {
    every other: Glass { not grants(other, layout, palette, wishes) }
  }

  choices = wishes.map(wish => choices_for(wish, palette))

  // Any such window is a solution, so a search that finds no solution has ruled them all out.
  prove every other: Glass {
    if grants(other, layout, palette, wishes) { is_solution(layout.graph, choices, other.notes) }
  }

  notes = if find_coloring(layout.graph, palette, wishes, seed) is some(quick)
      and is_solution(layout.graph, choices, quick) {
    quick
  } else {
    try search(layout.graph, choices)
  }

  Glass.of(layout, palette, notes, wishes.map(wish => wish is :fixed(_)))
}

// The notes that a pane may have, with its preference first.
fn choices_for(wish: Wish, palette: Palette) -> List<Note> {
  claim every note: Note {
    result.has(note) == (palette.has(note) and (if wish is :fixed(only) { note == only }))
  }

  match wish {
    :fixed(only) => palette.filter(note => note == only)
    else => palette.sorted_by(note => wish != :prefers(note))
  }
}

// Whether only the notes of unlocked panes differ, or the palette.
pub spec fn keeps_lead_and_locks(before: Glass, after: Glass) -> Bool {
  identical(after.layout, before.layout)
    and after.locks == before.locks
    and every pane, note in before.notes {
      if before.locks[pane] { after.notes[pane] == note }
    }
}

// No window has this lead and palette, and keeps the locked notes.
pub spec fn cannot_retune(glass: Glass, palette: Palette) -> Bool {
  every other: Glass {
    not (keeps_lead_and_locks(glass, other) and other.palette == palette)
  }
}

// Gives the unlocked panes these notes, as nearly as the rules allow. If the search gives up, the
// notes stay as they are, so long as the palette has them.
fn recast(glass: Glass, palette: Palette, wanted: [Note?], seed: Int) -> Glass {
  require wanted.size == glass.size()
  claim if succeeds {
    keeps_lead_and_locks(glass, result) and result.palette == palette
  }

  claim if fails Refusal.locked(_) { cannot_retune(glass, palette) }
  claim never fails Refusal.too_intricate
  claim if glass.notes.all(note => palette.has(note)) { succeeds }

  wishes = List.filled_by(glass.size(), pane => {
    if glass.locks[pane] { Wish.fixed(glass.notes[pane]) } else { preference(wanted[pane]) }
  })

  unchanged = Glass.of(glass.layout, palette, glass.notes, glass.locks)
  granted = grant(glass.layout, palette, wishes, seed) catch _ {
    return unchanged else fail Refusal.undecided(glass.locked_panes())
  }

  granted else fail Refusal.locked(glass.locked_panes())
}

fn preference(note: Note?) -> Wish {
  if note is some(wanted) { :prefers(wanted) } else { :anything }
}

pub fn shuffle(glass: Glass, seed: Int) -> Glass {
  claim succeeds and keeps_lead_and_locks(glass, result) and result.palette == glass.palette

  suggested = suggest_notes(glass.layout.value, glass.palette, seed)
  recast(glass, glass.palette, suggested.map(note => some(note)), seed)
}

// Notes that are in both palettes stay, and the rest are replaced in order, so the tune keeps its
// shape. A sixth note is given a share of the panes, so that it's heard at once.
pub fn retune(glass: Glass, palette: Palette, seed: Int) -> Glass {
  claim if succeeds {
    keeps_lead_and_locks(glass, result) and result.palette == palette
  }

  claim if fails Refusal.locked(_) { cannot_retune(glass, palette) }
  claim never fails Refusal.too_intricate

  // So adding a sixth note is never refused.
  claim if glass.notes.all(note => palette.has(note)) { succeeds }

  stranded = glass.locked_panes().filter(pane => not palette.has(glass.notes[pane]))
  if not stranded.is_empty() { fail Refusal.locked(stranded) }

  dropped = glass.palette.filter(note => not palette.has(note))
  added = palette.filter(note => not glass.palette.has(note))
  var wanted = glass.notes.map(note => {
    if dropped.find(note) is some(rank) { added.get(rank) } else { some(note) }
  })

  if added.get(dropped.size) is some(sixth) {
    for pane in scattered_panes(glass) { wanted[pane] = sixth }
  }

  recast(glass, palette, wanted, seed)
}

// About a sixth of the unlocked panes, of which no two are neighbors.
fn scattered_panes(glass: Glass) -> List<Int> {
  unlocked = numbers_below(glass.size()).filter(pane => not glass.locks[pane])
  var picked = List<Int>()
  for i in 0..unlocked.size by 6 {
    pane = unlocked[i]
    if not picked.any(other => glass.layout.graph.touches(pane, other)) { picked.push(pane) }
  }

  picked
}

// Fits the glass to new lead. Each old pane leaves its lock to whichever new pane has its heart,
// which is where its padlock is drawn. Locked notes are kept first, then those of untouched panes,
// and then those of panes that are divided or joined.
pub fn recut(glass: Glass, take leadwork: Leadwork, seed: Int) -> Glass {
  spec lead = old leadwork
  claim if succeeds {
    result.layout.leadwork == lead
      and result.palette == glass.palette
      and inherits_locks(glass, result)
      and adds_no_locks(glass, result)
  }

  claim if succeeds and search never failed { changes_none_needlessly(glass, result) }
  claim (fails Refusal.too_intricate)
    == (lead.rim.size + lead.leads.size > 5000 or Layout(lead).size() > 250)
  claim if fails Refusal.locked(_) { cannot_refit(glass, Layout(lead)) }

  if leadwork.rim.size + leadwork.leads.size > most_edges { fail Refusal.too_intricate }
  layout = Frozen.of(Layout(leadwork))
  if layout.panes.size > most_panes { fail Refusal.too_intricate }
  refit_to(glass, layout, Lineage(glass.layout.value, layout.value), seed)
}

// Fits the glass to lead that has had lines added. Unlike an erasure, that isn't meant to join a
// locked pane to a neighbor.
pub fn cut(glass: Glass, take leadwork: Leadwork, seed: Int) -> Glass {
  spec lead = old leadwork
  claim if succeeds {
    result.layout.leadwork == lead
      and result.palette == glass.palette
      and inherits_locks(glass, result)
      and adds_no_locks(glass, result)
      and locks_only_locked_glass(glass, result)
      and locks_outlast(glass, result.layout.value)
  }

  claim if succeeds and search never failed { changes_none_needlessly(glass, result) }
  claim (fails Refusal.too_intricate)
    == (lead.rim.size + lead.leads.size > 5000 or Layout(lead).size() > 250)
  claim if fails Refusal.locked(_) { cannot_refit(glass, Layout(lead)) }

  changed = recut(glass, leadwork, seed)
  lost = glass.locked_panes()
    .filter(pane => not outlasts(glass.layout.value, pane, changed.layout.value))
  if not lost.is_empty() { fail Refusal.too_thin(lost) }

  // So each new locked pane is a piece of an old one.
  prove locks_outlast(glass, changed.layout.value)
  changed
}

// Whether the new pane that has an old one's heart is a piece of it, and not a neighbor.
fn outlasts(before: Layout, pane: Int, after: Layout) -> Bool {
  after.pane_at(before.hearts[pane]) is some(heir)
    and after.panes[heir].lies_mostly_in(before.panes[pane])
}

pub spec fn locks_outlast(glass: Glass, after: Layout) -> Bool {
  every pane, is_locked in glass.locks {
    if is_locked { outlasts(glass.layout.value, pane, after) }
  }
}

// Each pane that's locked now is mostly glass that was locked before, in the same note.
pub spec fn locks_only_locked_glass(before: Glass, after: Glass) -> Bool {
  every heir, is_locked in after.locks {
    if is_locked {
      any pane, shape in before.layout.panes {
        before.locks[pane]
          and before.notes[pane] == after.notes[heir]
          and after.layout.panes[heir].lies_mostly_in(shape)
      }
    }
  }
}

// The pane that's now under each old padlock is locked, and has the same note.
pub spec fn inherits_locks(before: Glass, after: Glass) -> Bool {
  every pane, note in before.notes {
    if before.locks[pane] {
      after.layout.value.pane_at(before.layout.hearts[pane]) is some(heir)
        and after.locks[heir]
        and after.notes[heir] == note
    }
  }
}

pub spec fn adds_no_locks(before: Glass, after: Glass) -> Bool {
  every heir, is_locked in after.locks {
    if is_locked {
      any pane, heart in before.layout.hearts {
        before.locks[pane] and after.layout.value.pane_at(heart) == heir
      }
    }
  }
}

// No window has the new lead and the old palette, and keeps the locked notes.
pub spec fn cannot_refit(glass: Glass, layout: Layout) -> Bool {
  every other: Glass {
    if identical(other.layout.value, layout) and other.palette == glass.palette {
      not inherits_locks(glass, other)
    }
  }
}

// Each pane that's neither divided nor joined to other glass has the note that it had.
pub spec fn keeps_untouched(before: Glass, after: Glass) -> Bool {
  every heir, note in after.notes {
    every pane, was in before.notes {
      if is_untouched(before.layout.value, pane, after.layout.value, heir) { note == was }
    }
  }
}

// An untouched pane has another note only if no window with this lead and palette keeps the locks
// and every such pane's note.
pub spec fn changes_none_needlessly(before: Glass, after: Glass) -> Bool {
  keeps_untouched(before, after) or every other: Glass {
    if identical(other.layout, after.layout) and other.palette == before.palette {
      not (inherits_locks(before, other) and keeps_untouched(before, other))
    }
  }
}

// Colors panes that have been traced already, so that several verses can share that work.
pub fn refit_to(glass: Glass, layout: Frozen<Layout>, lineage: Lineage, seed: Int) -> Glass {
  proved require is_lineage(lineage, glass.layout.value, layout.value)
  claim if succeeds {
    identical(result.layout, layout)
      and result.palette == glass.palette
      and inherits_locks(glass, result)
      and adds_no_locks(glass, result)
  }

  claim if succeeds and search never failed { changes_none_needlessly(glass, result) }
  claim if fails Refusal.locked(_) { cannot_refit(glass, layout.value) }
  claim never fails Refusal.too_intricate

  wishes = inherited_wishes(glass, layout, lineage.heirs)
  spared = spare_untouched(glass, layout, lineage, wishes, seed) catch _ { none }
  if spared is some(fitted) { return fitted }

  // No way was found to keep every untouched pane's note, so those are only preferences.
  granted = grant(layout, glass.palette, wishes, seed) catch _ {
    fail Refusal.undecided(glass.locked_panes())
  }

  granted else fail Refusal.locked(glass.locked_panes())
}

// What each new pane asks for. It fails if two padlocks with different notes are on one pane.
fn inherited_wishes(glass: Glass, layout: Frozen<Layout>, heirs: [Int?]) -> List<Wish> {
  proved require heirs.size == glass.size()
    and every pane, heir in heirs { heir == layout.value.pane_at(glass.layout.hearts[pane]) }
  claim if succeeds {
    result.size == layout.size() and fixes_just_locks(glass, heirs, result)
  }

  claim if fails Refusal(refusal) { refusal is :locked(_) and cannot_refit(glass, layout.value) }

  wishes = List.filled_by(layout.panes.size, heir => inheritance(glass, heirs, heir))
  for pane, note in glass.notes {
    if not glass.locks[pane] { continue }
    is_kept = heirs[pane] is some(heir) and wishes[heir] == :fixed(note)
    if not is_kept {
      fail Refusal.locked(glass.locked_panes().filter(it => heirs[it] == heirs[pane]))
    }
  }

  wishes
}

spec fn fixes_just_locks(glass: Glass, heirs: [Int?], wishes: [Wish]) -> Bool {
  (every pane, note in glass.notes {
    if glass.locks[pane] { heirs[pane] is some(heir) and wishes[heir] == :fixed(note) }
  })
    and every heir, wish in wishes {
      if wish is :fixed(note) {
        any pane, it in heirs {
          it == heir and glass.locks[pane] and glass.notes[pane] == note
        }
      }
    }
}

// Grants the wishes and keeps every untouched pane's note too, or gives none if nothing can.
fn spare_untouched(
  glass: Glass,
  layout: Frozen<Layout>,
  lineage: Lineage,
  wishes: [Wish],
  seed: Int,
) -> Glass? {
  proved require is_lineage(lineage, glass.layout.value, layout.value)
    and wishes.size == layout.size()
    and fixes_just_locks(glass, lineage.heirs, wishes)
  claim if succeeds and result is some(after) {
    grants(after, layout, glass.palette, wishes)
      and keeps_untouched(glass, after)
      and every pane, wish in wishes { after.locks[pane] == (wish is :fixed(_)) }
  }

  claim if succeeds and result is none {
    every other: Glass {
      not (grants(other, layout, glass.palette, wishes) and keeps_untouched(glass, other))
    }
  }

  claim if fails { search failed _ }

  strict = List.filled_by(wishes.size, heir => {
    if lineage.untouched[heir] is some(pane) { Wish.fixed(glass.notes[pane]) } else { wishes[heir] }
  })

  draft = try grant(layout, glass.palette, strict, seed)
  remnants = lineage.remnants(glass.layout.value, layout.value)
  notes = hand_down(glass.notes, remnants, draft, seed).notes
  Glass.of(layout, glass.palette, notes, wishes.map(wish => wish is :fixed(_)))
}

// Gives each old pane's note to the first of its remnants that can have it. In `draft` and in the
// result, a lock only means that the pane's note is settled.
fn hand_down(old_notes: [Note], remnants: [Remnant], take draft: Glass, seed: Int) -> Glass {
  claim result.palette == (old draft).palette and keeps_settled(old draft, result)

  var glass = draft, handed_down = Set<Int>()
  for Remnant { pane, piece } in remnants {
    if handed_down.has(pane) { continue }
    note = old_notes[pane]
    if glass.notes[piece] != note {
      if glass.locks[piece] { continue }
      wishes = List.filled_by(glass.size(), other => {
        wanted = if other == piece { note } else { glass.notes[other] }
        if other == piece or glass.locks[other] { Wish.fixed(wanted) } else { Wish.prefers(wanted) }
      })

      granted = grant(glass.layout, glass.palette, wishes, seed) catch _ { return glass }
      glass = granted else continue
    }

    glass.set_lock(piece, true)
    handed_down.add(pane)
  }

  glass
}

spec fn keeps_settled(before: Glass, after: Glass) -> Bool {
  identical(after.layout, before.layout) and every pane, note in before.notes {
    if before.locks[pane] { after.locks[pane] and after.notes[pane] == note }
  }
}

// When several panes become one, a locked one decides its note, or else the largest.
fn inheritance(glass: Glass, heirs: [Int?], heir: Int) -> Wish {
  require heirs.size == glass.size()
  claim if result is :fixed(note) {
    any pane, it in heirs {
      it == heir and glass.locks[pane] and glass.notes[pane] == note
    }
  } else {
    every pane, it in heirs {
      if it == heir { not glass.locks[pane] }
    }
  }

  forebears = numbers_below(glass.size()).filter(pane => heirs[pane] == heir)
  if forebears.first_where(it => glass.locks[it]) is some(pane) { return :fixed(glass.notes[pane]) }
  largest = forebears.max_by(it => glass.layout.panes[it].area()) else return :anything
  :prefers(glass.notes[largest])
}
