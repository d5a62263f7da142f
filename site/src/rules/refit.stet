// Fits a verse to new lead, after a cut or an erasure. It keeps the locked panes' notes, or else is
// refused.
import ../counting { numbers_below }
import ../geometry/layout { Layout }
import ../geometry/leadwork { Leadwork }
import ../geometry/lineage { Lineage, Remnant, is_lineage }
import ./backtrack { search }
import ./coloring { Wish }
import ./glass { Glass }
import ./granting { find_notes, fulfills, grant, grants }
import ./graph { Graph }
import ./limits { most_edges, most_panes }
import ./notes { Note }
import ./refit_spec {
  adds_no_locks, cannot_refit, changes_none_needlessly, inherits_locks, keeps_untouched,
  locks_only_locked_glass,
}
import ./refusal { Refusal }

// An erasure may join a locked pane to other glass, and a cut may not.
pub type LeadChange = cut | erasure

// What new lead does to the panes, which is the same in every verse. `too_thin` has the locked
// panes that a cut would lose in a neighbor.
pub data Tracing {
  change: LeadChange,
  layout: Frozen<Layout>,
  lineage: Lineage,
  too_thin: List<Int>,
}

pub spec fn is_tracing_for(tracing: Tracing, glass: Glass) -> Bool {
  is_lineage(tracing.lineage, glass.layout.value, tracing.layout.value)
    and (if tracing.change == :cut and tracing.too_thin.is_empty() {
      locks_outlast(glass, tracing.layout.value)
    })
}

pub fn trace_lead(glass: Glass, take leadwork: Leadwork, change: LeadChange) -> Tracing {
  spec lead = old leadwork
  claim if succeeds {
    identical(result.layout.value, Layout(lead))
      and result.layout.leadwork == lead
      and result.change == change
      and is_tracing_for(result, glass)
  }

  claim fails == (lead.rim.size + lead.leads.size > 5000 or Layout(lead).size() > 250)
  claim if fails Refusal(refusal) { refusal == :too_intricate }

  if leadwork.rim.size + leadwork.leads.size > most_edges { fail Refusal.too_intricate }
  layout = Frozen.of(Layout(leadwork))
  if layout.panes.size > most_panes { fail Refusal.too_intricate }
  too_thin = match change {
    :cut =>
      glass.locked_panes().filter(pane => not outlasts(glass.layout.value, pane, layout.value))
    :erasure => []
  }

  Tracing { change, layout, lineage: Lineage(glass.layout.value, layout.value), too_thin }
}

// Whether the new pane that has an old one's heart is a piece of it, and not a neighbor.
fn outlasts(before: Layout, pane: Int, after: Layout) -> Bool {
  after.pane_at(before.hearts[pane]) is some(heir)
    and after.panes[heir].lies_mostly_in(before.panes[pane])
}

spec fn locks_outlast(glass: Glass, after: Layout) -> Bool {
  every pane, is_locked in glass.locks {
    if is_locked { outlasts(glass.layout.value, pane, after) }
  }
}

// Each old pane leaves its lock to whichever new pane has its heart, which is where its padlock is
// drawn.
pub fn fit_verse(glass: Glass, tracing: Tracing, seed: Int) -> Glass {
  proved require is_tracing_for(tracing, glass)
  claim if succeeds {
    identical(result.layout, tracing.layout)
      and result.palette == glass.palette
      and inherits_locks(glass, result)
      and adds_no_locks(glass, result)
  }

  claim if succeeds and tracing.change == :cut {
    locks_only_locked_glass(glass, result) and locks_outlast(glass, result.layout.value)
  }

  claim if succeeds and search never failed { changes_none_needlessly(glass, result) }
  claim if fails Refusal.locked(_) { cannot_refit(glass, tracing.layout.value) }
  claim never fails Refusal.too_intricate

  // If the locked notes can't be kept at all, that's the reason that is given.
  fitted = color_new_panes(glass, tracing.layout, tracing.lineage, seed)
  if not tracing.too_thin.is_empty() { fail Refusal.too_thin(tracing.too_thin) }
  fitted
}

// Locked notes are kept first, then those of untouched panes, and then those of panes that are
// divided or joined.
fn color_new_panes(glass: Glass, layout: Frozen<Layout>, lineage: Lineage, seed: Int) -> Glass {
  proved require is_lineage(lineage, glass.layout.value, layout.value)
  claim if succeeds {
    identical(result.layout, layout)
      and result.palette == glass.palette
      and inherits_locks(glass, result)
      and adds_no_locks(glass, result)
  }

  claim if succeeds and search never failed { changes_none_needlessly(glass, result) }
  claim if fails Refusal.locked(_) { cannot_refit(glass, layout.value) }
  claim never fails Refusal.too_intricate

  wishes = inherited_wishes(glass, layout, lineage.heirs)
  spared = spare_untouched(glass, layout, lineage, wishes, seed) catch _ { none }
  if spared is some(fitted) { return fitted }

  // No way was found to keep every untouched pane's note, so those are only preferences.
  granted = grant(layout, glass.palette, wishes, seed) catch _ {
    fail Refusal.undecided(glass.locked_panes())
  }

  granted else fail Refusal.locked(glass.locked_panes())
}

// What each new pane asks for. It fails if two padlocks with different notes are on one pane.
fn inherited_wishes(glass: Glass, layout: Frozen<Layout>, heirs: [Int?]) -> List<Wish> {
  proved require heirs.size == glass.size()
    and every pane, heir in heirs { heir == layout.value.pane_at(glass.layout.hearts[pane]) }
  claim if succeeds {
    result.size == layout.size() and fixes_just_locks(glass, heirs, result)
  }

  claim if fails Refusal(refusal) { refusal is :locked(_) and cannot_refit(glass, layout.value) }

  wishes = List.filled_by(layout.panes.size, heir => inheritance(glass, heirs, heir))
  for pane, note in glass.notes {
    if not glass.locks[pane] { continue }
    is_kept = heirs[pane] is some(heir) and wishes[heir] == :fixed(note)
    if not is_kept {
      fail Refusal.locked(glass.locked_panes().filter(it => heirs[it] == heirs[pane]))
    }
  }

  wishes
}

// When several panes become one, a locked one decides its note, or else the largest.
fn inheritance(glass: Glass, heirs: [Int?], heir: Int) -> Wish {
  require heirs.size == glass.size()
  claim if result is :fixed(note) {
    any pane, it in heirs {
      it == heir and glass.locks[pane] and glass.notes[pane] == note
    }
  } else {
    every pane, it in heirs {
      if it == heir { not glass.locks[pane] }
    }
  }

  forebears = numbers_below(glass.size()).filter(pane => heirs[pane] == heir)
  if forebears.first_where(it => glass.locks[it]) is some(pane) { return :fixed(glass.notes[pane]) }
  largest = forebears.max_by(it => glass.layout.panes[it].area()) else return :anything
  :prefers(glass.notes[largest])
}

spec fn fixes_just_locks(glass: Glass, heirs: [Int?], wishes: [Wish]) -> Bool {
  (every pane, note in glass.notes {
    if glass.locks[pane] { heirs[pane] is some(heir) and wishes[heir] == :fixed(note) }
  })
    and every heir, wish in wishes {
      if wish is :fixed(note) {
        any pane, it in heirs {
          it == heir and glass.locks[pane] and glass.notes[pane] == note
        }
      }
    }
}

// Grants the wishes and keeps every untouched pane's note too, or gives none if nothing can.
fn spare_untouched(
  glass: Glass,
  layout: Frozen<Layout>,
  lineage: Lineage,
  wishes: [Wish],
  seed: Int,
) -> Glass? {
  proved require is_lineage(lineage, glass.layout.value, layout.value)
    and wishes.size == layout.size()
    and fixes_just_locks(glass, lineage.heirs, wishes)
  claim if succeeds and result is some(after) {
    grants(after, layout, glass.palette, wishes)
      and keeps_untouched(glass, after)
      and every pane, wish in wishes { after.locks[pane] == (wish is :fixed(_)) }
  }

  claim if succeeds and result is none {
    every other: Glass {
      not (grants(other, layout, glass.palette, wishes) and keeps_untouched(glass, other))
    }
  }

  claim if fails { search failed _ }

  strict = List.filled_by(wishes.size, heir => {
    if lineage.untouched[heir] is some(pane) { Wish.fixed(glass.notes[pane]) } else { wishes[heir] }
  })

  draft = try find_notes(layout.graph, glass.palette, strict, seed)
  remnants = lineage.remnants(glass.layout.value, layout.value)
  notes = hand_down(glass, remnants, layout.graph, strict, draft, seed)
  Glass.of(layout, glass.palette, notes, wishes.map(wish => wish is :fixed(_)))
}

// Alters the draft, to give each old pane's note to the first of its remnants that can have it. A
// new pane is settled, and keeps its note, if its wish is fixed or once it has been handed one.
fn hand_down(
  before: Glass,
  remnants: [Remnant],
  graph: Graph,
  wishes: [Wish],
  take draft: List<Note>,
  seed: Int,
) -> List<Note> {
  proved require fulfills(draft, graph, before.palette, wishes)
  claim fulfills(result, graph, before.palette, wishes)

  var notes = draft, handed_down = Set<Int>()
  var is_settled = wishes.map(wish => wish is :fixed(_))
  for Remnant { pane, piece } in remnants {
    invariant every other, wish in wishes {
      if wish is :fixed(_) { is_settled[other] }
    }

    if handed_down.has(pane) { continue }
    note = before.notes[pane]
    if notes[piece] != note {
      if is_settled[piece] { continue }
      trial = List.filled_by(notes.size, other => {
        wanted = if other == piece { note } else { notes[other] }
        if other == piece or is_settled[other] { Wish.fixed(wanted) } else { Wish.prefers(wanted) }
      })

      found = find_notes(graph, before.palette, trial, seed) catch _ { return notes }
      notes = found else continue
    }

    is_settled[piece] = true
    handed_down.add(pane)
  }

  notes
}
