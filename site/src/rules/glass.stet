// A colored window. Only this file can make or change one, so its claims hold for every window that
// the page shows, plays or saves.
import ../counting { numbers_below }
import ../geometry/layout { Layout, share_an_edge }
import ./chain { Chain, chain_from, has_only, is_connected, swapped }
import ./notes { Note, Palette }

pub type Glass {
  pub readonly layout: Frozen<Layout>,
  pub readonly palette: Palette,
  pub readonly notes: List<Note>,
  pub readonly locks: List<Bool>,
}
  claim @notes.size == @layout.panes.size and @locks.size == @layout.panes.size
  claim has_no_unisons(@layout.value, @notes)
  claim every note in @notes { @palette.has(note) }

// Panes that share an edge never have the same note.
pub spec fn has_no_unisons(layout: Layout, notes: [Note]) -> Bool {
  every a in 0..notes.size {
    every b in 0..notes.size {
      if a != b and share_an_edge(layout.panes[a], layout.panes[b]) { notes[a] != notes[b] }
    }
  }
}

// Whether only the notes of unlocked panes differ, or the palette.
pub spec fn keeps_lead_and_locks(before: Glass, after: Glass) -> Bool {
  identical(after.layout, before.layout)
    and after.locks == before.locks
    and every pane, note in before.notes {
      if before.locks[pane] { after.notes[pane] == note }
    }
}

// Accepts any coloring that keeps the rules, and no other.
pub fn Glass.of(layout: Frozen<Layout>, palette: Palette, notes: [Note], locks: [Bool]) -> Glass? {
  spec fits = notes.size == layout.panes.size and locks.size == layout.panes.size
  claim (result is not none)
    == (fits and has_no_unisons(layout.value, notes) and every note in notes { palette.has(note) })
  claim if result is some(glass) {
    identical(glass.layout, layout)
      and glass.palette == palette
      and glass.notes == notes
      and glass.locks == locks
  }

  if locks.size != layout.panes.size or not layout.graph.is_proper(notes) { return none }
  if not notes.all(note => palette.has(note)) { return none }
  Glass { layout, palette, notes, locks }
}

pub fn Glass.size(self) -> Size { @notes.size }

pub fn Glass.locked_panes(self) -> List<Int> { numbers_below(@size()).filter(pane => @locks[pane]) }

pub fn Glass.set_lock(edit self, pane: Int, is_locked: Bool) {
  require 0 <= pane < @size()
  claim identical(self, Glass { ..old self, locks: @locks })
  claim every other, was in old @locks {
    @locks[other] == if other == pane { is_locked } else { was }
  }

  @locks[pane] = is_locked
}

// An exchange of two notes along a chain. It's refused if there are `blockers`, which are the
// locked panes that it would alter.
pub data Swap { chain: Chain, from: Note, to: Note, blockers: List<Int> }

pub fn Swap.is_refused(self) -> Bool { not @blockers.is_empty() }

// What it would take to give a pane this note.
pub fn Glass.plan_swap(self, pane: Int, note: Note) -> Swap {
  require 0 <= pane < @size()
  claim result.from == @notes[pane] and result.to == note and result.chain.panes.first() == pane

  // The chain is all that's connected to the pane through the two notes, and nothing else.
  claim has_only(@notes, result.chain.panes, @notes[pane], note)
  claim is_connected(@layout.graph, result.chain.panes, result.chain.parents)
  claim every link in result.chain.panes {
    chain.takes_in(@notes, result.chain.panes, @layout.graph.neighbors[link], @notes[pane], note)
  }

  claim every other: Int {
    result.blockers.has(other)
      == (result.chain.panes.has(other) and @locks[other] and note != @notes[pane])
  }

  links = chain_from(@layout.graph, @notes, pane, note)
  blockers = links.panes.filter(link => @locks[link] and note != @notes[pane])
  Swap { chain: links, from: @notes[pane], to: note, blockers }
}

// Gives a pane this note by swapping along its chain, unless that would alter a locked pane.
pub fn Glass.recolor(edit self, pane: Int, note: Note) -> Swap {
  require 0 <= pane < @size() and @palette.has(note)
  claim result == old @plan_swap(pane, note)
  claim if result.is_refused() { identical(self, old self) } else { @notes[pane] == note }
  claim every other, was in old @notes {
    if result.is_refused() or not result.chain.panes.has(other) {
      @notes[other] == was
    } else {
      @notes[other] == if was == note { result.from } else { note }
    }
  }

  // No locked pane changes, and nothing changes but notes.
  claim every other, was in old @notes {
    if old @locks[other] { @notes[other] == was }
  }

  claim identical(self, Glass { ..old self, notes: @notes })

  swap = @plan_swap(pane, note)
  if not swap.is_refused() { @notes = swapped(@notes, swap.chain.panes, swap.from, note) }
  swap
}
