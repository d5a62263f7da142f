// Finds notes that grant the panes' wishes. Whenever the page has to choose notes, it asks here.
import ../geometry/layout { Layout }
import ./backtrack { is_solution, search }
import ./coloring { Wish, find_coloring }
import ./glass { Glass }
import ./graph { Graph }
import ./notes { Note, Palette }

// The window has this lead and palette, and each fixed pane has its note.
pub spec fn grants(glass: Glass, layout: Frozen<Layout>, palette: Palette, wishes: [Wish]) -> Bool {
  identical(glass.layout, layout)
    and glass.palette == palette
    and glass.size() == wishes.size
    and every pane, wish in wishes {
      if wish is :fixed(note) { glass.notes[pane] == note }
    }
}

// Gives a window in which the fixed panes are locked, or none if there can't be one.
pub fn grant(layout: Frozen<Layout>, palette: Palette, wishes: [Wish], seed: Int) -> Glass? {
  require wishes.size == layout.size()
  claim if succeeds and result is some(glass) {
    grants(glass, layout, palette, wishes)
      and every pane, wish in wishes { glass.locks[pane] == (wish is :fixed(_)) }
  }

  claim if succeeds and result is none {
    every other: Glass { not grants(other, layout, palette, wishes) }
  }

  notes = try find_notes(layout.graph, palette, wishes, seed)
  Glass.of(layout, palette, notes, wishes.map(wish => wish is :fixed(_)))
}

// The notes are from the palette, no two neighbors have the same, and each fixed pane has its own.
pub spec fn fulfills(notes: [Note], graph: Graph, palette: Palette, wishes: [Wish]) -> Bool {
  notes.size == wishes.size and graph.is_proper(notes) and every pane, note in notes {
    palette.has(note) and (if wishes[pane] is :fixed(only) { note == only })
  }
}

// The quick search's answer is used if it obeys every rule, and otherwise the full search decides.
pub fn find_notes(graph: Graph, palette: Palette, wishes: [Wish], seed: Int) -> List<Note>? {
  require wishes.size == graph.size()
  claim if succeeds and result is some(notes) { fulfills(notes, graph, palette, wishes) }
  claim if succeeds and result is none {
    every notes: List<Note> { not fulfills(notes, graph, palette, wishes) }
  }

  choices = wishes.map(wish => choices_for(wish, palette))

  // Any such notes are a solution, so a search that finds no solution has ruled them all out.
  prove every notes: List<Note> {
    if fulfills(notes, graph, palette, wishes) { is_solution(graph, choices, notes) }
  }

  if find_coloring(graph, palette, wishes, seed) is some(quick)
      and is_solution(graph, choices, quick) {
    return quick
  }

  search(graph, choices)
}

// The notes that a pane may have, with its preference first.
fn choices_for(wish: Wish, palette: Palette) -> List<Note> {
  claim every note: Note {
    result.has(note) == (palette.has(note) and (if wish is :fixed(only) { note == only }))
  }

  match wish {
    :fixed(only) => palette.filter(note => note == only)
    else => palette.sorted_by(note => wish != :prefers(note))
  }
}
