// A quick search for notes that make all neighbors differ. Nothing here is proved, so granting.stet
// checks each answer before it uses one, and asks backtrack.stet if there's none.
import random
import ../counting { numbers_below }
import ./backtrack { is_free }
import ./chain { chain_from, swapped }
import ./graph { Graph }
import ./notes { Note }

// What a pane asks of the search. A preferred note is kept if it can be, and a fixed one always.
pub type Wish = anything | prefers(Note) | fixed(Note)

// Locks can make a search miss a coloring that exists, so it gets several tries.
const tries = 12

// A coloring that is partly done.
type Draft { notes: List<Note?>, rng: random.Rng }

// Gives a note of the palette to every pane, or none if it finds no way to keep the fixed ones.
pub fn find_coloring(graph: Graph, palette: [Note], wishes: [Wish], seed: Int) -> List<Note>? {
  order = crowded_first(graph)
  for attempt in 0..tries {
    var draft = Draft { notes: wishes.map(fixed_note), rng: random.stream(seed, attempt) }

    // The first try changes as little as it can. The rest keep strictly to the order, which is
    // sure to work with five notes when nothing is fixed.
    if attempt == 0 { draft.grant_preferences(graph, wishes) }
    if draft.finish(graph, palette, wishes, order) { return draft.notes.filter_map(note => note) }
  }

  none
}

fn fixed_note(wish: Wish) -> Note? {
  if wish is :fixed(note) { note } else { none }
}

// An order in which no pane of a flat window has more than five neighbors before it. It comes from
// setting aside the pane with the fewest neighbors again and again, and then going backward.
fn crowded_first(graph: Graph) -> List<Int> {
  var left = numbers_below(graph.size())
  var counts = graph.neighbors.map(others => Int(others.size))
  var order = List<Int>()
  while left.min_by(pane => counts[pane]) is some(pane) {
    order.push(pane)
    for other in graph.neighbors[pane] { counts[other] -= 1 }
    left.retain(other => other != pane)
  }

  order.reversed()
}

fn Draft.grant_preferences(edit self, graph: Graph, wishes: [Wish]) {
  for pane, wish in wishes {
    if wish is :prefers(note) and is_free(graph, @notes, pane, note) { @notes[pane] = note }
  }
}

// Colors the panes that have no note yet, and returns false if it gets stuck.
fn Draft.finish(edit self, graph: Graph, palette: [Note], wishes: [Wish], order: [Int]) -> Bool {
  for pane in order {
    if @notes[pane] is not none { continue }
    choices = @ranked(palette, wishes[pane])
    if choices.first_where(note => is_free(graph, @notes, pane, note)) is some(note) {
      @notes[pane] = note
    } else {
      @notes = make_room(graph, @notes, choices, wishes, pane) else return false
    }
  }

  true
}

// The pane's own preference comes first, and then the notes that the window has least of.
fn Draft.ranked(edit self, palette: [Note], wish: Wish) -> List<Note> {
  var choices = palette.map(note => note)
  @rng.shuffle(edit choices)
  choices.sorted_by(note => (wish != :prefers(note), @notes.count(used => used == note)))
}

// Colors a pane whose neighbors have every note, by swapping one of those notes away from it.
fn make_room(
  graph: Graph,
  notes: [Note?],
  choices: [Note],
  wishes: [Wish],
  pane: Int,
) -> List<Note?>? {
  for note in choices {
    for substitute in choices {
      if substitute == note { continue }
      var trial = swapped_away(graph, notes, wishes, pane, note, substitute) else continue
      trial[pane] = note
      return trial
    }
  }

  none
}

// Swaps the chain of each neighbor that has `note`. That fails if a chain holds a fixed pane, or if
// it comes back round and brings the note to another neighbor.
fn swapped_away(
  graph: Graph,
  notes: [Note?],
  wishes: [Wish],
  pane: Int,
  note: Note,
  substitute: Note,
) -> List<Note?>? {
  var trial = notes.map(it => it)
  for neighbor in graph.neighbors[pane] {
    if trial[neighbor] != note { continue }
    links = chain_from(graph, trial, neighbor, some(substitute)).panes
    if links.any(link => wishes[link] is :fixed(_)) { return none }
    trial = swapped(trial, links, some(note), some(substitute))
  }

  if is_free(graph, trial, pane, note) { trial } else { none }
}
