// Suggests notes as a glazier would choose colors: panes of one shape take turns among two or three
// notes. A symmetrical window then looks planned, and its rings repeat at different rates.
import random
import ../counting { numbers_below }
import ../geometry/layout { Layout }
import ./notes { Note }

// Gives a note for each pane. Neighbors usually differ, but that's left to the search to ensure.
pub fn suggest_notes(layout: Layout, palette: [Note], seed: Int) -> List<Note> {
  var rng = random.new(seed)
  var notes: List<Note?> = List.filled(layout.size(), none)
  for family in families(layout) {
    periods = [2, 3].filter(period => family.size % period == 0)
    period = rng.choice(periods) else 1
    for offset in 0..period {
      members = List.filled_by(family.size / period, i => family[i * period + offset])
      var choices = palette.map(note => note)
      rng.shuffle(edit choices)
      choices.sort_by(
        note => (clashes(layout, notes, members, note), notes.count(it => it == note))
      )
      for pane in members { notes[pane] = choices[0] }
    }
  }

  notes.filter_map(note => note)
}

fn clashes(layout: Layout, notes: [Note?], members: [Int], note: Note) -> Int {
  members.sum(pane => layout.graph.neighbors[pane].count(other => notes[other] == note))
}

// Groups the panes that are alike, from the center outward, with each group in the beam's order.
fn families(layout: Layout) -> List<List<Int>> {
  centers = layout.panes.map(pane => pane.center_of_mass())
  sizes = layout.panes.map(pane => pane.area().sqrt())
  var groups = List<List<Int>>()
  for pane in numbers_below(layout.size()).sorted_by(i => centers[i].length()) {
    found = groups.find_where(group => {
      sizes[group[0]].is_near(sizes[pane], 5.0)
        and centers[group[0]].length().is_near(centers[pane].length(), 8.0)
    })

    if found is some(at) { groups[at].push(pane) } else { groups.push([pane]) }
  }

  groups.map(group => group.sorted_by(pane => centers[pane].turns()))
}
