import ./layout { Layout }
import ./snap

test "the rose has every pane that it was drawn with" {
  // The center, petals and their gaps, then arches, leaves, spandrels and roundels, and the border.
  expect Layout(Pattern.rose.leadwork()).size() == 1 + 2 * 6 + 4 * 12 + 18
}

test "every pattern's lead meets only at its ends" {
  for pattern in Pattern.all { expect snap.is_flat(pattern.leadwork().edges()) }
}

test "the rose's twelve arches, which each go round a leaf, are equally far out" {
  layout = Layout(Pattern.rose.leadwork())
  arches =
    List.filled_by(12, i => layout.pane_at(polar(850.0, F64(i) / 12.0).nearest_point()) else -1)
  expect arches.all(arch => (layout.distances[arch] - layout.distances[arches[0]]).abs() <= 1)
}

// A chain that crossed such an edge would seem to jump through a corner.
test "no neighbors in the rose or the nautilus share only an edge that's too short to see" {
  layout = Layout(each(Pattern.rose, Pattern.nautilus).leadwork())
  for a, pane in layout.panes {
    for b in layout.graph.neighbors[a] {
      seam = pane.edges.filter(edge => layout.panes[b].edges.has(edge.reversed()))
      expect seam.sum(edge => edge.length()) > 14.0
    }
  }
}
