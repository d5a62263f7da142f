import ./layout { Layout }
import ./snap

test "the rose has every pane that it was drawn with" {
  // The center, petals and their gaps, then arches, leaves, spandrels and roundels, and the border.
  expect Layout(Pattern.rose.leadwork()).size() == 1 + 2 * 6 + 4 * 12 + 18
}

test "every pattern's lead meets only at its ends" {
  for pattern in Pattern.all { expect snap.is_flat(pattern.leadwork().edges()) }
}
