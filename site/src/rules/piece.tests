import ./windows { piece_of, stripe, striped, tunes }

fn three_verses() -> Piece {
  piece_of([[:c, :d, :c, :d, :c], [:e, :g, :e, :g, :e], [:a, :c, :a, :c, :a]])
}

test "a verse can be copied, moved and removed" {
  var piece = three_verses()
  piece.copy_verse(1)
  expect tunes(piece) == "CDCDC EGEGE EGEGE ACACA"
  piece.swap_verses(2, 3)
  expect tunes(piece) == "CDCDC EGEGE ACACA EGEGE"
  piece.remove_verse(1)
  expect tunes(piece) == "CDCDC ACACA EGEGE"
}

test "a padlock is in every verse, and each keeps its own note" {
  var piece = three_verses()
  pane = stripe(piece.verses[0], 1)
  piece.set_lock(pane, true)
  expect piece.verses.all(verse => verse.locked_panes() == [pane])
  expect tunes(piece) == "CDCDC EGEGE ACACA"
}
