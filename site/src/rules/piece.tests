import random
import ../geometry/curves { circle }
import ../geometry/patterns { Pattern }
import ../geometry/shapes { through }
import ../geometry/vector { Vector }
import ./refit { refitted }
import ./windows { piece_of, stripe, stripes, tunes, varied }

fn three_verses() -> Piece {
  piece_of([[:c, :d, :c, :d, :c], [:e, :g, :e, :g, :e], [:a, :c, :a, :c, :a]])
}

test "a verse can be copied, moved and removed" {
  var piece = three_verses()
  piece.copy_verse(1)
  expect tunes(piece) == "CDCDC EGEGE EGEGE ACACA"
  piece.swap_verses(2, 3)
  expect tunes(piece) == "CDCDC EGEGE ACACA EGEGE"
  piece.remove_verse(1)
  expect tunes(piece) == "CDCDC ACACA EGEGE"
}

test "a padlock is in every verse, and each keeps its own note" {
  var piece = three_verses()
  pane = stripe(piece.verses[0], 1)
  piece.set_lock(pane, true)
  expect piece.verses.all(verse => verse.locked_panes() == [pane])
  expect tunes(piece) == "CDCDC EGEGE ACACA"
}

test "verses that were alike are still alike after a cut" {
  var piece = three_verses()
  piece.copy_verse(0)
  piece.swap_verses(1, 3)
  crossed = stripes().with_lines([through([(-1100, 400), (1100, 400)])])
  after = piece.refit(crossed, :cut, each(0..10)).piece
  expect after.verses.all(verse => verse.size() == 10) and tunes(after) == tunes(piece)
  expect after.verses[3] == after.verses[0]
}

test "an erasure is refused by the first verse whose locked notes it would bring together" {
  piece = piece_of([[:c, :d, :e, :d, :c], [:e, :g, :e, :g, :e], [:a, :c, :a, :c, :a]], [0, 2])
  erased = stripes().without(stripes().leads.filter(lead => lead.from.x == -600))
  expect piece.refit(erased, :erasure, 1) fails Veto { verse: 1, refusal: :locked([0, 2]) }
}

// What becomes of each verse, as a window by itself.
fn one_at_a_time(
  piece: Piece,
  lead: Leadwork,
  change: LeadChange,
  seed: Int,
) -> (List<Glass>, Veto?) {
  var verses = List<Glass>()
  for verse, glass in piece.verses {
    fitted = refitted(glass, lead, seed, change) catch refusal {
      return ([], Veto { verse, refusal })
    }

    verses.push(fitted)
  }

  (verses, none)
}

test "a cut or an erasure does to each verse what it would do to that verse alone" {
  set_time_limit(120s)
  leadwork = Pattern.nautilus.leadwork()
  var rng = random.new(1), vetoes = List<Int>()
  for seed in 0..40 {
    var piece = varied(leadwork, 2 + seed % 7, seed)
    for pane in 0..piece.verses[0].size() { piece.set_lock(pane, rng.below(3) == 0) }
    change: LeadChange = if seed % 4 == 0 { :cut } else { :erasure }
    lead = if change == :cut {
      leadwork.with_lines([circle(Vector { x: 10.0 * F64(seed) }, 500.0)])
    } else {
      leadwork.without(leadwork.stretches_through([leadwork.leads[rng.below(leadwork.leads.size)]]))
    }

    (verses, due) = one_at_a_time(piece, lead, change, seed)
    after = piece.refit(lead, change, seed) catch veto {
      expect due == veto
      vetoes.push(veto.verse)
      continue
    }

    expect after.piece.verses == verses
  }

  expect vetoes.size < 20 and vetoes.any(verse => verse > 0)
}
