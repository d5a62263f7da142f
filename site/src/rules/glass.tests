import ../geometry/shapes { at, quarters }
import ./notes { Scale }
import ./windows { left_to_right, stripe, striped }

test "panes that meet at a point may have the same note, but not those that share an edge" {
  layout = Frozen.of(Layout(quarters()))
  (palette, locks) = (Scale.morning.palette(), [false; 4])
  checkered = layout.hearts.map(heart => if heart.x * heart.y > 0 { Note.c } else { Note.g })
  halved = layout.hearts.map(heart => if heart.x > 0 { Note.c } else { Note.g })
  expect Glass.of(layout, palette, checkered, locks) is not none
  expect Glass.of(layout, palette, halved, locks) is none
}

test "recoloring ripples along the chain, and stops at a third note" {
  var glass = striped([:c, :g, :c, :e, :g])
  swap = glass.recolor(stripe(glass, 0), :g)
  expect not swap.is_refused()
  expect left_to_right(glass) == [:g, :c, :g, :e, :g]
}

test "a lock anywhere in the chain refuses the swap, and the chain is reported" {
  var glass = striped([:c, :g, :c, :e, :g], locked: [2, 4])
  swap = glass.recolor(stripe(glass, 0), :g)
  expect swap.chain.panes == [0, 1, 2].map(number => stripe(glass, number))
  expect swap.blockers == [stripe(glass, 2)]
  expect left_to_right(glass) == [:c, :g, :c, :e, :g]
}

test "a lock beside the chain doesn't stop it" {
  var glass = striped([:c, :g, :c, :e, :g], locked: [3, 4])
  _ = glass.recolor(stripe(glass, 0), :g)
  expect left_to_right(glass) == [:g, :c, :g, :e, :g]
}

test "giving a locked pane the note that it has isn't a refusal" {
  var glass = striped([:c, :g, :c, :e, :g], locked: [0])
  expect not glass.recolor(stripe(glass, 0), :c).is_refused()
}
