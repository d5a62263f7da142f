// Recoloring one pane. With Copies or Mirror, it's in recoloring_copies.tests.
import test_tabs { BrowserTab, css, open_tab }
import ./testing/gestures { click_at, drag, point }
import ./testing/openings { open_five_stripes }
import ./testing/questions {
  caption, drawn_neighbors, drawn_notes, expect_no_unisons, five_notes, note_at, pane_drawn_at,
}

with test_tabs

// In the rose, these are in the leaf at twelve o'clock, and in the tip of the arch round it.
const leaf_y = -600
const arch_y = -850

// The chain, worked out from nothing but what's drawn.
fn drawn_chain(tab: BrowserTab, start: Int, wanted: Str) -> List<Int> {
  (notes, pairs) = (drawn_notes(tab), drawn_neighbors(tab))
  var chain: List<Int> = [start]
  while pairs.first_where(((a, b)) => {
    chain.has(a) and not chain.has(b) and (notes[b] == wanted or notes[b] == notes[start])
  }) is some((_, next)) {
    chain.push(next)
  }

  chain
}

fn expect_shown(tab: BrowserTab, kind: Str, chain: [Int]) {
  expect tab.count(css(".{kind} .member")) == chain.size
  for pane in chain {
    expect tab.count(css(".{kind} .member[data-pane='{pane}']")) == 1
  }
}

test "recoloring swaps two notes along the chain that hovering showed, and nowhere else" {
  set_time_limit(120s)
  tab = open_tab("/")
  (before, leaf, arch) = (drawn_notes(tab), note_at(tab, 0, leaf_y), note_at(tab, 0, arch_y))
  chain = drawn_chain(tab, pane_drawn_at(tab, 0, leaf_y), arch)
  tab.click("Recolor with {arch}")
  point(tab, 0, leaf_y)
  expect_shown(tab, "preview", chain)

  click_at(tab, 0, leaf_y)
  expect caption(tab) == "{leaf} and {arch} changed places along a chain of {chain.size} panes."
  expect_no_unisons(tab)
  for pane, note in drawn_notes(tab) {
    swapped = if before[pane] == leaf { arch } else { leaf }
    expect note == if chain.has(pane) { swapped } else { before[pane] }
  }

  tab.click("Undo")
  expect drawn_notes(tab) == before and tab.is_disabled("Undo")
  tab.click("Redo")
  expect note_at(tab, 0, leaf_y) == arch
}

test "a swap that would alter a locked pane is refused, and its chain is shown" {
  set_time_limit(120s)
  tab = open_tab("/")
  (before, leaf, arch) = (drawn_notes(tab), note_at(tab, 0, leaf_y), note_at(tab, 0, arch_y))
  chain = drawn_chain(tab, pane_drawn_at(tab, 0, leaf_y), arch)
  tab.click("Lock")
  click_at(tab, 0, arch_y)
  tab.click("Recolor with {arch}")
  click_at(tab, 0, leaf_y)
  expect drawn_notes(tab) == before
  expect caption(tab)
    == "Refused: swapping {leaf} and {arch} along this chain of {chain.size} panes would alter 1 locked pane."
  expect_shown(tab, "refused", chain)
  expect tab.attribute(css(".blocker"), "data-pane") == "{pane_drawn_at(tab, 0, arch_y)}"

  tab.click("Lock")
  click_at(tab, 0, arch_y)
  expect tab.count(css(".padlock")) == 0 and tab.count(css(".refused")) == 0
  tab.click("Recolor")
  click_at(tab, 0, leaf_y)
  expect note_at(tab, 0, leaf_y) == arch
}

test "the same note, a click on the stone and a press that slides away all leave nothing to undo" {
  set_time_limit(120s)
  tab = open_tab("/")
  center = note_at(tab, 0, 0)
  tab.click("Recolor with {center}")
  click_at(tab, 0, 0)
  expect caption(tab) == "That pane is already {center}. Pick another note to change it."
  tab.click("Lock")
  click_at(tab, 1050, 0)
  drag(tab, [(0, 0), (0, leaf_y)])
  expect tab.is_disabled("Undo")
}

test "a locked pane refuses a note that no neighbor has, as a chain of one" {
  tab = open_five_stripes()
  tab.click("Recolor with A")
  click_at(tab, -400, 0)
  expect caption(tab) == "Refused: that pane is locked." and five_notes(tab) == "C G D E A"
  expect_shown(tab, "refused", [pane_drawn_at(tab, -400, 0)])
  expect tab.count(css(".blocker")) == 1
}
