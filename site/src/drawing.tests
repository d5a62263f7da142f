import test_tabs { css }
import ./testing/gestures { click_at, drag, point }
import ./testing/openings { open_bare }
import ./testing/questions {
  caption, drawn_neighbors, expect_no_unisons, note_at, pane_count, pane_drawn_at,
}

with test_tabs

test "two lines make four panes, of which those that meet at a point aren't neighbors" {
  tab = open_bare()
  drag(tab, [(-300, 200), (300, 200)])
  expect caption(tab) == "The window has 2 panes."
  drag(tab, [(300, -500), (300, 600)])
  expect pane_count(tab) == 4 and drawn_neighbors(tab).size == 2 * 4
  expect pane_drawn_at(tab, 280, 180) == pane_drawn_at(tab, -600, -600)
  expect pane_drawn_at(tab, 320, 220) == pane_drawn_at(tab, 600, 600)
  expect_no_unisons(tab)
}

test "a line is shown while it's drawn, and is repeated and mirrored" {
  tab = open_bare()
  tab.click("3 copies")
  tab.click("Mirror")
  tab.click("Ring")
  point(tab, 300, -520)
  tab.pointer_down()
  point(tab, 400, -520)
  expect (tab.attribute(css(".sketch"), "d") else "").count("M") == 6
  expect pane_count(tab) == 1
  tab.pointer_up()
  expect pane_count(tab) == 7 and tab.count(css(".sketch")) == 0
  expect note_at(tab, -300, -520) != note_at(tab, 0, 0)
}

test "a freehand line follows the pointer, even out of the window" {
  tab = open_bare()
  tab.click("Freehand")
  drag(tab, [(-900, 0), (-400, 0), (0, -500), (400, 0), (1300, 0)])
  expect pane_count(tab) == 2
  expect pane_drawn_at(tab, 0, -300) == pane_drawn_at(tab, 0, 600)
  expect pane_drawn_at(tab, 600, -100) == pane_drawn_at(tab, 0, -800)
}

test "erasing joins two panes, unless both are locked" {
  tab = open_bare()
  drag(tab, [(-300, 200), (300, 200)])
  tab.click("Lock")
  click_at(tab, 0, 600)
  click_at(tab, 0, -600)
  kept = note_at(tab, 0, 600)
  tab.click("Erase")
  click_at(tab, 0, 600)
  expect caption(tab) == "There's no lead there to take out."
  click_at(tab, 0, 210)
  expect caption(tab).starts_with("Refused") and tab.count(css(".blocker")) == 2
  expect pane_count(tab) == 2

  tab.click("Undo")
  point(tab, 0, 210)
  expect tab.count(css(".doomed")) == 1
  click_at(tab, 0, 210)
  expect caption(tab) == "The window has 1 pane." and note_at(tab, 0, -600) == kept
  expect tab.count(css(".padlock")) == 1
}

test "a line along a thin locked pane doesn't hand its note and lock to a neighbor" {
  tab = open_bare()
  for y in [200, 226] { drag(tab, [(-300, y), (300, y)]) }
  tab.click("Lock")
  click_at(tab, 0, 213)
  notes = [-400, 213, 600].map(y => note_at(tab, 0, y))
  tab.click("Straight")
  drag(tab, [(-1050, 213), (1050, 213)])
  expect [-400, 213, 600].map(y => note_at(tab, 0, y)) == notes
  expect caption(tab).starts_with("Refused") and tab.count(css(".blocker")) == 1
}

test "a line over an old one changes nothing, and says so" {
  tab = open_bare()
  drag(tab, [(-300, 200), (300, 200)])
  drag(tab, [(-500, 200), (500, 200)])
  expect caption(tab) == "That line cut no glass that's wide enough to keep."
  tab.click("Undo")
  expect pane_count(tab) == 1
}

test "a ring that would make over 250 panes is refused, and is no Undo step" {
  set_time_limit(120s)
  tab = open_bare()
  for button in ["8 copies", "Mirror"] { tab.click(button) }

  // This is a thirty-second of a turn past twelve o'clock.
  drag(tab, [(0, 0), (195, -981)])
  expect pane_count(tab) == 16
  for button in ["Ring", "1 copy", "Mirror"] { tab.click(button) }
  for radius in 200..=850 by 50 { drag(tab, [(0, 0), (radius, 0)]) }
  expect pane_count(tab) == 240
  drag(tab, [(0, 0), (900, 0)])
  expect caption(tab) == "That's more lead than the window can hold, or over 250 panes."
  expect pane_count(tab) == 240
  tab.click("Undo")
  expect pane_count(tab) == 224
}

test "an interrupted touch draws nothing, and a second finger doesn't disturb the first" {
  tab = open_bare()
  surface = css(".surface")
  tab.finger_down(surface, -300.0, 200.0)
  tab.finger_move(surface, 300.0, 200.0)
  tab.cancel_touch()
  expect pane_count(tab) == 1 and tab.count(css(".sketch")) == 0

  tab.finger_down(surface, -300.0, 200.0)
  tab.finger_down(surface, 0.0, -700.0, finger: 2)
  tab.finger_move(surface, 400.0, -600.0, finger: 2)
  tab.finger_move(surface, 300.0, 200.0)
  tab.finger_up(finger: 2)
  expect pane_count(tab) == 1
  tab.finger_up()
  expect pane_count(tab) == 2 and pane_drawn_at(tab, 600, 150) == pane_drawn_at(tab, -300, -800)
}

test "Mirror doesn't cancel a line from the center along its axis" {
  (copies, end) = each(("1 copy", -1000), ("1 copy", 1000), ("3 copies", -1000))
  tab = open_bare()
  for button in [copies, "Mirror"] { tab.click(button) }
  drag(tab, [(0, 0), (0, end)])
  if copies == "3 copies" {
    expect caption(tab) == "The window has 3 panes."
  } else {
    expect caption(tab) == "The window has 2 panes."
    expect pane_drawn_at(tab, -20, -900) == pane_drawn_at(tab, -20, 900)
    expect pane_drawn_at(tab, 20, -900) == pane_drawn_at(tab, 20, 900)
  }
}
