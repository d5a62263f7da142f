import test_tabs { css, open_tab, role }
import ./testing/gestures { drag, point, press_keys }
import ./testing/openings { open_five_stripes }
import ./testing/questions { five_notes, pane_count }

with test_tabs

test "the keyboard alone can recolor, lock, draw and undo" {
  tab = open_five_stripes()
  for button in ["Straight", "1 copy"] { tab.press_in(button, "enter") }
  tab.focus(css(".surface"))
  press_keys(tab, "right right right right right 2 enter")
  expect five_notes(tab) == "C G E D A"
  press_keys(tab, "l enter")
  expect tab.count(css(".padlock")) == 2
  press_keys(tab, "s down down down enter right right enter")
  expect pane_count(tab) == 6
  press_keys(tab, "ctrl+z ctrl+z ctrl+z")
  expect five_notes(tab) == "C G D E A" and pane_count(tab) == 5
  tab.press("ctrl+shift+z")
  expect five_notes(tab) == "C G E D A"
}

test "the arrows move a pointer, finely with Shift, and it stops just past the rim" {
  tab = open_tab("/")
  press_keys(tab, "tab right shift+right")
  expect ["cx", "cy"].map(name => tab.attribute(css(".cursor"), name)?.to_float()) == [60.0, 0.0]
  for _ in 0..30 { tab.press("right") }
  expect ["cx", "cy"].map(name => tab.attribute(css(".cursor"), name)?.to_float()) == [1020.0, 0.0]
}

test "Escape or another tool drops a line that's half drawn" {
  tab = open_five_stripes()
  for key in ["escape", "f"] {
    tab.press("s")
    point(tab, -300, 300)
    tab.pointer_down()
    point(tab, 300, 300)
    expect tab.count(css(".sketch")) == 1
    tab.press(key)
    tab.pointer_up()
    expect pane_count(tab) == 5 and tab.count(css(".sketch")) == 0
  }
}

test "a line that the keyboard began doesn't outlast the window's focus" {
  tab = open_five_stripes()
  tab.focus(css(".surface"))
  press_keys(tab, "s enter right right")
  expect tab.count(css(".sketch")) == 1
  tab.press("tab")
  expect tab.count(css(".sketch")) == 0
}

test "the mouse takes over from a line that the keyboard began" {
  tab = open_five_stripes()
  for button in ["Straight", "1 copy"] { tab.click(button) }
  tab.focus(css(".surface"))
  press_keys(tab, "s enter right right")
  drag(tab, [(-100, 500), (500, 500)])
  expect pane_count(tab) == 7
}

test "the notes can be named on their panes" {
  tab = open_five_stripes()
  expect tab.count(css(".name")) == 0
  tab.click("Names")
  expect tab.texts(css(".name")) == ["C", "G", "D", "E", "A"]
}

test "the help opens and closes" {
  tab = open_five_stripes()
  tab.click("Help")
  expect tab.has_text(role(:dialog), "Play or pause")
    and tab.has_text(role(:dialog), "holding Space")
    and tab.has_text(role(:dialog), "Repeat this verse")
  tab.press("escape")
  expect tab.count(role(:dialog)) == 0
}
