import test_tabs { BrowserTab, css, wait }
import ../testing/gestures { click_at }
import ../testing/openings { open_five_stripes, open_stripes }
import ../testing/questions { corners_of, pane_drawn_at }

with test_tabs

fn ribbon(tab: BrowserTab, x: Int, name: Str) -> Text {
  tab.attribute(css(".ribbon[data-pane='{pane_drawn_at(tab, x, 0)}']"), name) else ""
}

fn lit(tab: BrowserTab, note: Str) -> Text? {
  tab.attribute(css(".lit[data-note='{note}']"), "data-width")
}

test "a ribbon spans the steps at which its pane sounds, and is thickest where that's widest" {
  tab = open_stripes()
  [corners] = corners_of(ribbon(tab, 600, "d")) else panic("the right stripe sounds once")

  // The stripe's corners are asin(0.3) = 17.5 degrees from the top and the bottom.
  steps = corners.map(corner => corner.0)
  expect steps.min() == 35.0 and steps.max() == 325.0

  // It's 700 wide at three o'clock, and 9 × √0.7 is 7.5.
  expect corners.has((180.0, 7.5)) and corners.map(corner => corner.1).max() == 7.5
}

test "recoloring moves ribbons to their new pitches, and leaves their shapes alone" {
  tab = open_stripes()
  shapes = [-600, 0, 600].map(x => ribbon(tab, x, "d"))

  // All are in the middle octave, whose C is drawn at 79. G is 7 semitones of 3 above that.
  expect ribbon(tab, 0, "style").contains(" 58px") and ribbon(tab, 600, "style").contains(" 79px")
  click_at(tab, 0, 0)
  expect ribbon(tab, 0, "style").contains(" 79px") and ribbon(tab, 600, "style").contains(" 58px")
  expect [-600, 0, 600].map(x => ribbon(tab, x, "d")) == shapes
}

test "holding the roll shines the beam there, on panes of the right widths, until it's let go" {
  tab = open_stripes()
  roll = css(".roll")
  tab.point_at(roll, tab.bounding_box(roll).width / 4.0, 20.0)
  tab.pointer_down()
  expect tab.count(css(".lit")) == 2 and lit(tab, "G") == "300" and lit(tab, "C") == "700"
  tab.point_at(roll, -20.0, 20.0)
  expect tab.count(css(".lit")) == 1 and lit(tab, "G") == "1000"
  tab.pointer_up()
  expect tab.count(css(".lit")) == 0
  tab.press_in(roll, "left")
  expect tab.attribute(roll, "aria-valuenow") == "352"
}

test "a pointer that only passes over the roll leaves the beam where Space holds it" {
  tab = open_five_stripes()
  roll = css(".roll")
  tab.focus(roll)
  tab.key_down("space")
  tab.point_at(roll, 200.0, 20.0)
  expect tab.attribute(roll, "aria-valuenow") == "0" and tab.count(css(".lit")) == 1
}

test "a beam that both Space and the pointer hold stays held until both let go" {
  tab = open_five_stripes()
  tab.point_at(css(".roll"), 200.0, 20.0)
  tab.pointer_down()
  tab.key_down("space")
  is_space_first = each(true, false)
  for is_space in [is_space_first, not is_space_first] {
    expect tab.count(css(".lit")) > 0
    if is_space { tab.key_up("space") } else { tab.pointer_up() }
  }

  expect tab.count(css(".lit")) == 0
}

test "Space on the roll doesn't scroll the page, even as it repeats" {
  tab = open_five_stripes()
  tab.resize(360, 740)
  tab.focus(css(".roll"))
  top = tab.bounding_box(css(".roll")).y
  tab.key_down("space")
  for _ in 0..3 {
    tab.key_repeat("space")
    wait(300ms)
  }

  expect tab.bounding_box(css(".roll")).y == top
}

test "each arrow moves the beam by exactly a 48th of a turn, all the way round and back" {
  tab = open_five_stripes()
  tab.focus(css(".roll"))
  var place = 0
  for (key, step) in [("right", 1), ("left", -1)] {
    for _ in 0..50 {
      tab.press(key)
      place = (place + step).floor_mod(48)
      expect tab.attribute(css(".roll"), "aria-valuenow") == "{place * 360 / 48}"
    }
  }
}
