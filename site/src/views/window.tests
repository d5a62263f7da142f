import test_tabs { css, wait }
import ../testing/openings { open_five_stripes }
import ../testing/questions { corners_of, pane_attribute, pane_drawn_at }

with test_tabs

test "each pane has the color of its note's swatch" {
  tab = open_five_stripes()
  for (x, note) in [(-800, "C"), (-400, "G"), (0, "D"), (400, "E"), (800, "A")] {
    swatch = tab.attribute("Recolor with {note}", "style") else ""
    expect swatch.contains(pane_attribute(tab, pane_drawn_at(tab, x, 0), "fill"))
  }
}

test "the lead is drawn between the stripes, and the padlock on the one that's locked" {
  tab = open_five_stripes()
  lines = corners_of(tab.attribute(css(".lead"), "d") else "")
  expect lines.map(line => (line[0].0, line[1].0))
    == [(-600.0, -600.0), (-200.0, -200.0), (200.0, 200.0), (600.0, 600.0)]

  // The stripe is longer on its inner side, which puts its center of mass at -393.48.
  expect tab.attribute(css("g:has(> .padlock)"), "transform") == "translate(-393 0)"
}

test "the panes under the beam are lit, and the roll's playhead keeps up with it" {
  tab = open_five_stripes()
  tab.set_frame_rate(10)
  tab.type("Turns a minute", "12")
  tab.click("Let the sun in")
  wait(3800ms)
  expect tab.count(css(".lit")) == 3
  for (x, note) in [(-800, "C"), (-400, "G"), (0, "D")] {
    glow = tab.attribute(css(".lit[data-note='{note}'] > :first-child"), "d")
    expect glow == pane_attribute(tab, pane_drawn_at(tab, x, 0), "d")
  }

  (roll, playhead) = (tab.bounding_box(css(".roll")), tab.bounding_box(css(".playhead")))
  expect ((playhead.x - roll.x) / roll.width).is_near(0.75, 0.03)
}
