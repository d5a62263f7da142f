// The first piece that README.md tells a newcomer to make. Change the two together.
import test_tabs { becomes_true, css, open_tab, wait }
import ./testing/gestures { click_at, click_each, drag }
import ./testing/questions { caption, note_at }

with test_tabs

// The panes on the right, at the bottom and on the left.
const spots = [(500, -300), (0, 600), (-500, -300)]

test "the README's first piece goes as it says, whichever colors the page chooses" {
  set_time_limit(120s)
  tab = open_tab("/")
  tab.set_frame_rate(4)

  // Each click takes another random seed.
  for _ in 0..each(1..=4) { tab.click("Bare") }
  expect caption(tab) == "This is a new window. Undo brings back the last one."
  click_each(tab, ["Straight", "3 copies"])
  drag(tab, [(0, 0), (0, -1000)])
  expect caption(tab) == "The window has 3 panes."
  for i, note in ["C", "D", "E"] {
    tab.click("Recolor with {note}")
    click_at(tab, spots[i].0, spots[i].1)
  }

  tab.click("Names")
  expect spots.map(((x, y)) => note_at(tab, x, y)) == ["C", "D", "E"]
  expect tab.texts(css(".name")).sorted() == ["C", "D", "E"]
  tab.click("Add verse")
  expect caption(tab) == "Added verse 2, as a copy of verse 1."
  tab.click("Recolor with D")
  click_at(tab, spots[0].0, spots[0].1)
  expect caption(tab) == "C and D changed places along a chain of 2 panes."
  click_each(tab, ["Verse 1", "Let the sun in"])
  for note in ["C", "D", "E", "D", "C", "E"] {
    wait(40s / 12)
    expect tab.attribute(css(".lit"), "data-note") == note
    wait(40s / 12)
  }

  click_each(tab, ["Pause", "Save sound"])
  expect becomes_true(10s, () => caption(tab) == "Recorded 2 verses.")
  expect tab.downloads().map(file => file.name) == ["stained-glass.wav"]
}
