// What a cut or an erasure does to the notes of the panes that it doesn't touch.
import test_tabs { BrowserTab, css, open_tab, wait }
import ./geometry/vector { polar }
import ./rules/code { encode }
import ./rules/notes { Note }
import ./rules/windows { wheels }
import ./testing/gestures { click_at }
import ./testing/questions {
  caption, corners_of, note_at, pane_attribute, pane_count, pane_drawn_at,
}

with test_tabs

// A pane as it's drawn. `middle` is that of the box round it.
data Drawn { outline: Text, note: Text, doubled_area: F64, middle: (F64, F64) }

fn drawn_panes(tab: BrowserTab) -> List<Drawn> {
  List.filled_by(pane_count(tab), pane => {
    outline = pane_attribute(tab, pane, "d")
    var doubled_area = 0.0
    for corners in corners_of(outline) {
      for i in 1..corners.size {
        doubled_area += corners[i - 1].0 * corners[i].1 - corners[i].0 * corners[i - 1].1
      }
    }

    corners = corners_of(outline)[0]
    middle = (midrange(corners.map(it => it.0)), midrange(corners.map(it => it.1)))
    Drawn { outline, note: pane_attribute(tab, pane, "data-note"), doubled_area, middle }
  })
}

fn midrange(values: [F64]) -> F64 { ((values.min() else 0.0) + (values.max() else 0.0)) / 2.0 }

// A line that ends on a pane's outline may bend it by a hair.
fn is_same_glass(a: Drawn, b: Drawn) -> Bool {
  a.doubled_area.is_near(b.doubled_area, 200.0)
    and (a.middle.0 - b.middle.0).hypot(a.middle.1 - b.middle.1) < 2.0
}

// How many panes are untouched, and how many of those have another note.
fn untouched_and_changed(before: [Drawn], after: [Drawn]) -> (Int, Int) {
  (
    before.count(was => after.any(now => is_same_glass(was, now))),
    before.count(was => after.any(now => is_same_glass(was, now) and now.note != was.note)),
  )
}

fn draw_by_keys(tab: BrowserTab, tool: Str, presses: [(Str, Int)]) {
  for button in [tool, "1 copy"] { tab.click(button) }
  tab.focus(css(".surface"))
  for (key, times) in presses {
    for _ in 0..times { tab.press(key) }
  }
}

test "an arc on the left of the first rose changes no untouched pane, in any verse" {
  set_time_limit(120s)
  tab = open_tab("/")
  first = drawn_panes(tab)
  if each(false, true) {
    for button in ["Add verse", "Shuffle"] { tab.click(button) }
  }

  showing = drawn_panes(tab)
  draw_by_keys(tab, "Ring", [
    ("left", 17), ("down", 2), ("enter", 1), ("right", 5), ("down", 11), ("enter", 1),
  ])

  after = drawn_panes(tab)
  expect first.count(was => after.any(now => now.outline == was.outline)) == 66
  expect untouched_and_changed(showing, after) == (67, 0)
  expect caption(tab) == "The window has 88 panes." and tab.count(css(".member")) == 0
  tab.click("Verse 1")
  expect untouched_and_changed(first, drawn_panes(tab)) == (67, 0)
}

test "a straight line across the first rose changes no untouched pane" {
  tab = open_tab("/")
  before = drawn_panes(tab)
  draw_by_keys(tab, "Straight", [
    ("right", 17), ("up", 6), ("enter", 1), ("left", 10), ("down", 22), ("enter", 1),
  ])

  expect caption(tab) == "The window has 88 panes."
  expect untouched_and_changed(before, drawn_panes(tab)) == (71, 0)
}

test "two rim panes that are joined take a new note, so that the other 77 keep theirs" {
  tab = open_tab("/")
  before = drawn_panes(tab)
  expect [note_at(tab, 400, -870), note_at(tab, 560, -780)].sorted() == ["A", "C"]
  for button in ["Erase", "1 copy"] { tab.click(button) }
  click_at(tab, 480, -831)
  expect untouched_and_changed(before, drawn_panes(tab)) == (77, 0)
  expect caption(tab) == "The window has 78 panes." and note_at(tab, 480, -831) == "G"
}

// The middle of a wheel with the first of these has to take a note from an outer pane.
const crowded: [Note; 6] = [:c, :d, :e, :g, :a, :d]
const roomy: [Note; 6] = [:c, :d, :e, :g, :e, :d]

fn open_wheels(verses: [[Note; 6]]) -> BrowserTab { open_tab("/#{encode(wheels(verses))}") }

fn join_halves(tab: BrowserTab) {
  for button in ["Erase", "1 copy"] { tab.click(button) }
  click_at(tab, 0, -150)
}

// Clockwise from twelve o'clock.
fn outer_panes(tab: BrowserTab) -> List<Int> {
  List.filled_by(6, i => {
    spot = polar(600.0, (F64(i) + 0.5) / 6.0).nearest_point()
    pane_drawn_at(tab, spot.x, spot.y)
  })
}

fn outer_notes(tab: BrowserTab) -> Text {
  outer_panes(tab).map(pane => pane_attribute(tab, pane, "data-note")).join(" ")
}

// Checks that the outer panes that no longer have these notes are marked, and no other pane is.
fn count_marked_changes(tab: BrowserTab, notes: [Note; 6]) -> Int {
  var count = 0
  for i, pane in outer_panes(tab) {
    marks = tab.count(css(".altered .member[data-pane='{pane}']"))
    expect marks == if pane_attribute(tab, pane, "data-note") == notes[i].label { 0 } else { 1 }
    count += marks
  }

  expect tab.count(css(".member")) == count
  count
}

test "when an untouched pane has to change, just those that did are marked and counted" {
  tab = open_wheels([crowded])
  join_halves(tab)
  count = count_marked_changes(tab, crowded)
  expect count > 0 and caption(tab).starts_with("The window has 7 panes. {count} untouched pane")
  expect not caption(tab).contains("verse")
  tab.click("Undo")
  expect pane_count(tab) == 8 and outer_notes(tab) == "C D E G A D"
  expect [note_at(tab, 150, 0), note_at(tab, -150, 0)] == ["G", "C"]
  expect tab.count(css(".member")) == 0
}

test "when a note is free for the joined pane, nothing else changes" {
  tab = open_wheels([roomy])
  join_halves(tab)
  expect note_at(tab, 0, 0) == "A" and count_marked_changes(tab, roomy) == 0
  expect caption(tab) == "The window has 7 panes."
}

test "the page counts the showing verse's changes and names the others', and each has its marks" {
  verses = [crowded, roomy, [:a, :c, :d, :g, :e, :d], crowded]
  tab = open_wheels(verses)
  showing = each(1, 2, 3)
  tab.click("Verse {showing}")
  join_halves(tab)
  count = count_marked_changes(tab, verses[showing - 1])
  marked = if count == 1 {
    "1 untouched pane changed note in verse {showing}, and is marked."
  } else {
    "{count} untouched panes changed note in verse {showing}, and are marked."
  }

  said = "The window has 7 panes. " + match showing {
    1 => "{marked} Some changed in verses 3 and 4 too."
    2 => "No untouched pane changed note in verse 2, but some did in verses 1, 3 and 4."
    else => "{marked} Some changed in verses 1 and 4 too."
  }

  for verse, notes in verses {
    tab.click("Verse {verse + 1}")
    expect caption(tab) == said and (count_marked_changes(tab, notes) == 0) == (notes == roomy)
  }

  tab.press("escape")
  expect tab.count(css(".member")) == 0
}

test "a change in one other verse is told, and the beam's going on to it doesn't hide that" {
  tab = open_wheels([roomy, crowded])
  tab.set_frame_rate(4)
  join_halves(tab)
  tab.click("Let the sun in")
  wait(21s)
  expect caption(tab)
    .ends_with("No untouched pane changed note in verse 1, but some did in verse 2.")
  expect count_marked_changes(tab, crowded) > 0
}
