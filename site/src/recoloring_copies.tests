// Recoloring with Copies and Mirror. Recoloring one pane is in recoloring.tests.
import test_tabs { BrowserTab, css, open_tab, role }
import ./geometry/vector { polar }
import ./rules/code
import ./rules/notes { Note }
import ./rules/piece { Piece }
import ./rules/windows { eighths }
import ./testing/gestures { click_at, click_each, drag, point }
import ./testing/openings { open_bare, open_saved, open_touch_screen }
import ./testing/questions { caption, every_verse, note_at, pane_count, pane_drawn_at }
import ./testing/saves { store_window }

with test_tabs

const plain = "C D E G C D E G"

// The eighths are numbered from 1, clockwise from twelve o'clock.
fn middle_of(number: Int) -> (Int, Int) {
  middle = polar(600.0, (F64(number) - 0.5) / 8.0).nearest_point()
  (middle.x, middle.y)
}

fn use_on(tab: BrowserTab, buttons: [Str], number: Int) {
  click_each(tab, buttons)
  click_at(tab, middle_of(number).0, middle_of(number).1)
}

fn hover_on(tab: BrowserTab, number: Int) { point(tab, middle_of(number).0, middle_of(number).1) }

fn notes(tab: BrowserTab) -> Text {
  List.filled_by(8, i => note_at(tab, middle_of(i + 1).0, middle_of(i + 1).1)).join(" ")
}

// The eighths that have this mark, each as often as it has it.
fn marked(tab: BrowserTab, selector: Str) -> Text {
  List
    .filled_by(8, i => {
      pane = pane_drawn_at(tab, middle_of(i + 1).0, middle_of(i + 1).1)
      "{i + 1}".repeat(tab.count(css("{selector}[data-pane='{pane}']")))
    })
    .join("")
}

fn setting(tab: BrowserTab) -> Text { tab.texts(css(".symmetry [aria-pressed=true]")).join(" ") }

fn eighths_code(colors: [Note; 8] = [:c, :d, :e, :g, :c, :d, :e, :g]) -> Text {
  code.encode(Piece(eighths(colors)))
}

fn expect_one_step_from_plain(tab: BrowserTab) {
  tab.click("Undo")
  expect notes(tab) == plain and tab.is_disabled("Undo")
}

test "Recolor has its own Copies and Mirror" {
  tab = open_tab("/")
  expect setting(tab) == "1"
  tab.click("Straight")
  expect setting(tab) == "6"
  click_each(tab, ["Recolor", "2 copies", "Mirror"])
  for tool in ["Straight", "Erase", "Lock"] {
    tab.click(tool)
    expect setting(tab) == "6"
  }

  click_each(tab, ["3 copies", "Recolor with D"])
  expect setting(tab) == "2 Mirror" and tab.is_disabled("Undo")
  tab.click("Ring")
  expect setting(tab) == "3"
}

test "one copy is an ordinary recoloring, on the eighths as they're made by hand" {
  set_time_limit(120s)
  tab = open_bare()
  tab.click("8 copies")
  drag(tab, [(0, 0), (0, -1000)])
  expect pane_count(tab) == 8
  for _ in 0..2 {
    for i, note in plain.words().list() { use_on(tab, ["Recolor with {note}"], i + 1) }
  }

  expect notes(tab) == plain
  use_on(tab, ["Recolor with D"], 1)
  expect notes(tab) == "D C E G C D E G"
  expect caption(tab) == "C and D changed places along a chain of 2 panes."
}

test "two copies swap the two chains that hovering showed, in one step" {
  tab = open_saved(eighths_code())
  click_each(tab, ["2 copies", "Recolor with D"])
  hover_on(tab, 1)
  expect marked(tab, ".preview:not(.blocked) .member") == "1256" and notes(tab) == plain
  expect marked(tab, ".surface .hovered") == "15"
  use_on(tab, [], 1)
  expect tab.count(css(".preview")) == 0
  expect notes(tab) == "D C E G D C E G" and marked(tab, ".swapped .member") == "1256"
  expect caption(tab) == "4 panes changed, and the 2 picked panes are D."
  expect_one_step_from_plain(tab)
}

test "Mirror picks the pane across from the clicked one" {
  tab = open_saved(eighths_code())
  use_on(tab, ["Mirror", "Recolor with G"], 2)
  expect notes(tab) == "C G E G C D G E" and marked(tab, ".swapped .member") == "278"
}

test "the clicked pane may have the note already, and if they all do there's no step" {
  tab = open_saved(eighths_code())
  use_on(tab, ["4 copies", "Recolor with E"], 3)
  expect notes(tab) == "E D E G E D E G"
  expect caption(tab) == "2 panes changed, and the 4 picked panes are E."
  use_on(tab, [], 3)
  expect notes(tab) == "E D E G E D E G" and marked(tab, ".member") == ""
  expect caption(tab) == "The 4 picked panes are already E. Pick another note to change them."
  expect_one_step_from_plain(tab)
}

test "Lock takes one pane, and a padlock on a copy's chain refuses the whole click" {
  tab = open_saved(eighths_code())
  use_on(tab, ["2 copies", "Lock"], 6)
  expect marked(tab, ".padlock") == "6" and marked(tab, ".surface .hovered") == "6"
  tab.click("Recolor with D")
  hover_on(tab, 1)
  expect marked(tab, ".preview.blocked .member") == "1256"
  use_on(tab, [], 1)
  expect caption(tab) == "Refused: giving D to the 2 picked panes would alter 1 locked pane."
  expect marked(tab, ".refused .member") == "56" and marked(tab, ".blocker") == "6"
  expect notes(tab) == plain
  use_on(tab, ["Recolor with A"], 1)
  expect notes(tab) == "A D E G A D E G"
}

test "only the showing verse changes, and the setting isn't saved" {
  tab = open_saved(eighths_code())
  use_on(tab, ["Add verse", "4 copies", "Recolor with A"], 1)
  expect every_verse(tab, () => notes(tab)) == [plain, "A D A G A D A G"]
  tab.reload()
  expect every_verse(tab, () => notes(tab)) == [plain, "A D A G A D A G"] and setting(tab) == "1"
}

test "copies that all fall on one pane pick it once" {
  tab = open_bare()
  tab.click("Ring")
  drag(tab, [(0, 0), (400, 0)])
  for (x, note) in [(100, "C"), (700, "D")] {
    tab.click("Recolor with {note}")
    click_at(tab, x, 50)
  }

  expect note_at(tab, 0, 0) == "C" and note_at(tab, 700, 0) == "D"
  click_each(tab, ["8 copies", "Mirror"])
  click_at(tab, 100, 50)
  expect note_at(tab, 0, 0) == "D" and note_at(tab, 700, 0) == "C"
  expect caption(tab) == "C and D changed places along a chain of 2 panes."
}

test "picked panes that share an edge are refused and crossed, until another verse shows" {
  tab = open_saved(eighths_code())
  use_on(tab, ["Add verse", "Mirror", "Recolor with A"], 1)
  expect caption(tab) == "Refused: picked panes that share an edge can't both be A."
  expect marked(tab, ".refused .member") == "18" and marked(tab, ".clash") == "18"
  expect marked(tab, ".preview.blocked .member") == "18"
  expect notes(tab) == plain
  tab.click("Verse 1")
  expect marked(tab, ".member") == "" and marked(tab, ".clash") == ""
  expect_one_step_from_plain(tab)
}

test "a chain that takes the note from another picked pane is refused and shown" {
  tab = open_saved(eighths_code([:e, :c, :d, :c, :d, :g, :e, :g]))
  use_on(tab, ["3 copies", "Recolor with D"], 2)
  expect caption(tab) == "Refused: the chain that gives D to one picked pane takes it from another."
  expect marked(tab, ".refused .member") == "2345" and marked(tab, ".clash") == "2"
  expect notes(tab) == "E C D C D G E G" and tab.is_disabled("Undo")
}

test "every chain that's blocked is shown, and each padlock is counted once" {
  tab = open_saved(eighths_code([:c, :d, :c, :g, :e, :d, :e, :g]))
  for number in [2, 6] { use_on(tab, ["Lock"], number) }
  use_on(tab, ["Recolor with D", "4 copies"], 1)
  expect caption(tab) == "Refused: giving D to the 4 picked panes would alter 2 locked panes."
  expect marked(tab, ".refused .member") == "123567" and marked(tab, ".blocker") == "26"
}

test "a finger sees the chains while it's down, and the marks stay when it lifts" {
  tab = open_touch_screen()
  store_window(tab, eighths_code(), is_heard: false)
  tab.reload()
  for button in ["2 copies", "Recolor with D"] { tab.tap(button) }
  tab.finger_down(css(".surface"), 200.0, -500.0)
  expect marked(tab, ".preview .member") == "1256"
  tab.finger_up()
  expect notes(tab) == "D C E G D C E G" and marked(tab, ".swapped .member") == "1256"
}

test "the keyboard alone can repeat a recoloring" {
  tab = open_saved(eighths_code())
  tab.press_in("Mirror", "space")
  tab.focus(css(".surface"))
  for key in ["4", "right", "right", "up"] { tab.press(key) }
  expect marked(tab, ".preview .member") == "278"
  tab.press("enter")
  expect notes(tab) == "C G E G C D G E"
  tab.press("ctrl+z")
  expect notes(tab) == plain
}

test "Help explains it" {
  tab = open_saved(eighths_code())
  tab.click("Help")
  expect tab.has_text(role(:dialog), "Recolor has its own Copies and Mirror")
}
