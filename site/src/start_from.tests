// Start from, and when it keeps the window that it replaces.
import test_tabs { BrowserTab, css, open_tab, role, wait }
import ./geometry/patterns { Pattern }
import ./rules/code
import ./rules/windows { striped_code }
import ./testing/gestures { click_at, drag, lock_middle }
import ./testing/openings { open_bare, open_own_window, open_two_verses, other_code, own_code }
import ./testing/questions {
  caption, drawn_notes, five_notes, listed, listed_codes, marked_verse, note_at, pane_count,
  quarter_tunes, shown_code, verse_count,
}
import ./testing/saves { saved_code }

with test_tabs

// The middle pane is recolored to whichever of C and D it isn't.
fn recolor_middle(tab: BrowserTab) {
  tab.click(if note_at(tab, 0, 0) == "C" { "Recolor with D" } else { "Recolor with C" })
  click_at(tab, 0, 0)
}

test "a window that Start from replaces can be had back after a reload" {
  tab = open_bare()
  drag(tab, [(-500, 0), (500, 0)])
  drag(tab, [(0, -500), (0, 500)])
  tab.click("Lock")
  click_at(tab, 400, 400)
  (notes, mine) = (drawn_notes(tab), saved_code(tab))
  tab.click("Rose")
  tab.reload()
  expect pane_count(tab) == 79 and listed_codes(tab) == [mine]
  tab.click(listed(0))
  expect notes.size == 4 and drawn_notes(tab) == notes and tab.count(css(".padlock")) == 1
  expect shown_code(tab) == mine
}

test "Start from makes one verse in the showing palette, and the window that it keeps has all" {
  tab = open_two_verses()
  for button in ["Vespers", "Bare"] { tab.click(button) }
  expect verse_count(tab) == 1 and tab.texts(css(".scale[aria-pressed=true]")) == ["Vespers"]
  for target in ["Add verse", listed(0)] { tab.click(target) }
  expect marked_verse(tab) == 1 and quarter_tunes(tab) == ["C D E G", "E♭ C F G"]
}

test "browsing the patterns keeps none, and one that's been changed is kept once" {
  set_time_limit(120s)
  tab = open_tab("/")
  for pattern in ["Sunflower", "Nautilus", "Bare", "Rose"] { tab.click(pattern) }
  expect not tab.is_visible("Your earlier windows")
  expect caption(tab) == "This is a new window. Undo brings back the last one."
  untouched = saved_code(tab)
  recolor_middle(tab)
  rose = saved_code(tab)
  tab.click("Bare")
  expect tab.is_visible("Your earlier windows")
    and listed_codes(tab) == [rose]
    and rose != untouched
  expect caption(tab) == "This is a new window. Your last one is under Your earlier windows."
  tab.click("Undo")
  expect pane_count(tab) == 79 and saved_code(tab) == rose and listed_codes(tab) == [rose]
  tab.click("Bare")
  expect listed_codes(tab) == [rose] and caption(tab).ends_with("under Your earlier windows.")
}

test "a pattern isn't kept after Undo or a link either, but is after a reload or in another tab" {
  (tab, other) = (open_tab("/"), open_tab("/"))
  tab.click("Bare")
  lock_middle(tab)
  tab.click("Undo")
  tab.visit("/#{striped_code}")
  for button in ["Nautilus", "Undo", "Undo", "Redo", "Redo", "Bare"] { tab.click(button) }
  expect listed_codes(tab) == []
  bare = saved_code(tab)
  tab.reload()
  tab.click("Nautilus")
  wait(100ms)
  expect listed_codes(tab) == [bare]
  nautilus = saved_code(tab)
  other.click("Bare")
  expect listed_codes(other) == [nautilus, bare]
}

test "Start from keeps one's own window behind a link, and not the link's" {
  tab = open_tab("/")
  lock_middle(tab)
  mine = saved_code(tab)
  tab.visit("/#{other_code}")
  tab.click("Nautilus")
  expect caption(tab).ends_with("under Your earlier windows.")
  tab.reload()
  expect code.decode(saved_code(tab))?.verses[0].layout.leadwork == Pattern.nautilus.leadwork()
  expect shown_code(tab) == saved_code(tab) and listed_codes(tab) == [mine]
  tab.click(listed(0))
  expect pane_count(tab) == 79 and tab.count(css(".padlock")) == 1
}

test "when Start from can't keep a window, that stays saved and the page says so" {
  tab = open_own_window()
  if each(false, true) { tab.visit("/#{striped_code}") }
  tab.set_storage_full(true)
  tab.click("Bare")
  expect caption(tab).contains("couldn't save") and tab.has_text(role(:alert), "couldn't save")
  expect listed_codes(tab) == []
  lock_middle(tab)
  expect saved_code(tab) == own_code and tab.has_text(role(:alert), "couldn't save")
  tab.reload()
  expect five_notes(tab) == "D C D C D" and tab.count(role(:alert)) == 0
}

// set_storage_full refuses every write, so only a real quota can refuse the list and allow a save.
test "a pattern that's small enough to save doesn't replace a window that the list has no room for" {
  tab = open_tab("/")
  recolor_middle(tab)
  mine = saved_code(tab)
  chromium_quota = 5 * 1024 * 1024
  tab.store(:local, "filler", "x".repeat(chromium_quota - mine.size - mine.size / 2))
  tab.click("Bare")
  expect caption(tab).contains("couldn't save") and pane_count(tab) == 1
  tab.reload()
  expect shown_code(tab) == mine and listed_codes(tab) == []
}
