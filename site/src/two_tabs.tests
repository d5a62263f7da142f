// Two tabs that share one saved window.
import test_tabs { open_tab, wait }
import ./rules/windows { striped_code }
import ./testing/gestures { click_at, lock_middle }
import ./testing/openings { open_five_stripes, open_own_window, own_code }
import ./testing/questions {
  caption, five_notes, listed_codes, marked_verse, pane_count, shown_code, verse_count,
}
import ./testing/saves { store_window }

with test_tabs

test "two tabs follow each other's changes, and either can undo them" {
  (first, second) = (open_five_stripes(), open_tab("/"))
  click_at(first, 800, 0)
  wait(100ms)
  expect five_notes(second) == "C G D E C"
  second.click("Bare")
  wait(100ms)
  expect pane_count(first) == 1 and caption(first) == "This window was changed in another tab."
  first.click("Undo")
  wait(100ms)
  expect five_notes(first) == "C G D E C" and five_notes(second) == "C G D E C"
}

test "two tabs share the verses, and each stays in its own while there is one" {
  (tab, other) = (open_own_window(), open_tab("/"))
  for button in ["Add verse", "Add verse", "Verse 2", "Vespers"] { tab.click(button) }
  wait(100ms)
  expect verse_count(other) == 3 and marked_verse(other) == 1 and five_notes(other) == "D C D C D"
  other.click("Undo")
  wait(100ms)
  expect marked_verse(other) == 2 and five_notes(tab) == "D C D C D"
  for button in ["Redo", "Verse 3"] { other.click(button) }
  wait(100ms)
  for button in ["Verse 3", "Remove verse"] { tab.click(button) }
  wait(100ms)
  expect marked_verse(other) == 2 and five_notes(other) == "E♭ C E♭ C E♭"
}

test "a window that's waiting for room isn't lost to another tab's Start from" {
  (tab, other) = (open_own_window(), open_tab("/"))
  tab.set_storage_full(true)
  tab.click("Bare")
  lock_middle(tab)
  unsaved = shown_code(tab)
  tab.set_storage_full(false)
  other.click("Nautilus")
  wait(100ms)
  expect shown_code(tab) == shown_code(other) and listed_codes(tab) == [unsaved, own_code]
}

// A slot that has failed to save holds on to its own value, and stops following other tabs.
test "after a failed save, Start from keeps both that window and what another tab has made since" {
  (tab, other) = (open_own_window(), open_tab("/"))
  tab.set_storage_full(true)
  lock_middle(tab)
  tab.set_storage_full(false)
  other.click("Bare")
  lock_middle(other)
  (unsaved, others) = (shown_code(tab), shown_code(other))
  tab.click("Nautilus")
  expect listed_codes(tab) == [others, unsaved, own_code]
}

test "Start from keeps a window that another tab saved while this one wasn't listening" {
  tab = open_tab("/")
  store_window(tab, own_code, is_heard: false)
  tab.click("Bare")
  expect pane_count(tab) == 1 and listed_codes(tab) == [own_code]
}

test "a link's window that another tab has saved is one's own, and is kept" {
  tab = open_five_stripes()
  store_window(tab, striped_code)
  wait(100ms)
  tab.click("Bare")
  expect listed_codes(tab) == [striped_code]
}
