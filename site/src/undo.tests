// How far Undo goes. That a change is one step is tested with that change.
import test_tabs { css, open_tab }
import ./testing/gestures { lock_middle }
import ./testing/questions { pane_count }

with test_tabs

test "Undo takes back the last 200 changes, and no more" {
  set_time_limit(120s)
  tab = open_tab("/")
  tab.click("Bare")
  for _ in 0..201 { lock_middle(tab) }
  for _ in 0..200 {
    expect tab.is_enabled("Undo")
    tab.click("Undo")
  }

  expect tab.is_disabled("Undo") and pane_count(tab) == 1 and tab.count(css(".padlock")) == 1
}
