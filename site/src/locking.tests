// The Lock tool. What a padlock refuses is tested with each change that it can refuse.
import test_tabs { open_tab }
import ./testing/gestures { click_at }
import ./testing/questions { caption }

with test_tabs

test "the page says what a padlock keeps, with one verse and with several" {
  tab = open_tab("/")
  tab.click("Lock")
  click_at(tab, 0, 0)
  expect caption(tab) == "Locked. That pane will stay C."
  click_at(tab, 0, 0)
  expect caption(tab) == "Unlocked."
  tab.click("Add verse")
  expect caption(tab) == "Added verse 2, as a copy of verse 1."
  click_at(tab, 0, 0)
  expect caption(tab) == "Locked. That pane will keep the note that it has in each verse."
}
