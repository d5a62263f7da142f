import test_tabs { css, open_tab }

with test_tabs

test "the page opens on a rose window, and can start again from a bare one" {
  tab = open_tab("/")
  expect tab.count(css(".pane")) > 40
  tab.click("Bare")
  expect tab.count(css(".pane")) == 1
}
