import test_tabs { css, open_blank_tab, open_tab, wait }
import ./gestures { caption, click_at, five_notes, open_five_stripes, pane_count }
import ./rules/windows { striped_code }

with test_tabs

test "a change to a linked window is there after a reload, and so is an Undo" {
  tab = open_five_stripes()
  expect five_notes(tab) == "C G D E A"
  click_at(tab, 800, 0)
  tab.reload()
  expect five_notes(tab) == "C G D E C" and tab.count(css(".padlock")) == 1
  tab.click("Bare")
  tab.click("Undo")
  tab.reload()
  expect five_notes(tab) == "C G D E C"
}

test "a copied link shows a friend the same window" {
  tab = open_five_stripes()
  click_at(tab, 400, 0)
  tab.click("Copy link")
  expect caption(tab) == "Copied a link to this window."
  link = tab.copied() else ""
  friend = open_tab("/#{link.cut('#').1 else ""}", browser: "friend")
  expect five_notes(friend) == "C G D C A" and friend.count(css(".padlock")) == 1
}

test "only looking at a link leaves one's own window saved, and Undo goes back to it" {
  tab = open_tab("/")
  tab.click("Bare")
  tab.visit("/#{striped_code}")
  expect pane_count(tab) == 5
  expect pane_count(open_tab("/")) == 1
  tab.click("Undo")
  expect pane_count(tab) == 1 and tab.address() == "/"
}

test "a damaged link or save gives a window all the same" {
  tab = open_blank_tab()
  tab.store(:local, "stained-glass-window", `"AQHo"`)
  tab.visit("/#{striped_code.first_bytes(200)}")
  expect pane_count(tab) == 79 and caption(tab).starts_with("That link is damaged")
}

test "two tabs follow each other's changes, and either can undo them" {
  (first, second) = (open_five_stripes(), open_tab("/"))
  click_at(first, 800, 0)
  wait(100ms)
  expect five_notes(second) == "C G D E C"
  second.click("Bare")
  wait(100ms)
  expect pane_count(first) == 1 and caption(first) == "This window was changed in another tab."
  first.click("Undo")
  wait(100ms)
  expect five_notes(first) == "C G D E C" and five_notes(second) == "C G D E C"
}
