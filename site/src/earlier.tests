import test_tabs { BrowserTab, css, open_tab, role, wait }
import ./rules/code { encode }
import ./rules/windows { piece_of, striped_code }
import ./testing/openings { open_touch_screen, open_with_earlier }
import ./testing/questions { caption, five_notes, listed, listed_codes, pane_count }
import ./testing/saves { saved_code, saved_key, store_window }

with test_tabs

// A different window for each number up to 31.
fn numbered(number: Int) -> Text {
  locked = [0, 1, 2, 3, 4].filter(stripe => (number >> stripe) % 2 == 1)
  encode(piece_of([[:d, :c, :d, :c, :d]], locked))
}

// Has Start from put that window on the list, and gives its code.
fn keep_window(tab: BrowserTab, number: Int) -> Text {
  text = numbered(number)
  store_window(tab, text)
  wait(100ms)
  tab.click("Bare")
  text
}

test "new windows go above those of the old list, in order, in every tab and after a reload" {
  (tab, other) = (open_with_earlier([striped_code]), open_tab("/"))
  var due: List<Text> = [striped_code]
  for number in 0..12 {
    due.insert(0, keep_window(if number % 3 == 0 { other } else { tab }, number))
  }

  wait(100ms)
  expect listed_codes(tab) == due and listed_codes(other) == due
  tab.reload()
  expect listed_codes(tab) == due
}

test "a window that's on the old list isn't stored again" {
  tab = open_with_earlier([numbered(0)])
  _ = keep_window(tab, 0)
  expect listed_codes(tab) == [numbered(0)]
  expect tab.stored_keys(:local) == ["stained-glass-set-aside", saved_key]
}

test "windows that two tabs stored at the same moment are all listed, and each only once" {
  tab = open_tab("/")
  first = keep_window(tab, 0)
  tab.store(:local, "{prefix}0000000001 x", striped_code, is_heard: false)
  tab.store(:local, "{prefix}0000000001 y", first, is_heard: false)
  second = keep_window(tab, 1)
  expect listed_codes(tab) == [second, striped_code, first]
}

fn click_cross(tab: BrowserTab, place: Int) { tab.click("Remove window {place}, 5 panes") }

// A, B and C, of which the first `old_count` are on the old list.
fn open_with_three(old_count: Int) -> BrowserTab {
  tab = open_with_earlier(List.filled_by(old_count, number => numbered(number)))
  for number in old_count..3 { _ = keep_window(tab, number) }
  tab
}

test "a window is removed only after a yes, in every tab and for good, and nothing else changes" {
  (a, b, c) = (numbered(0), numbered(1), numbered(2))
  (tab, other) = (open_with_three(each(0..3)), open_tab("/"))
  saved = saved_code(tab)
  click_cross(tab, 2)
  expect tab.has_text(role(:dialog), "Remove window 2 (5 panes) from your earlier windows?")
  expect tab.attribute(css(".in-question a"), "href")?.ends_with(b) == true
  tab.click("Cancel")
  expect listed_codes(tab) == [c, b, a] and tab.count(css(".in-question")) == 0
  click_cross(tab, 2)
  tab.click("Remove")
  wait(100ms)
  expect listed_codes(tab) == [c, a] and listed_codes(other) == [c, a]
  expect pane_count(tab) == 1 and saved_code(tab) == saved
  tab.reload()
  expect listed_codes(tab) == [c, a]
}

test "removing the window that's showing leaves it showing, and the last one takes the list away" {
  tab = open_with_earlier([striped_code])
  tab.click(listed(0))
  click_cross(tab, 1)
  tab.click("Remove")
  expect five_notes(tab) == "C G D E A" and saved_code(tab) == ""
  expect caption(tab) == "Removed one of your earlier windows."
  expect tab.count(css("[aria-label='Your earlier windows']")) == 0
}

test "two tabs that are both asking each remove the window that they asked about, and no other" {
  (tab, other) = (open_with_three(each(0, 3)), open_tab("/"))
  click_cross(tab, 2)
  added = keep_window(other, 3)
  click_cross(other, 2)
  for it in [other, tab] { it.click("Remove") }
  wait(100ms)
  expect listed_codes(tab) == [added, numbered(0)] and listed_codes(other) == [added, numbered(0)]
}

test "a removal spares a window that this tab hasn't heard of, and takes every copy of its own" {
  tab = open_with_three(each(0, 3))
  click_cross(tab, 2)
  tab.store(:local, "{prefix}0000000004 x", striped_code, is_heard: false)
  tab.store(:local, "{prefix}0000000004 y", numbered(1), is_heard: false)
  tab.click("Remove")
  tab.reload()
  expect listed_codes(tab) == [striped_code, numbered(2), numbered(0)]
}

test "a window that was removed is kept again if Redo replaces it" {
  tab = open_tab("/")
  text = keep_window(tab, 0)
  tab.click("Undo")
  click_cross(tab, 1)
  for button in ["Remove", "Redo"] { tab.click(button) }
  expect pane_count(tab) == 1 and listed_codes(tab) == [text]
}

test "the keyboard can remove a window, and stays in the list" {
  tab = open_with_three(3)
  tab.focus(listed(1))
  for key in ["tab", "enter", "escape"] { tab.press(key) }
  expect listed_codes(tab).size == 3 and tab.is_focused("Remove window 2, 5 panes")
  tab.press("space")
  tab.press_in("Remove", "enter")
  expect listed_codes(tab) == [numbered(2), numbered(0)] and tab.is_focused(css(".gallery"))
}

test "a finger can remove a window" {
  tab = open_touch_screen((360, 740))
  for number in 0..2 { _ = keep_window(tab, number) }
  cross = tab.bounding_box("Remove window 1, 5 panes")
  expect cross.width >= 24.0 and cross.height >= 24.0
  for target in ["Remove window 1, 5 panes", "Remove"] { tab.tap(target) }
  expect listed_codes(tab) == [numbered(0)]
}
