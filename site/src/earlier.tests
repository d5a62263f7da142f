import test_tabs { BrowserTab, open_tab, wait }
import ./gestures { listed_codes, open_with_earlier }
import ./rules/code { encode }
import ./rules/windows { striped, striped_code }

with test_tabs

// A different window for each number up to 31.
fn numbered(number: Int) -> Text {
  locked = [0, 1, 2, 3, 4].filter(stripe => (number >> stripe) % 2 == 1)
  encode(striped([:d, :c, :d, :c, :d], locked))
}

// Has Start from put that window on the list, and gives its code.
fn keep_window(tab: BrowserTab, number: Int) -> Text {
  text = numbered(number)
  tab.store(:local, "stained-glass-window", "\"{text}\"")
  wait(100ms)
  tab.click("Bare")
  text
}

test "new windows go above those of the old list, in order, in every tab and after a reload" {
  (tab, other) = (open_with_earlier([striped_code]), open_tab("/"))
  var due: List<Text> = [striped_code]
  for number in 0..12 {
    due.insert(0, keep_window(if number % 3 == 0 { other } else { tab }, number))
  }

  wait(100ms)
  expect listed_codes(tab) == due and listed_codes(other) == due
  tab.reload()
  expect listed_codes(tab) == due
}

test "a window that's on the old list isn't stored again" {
  tab = open_with_earlier([numbered(0)])
  _ = keep_window(tab, 0)
  expect listed_codes(tab) == [numbered(0)]
  expect tab.stored_keys(:local) == ["stained-glass-set-aside", "stained-glass-window"]
}

test "windows that two tabs stored at the same moment are all listed, and each only once" {
  tab = open_tab("/")
  first = keep_window(tab, 0)
  tab.store(:local, "{prefix}0000000001 x", striped_code, is_heard: false)
  tab.store(:local, "{prefix}0000000001 y", first, is_heard: false)
  second = keep_window(tab, 1)
  expect listed_codes(tab) == [second, striped_code, first]
}
