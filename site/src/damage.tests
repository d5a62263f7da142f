// A saved window that can't be read.
import test_tabs { BrowserTab, css, open_tab, role }
import ./gestures { listed, listed_codes, saved_code, shown_code }

with test_tabs

const key = "stained-glass-window"

fn warnings(tab: BrowserTab) -> Int {
  tab.texts(role(:alert)).count(text => text.starts_with("Your saved window couldn't be read"))
}

test "a saved window that's cut short is announced, and then kept as a damaged earlier window" {
  tab = open_tab("/")
  first_rose = shown_code(tab)
  tab.click("Shuffle")
  text = tab.stored(:local, key) else panic("nothing was saved")
  tab.store(
    :local,
    key,
    each(text.first_bytes(text.size - 3), text.first_bytes(text.size - 4) + "\""),
  )
  tab.reload()
  expect shown_code(tab) == first_rose and warnings(tab) == 1
  tab.click("Shuffle")
  shuffled = shown_code(tab)
  tab.reload()
  expect shown_code(tab) == shuffled and tab.count(role(:alert)) == 0
  expect tab.texts(css(".gallery li")) == ["Damaged"]
    and tab.name_of(listed(0)) == "Window 1, damaged"
}

test "a first visit has no warning and no earlier window" {
  tab = open_tab("/")
  for _ in 0..2 {
    expect tab.count(role(:alert)) == 0 and listed_codes(tab) == [] and saved_code(tab) == ""
    tab.reload()
  }

  tab.click("Shuffle")
  expect tab.count(role(:alert)) == 0 and listed_codes(tab) == []
}
