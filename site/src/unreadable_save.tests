// A saved window that can't be read.
import test_tabs { BrowserTab, css, open_blank_tab, open_tab, role, wait }
import ./rules/code
import ./rules/windows { piece_of, striped_code }
import ./testing/questions { caption, listed, listed_codes, shown_code }
import ./testing/saves { quoted, saved_code, saved_key, saved_text, store_text }

with test_tabs

fn warnings(tab: BrowserTab) -> Int {
  tab.texts(role(:alert)).count(text => text.starts_with("Your saved window couldn't be read"))
}

test "a saved window that's cut short is announced, and then kept as a damaged earlier window" {
  tab = open_tab("/")
  first_rose = shown_code(tab)
  tab.click("Shuffle")
  text = saved_text(tab) else panic("nothing was saved")
  store_text(tab, each(text.first_bytes(text.size - 3), text.first_bytes(text.size - 4) + "\""))
  tab.reload()
  expect shown_code(tab) == first_rose and warnings(tab) == 1
  tab.click("Shuffle")
  shuffled = shown_code(tab)
  tab.reload()
  expect shown_code(tab) == shuffled and tab.count(role(:alert)) == 0
  expect tab.texts(css(".gallery li")) == ["Damaged"]
    and tab.name_of(listed(0)) == "Window 1, damaged"
}

test "a first visit has no warning and no earlier window" {
  tab = open_tab("/")
  for _ in 0..2 {
    expect tab.count(role(:alert)) == 0 and listed_codes(tab) == [] and saved_code(tab) == ""
    tab.reload()
  }

  tab.click("Shuffle")
  expect tab.count(role(:alert)) == 0 and listed_codes(tab) == []
}

const cut_code = striped_code.first_bytes(striped_code.size - 3)

// Some of these aren't JSON, some are no code, and some are a code for too few panes.
const unreadable: List<Text> = [
  "",
  `""`,
  "null",
  `{"window": 3}`,
  "\"100% é#?\"",
  "\"{cut_code}",
  quoted(cut_code),
  cut_code,
  quoted(striped_code.first_bytes(striped_code.size - 7)),
]

type Occasion = before_opening | heard | unheard

fn open_with(text: Str, occasion: Occasion = :before_opening) -> BrowserTab {
  tab = open_blank_tab()
  store_text(tab, if occasion == :before_opening { text } else { quoted(striped_code) })
  tab.visit("/")
  if occasion != :before_opening { store_text(tab, text, is_heard: occasion == :heard) }
  wait(100ms)
  tab
}

test "the warning says where the text is, and goes at the second change" {
  tab = open_tab("/")
  store_text(tab, "null")
  tab.reload()
  warning = "Your saved window couldn't be read."
  expect tab.texts(role(:alert))
    == ["{warning} It will be kept under Your earlier windows before anything replaces it."]
  expect tab.count(css(".gallery")) == 0
  tab.click("Shuffle")
  expect tab.texts(role(:alert)) == ["{warning} It was put under Your earlier windows."]
  expect tab.texts(css(".gallery li")) == ["Damaged"]
  tab.click("Shuffle")
  expect tab.count(role(:alert)) == 0 and tab.texts(css(".gallery li")) == ["Damaged"]
}

// What's stored, apart from the saved window.
fn kept_texts(tab: BrowserTab) -> List<Text> {
  tab.stored_keys(:local).filter(it => it != saved_key).filter_map(it => tab.stored(:local, it))
}

test "whatever can't be read is announced, and kept before anything replaces it" {
  set_time_limit(120s)
  (kind, occasion) = (each(0..unreadable.size), Occasion.all[each(0..3)])
  text = unreadable[kind]
  tab = open_with(text, occasion)
  expect warnings(tab) == if occasion == :unheard { 0 } else { 1 }
  expect saved_text(tab) == text
  way = (kind + Int(occasion)) % 4
  if way >= 2 {
    tab.visit("/#{code.encode(piece_of([[:d, :c, :d, :c, :d]]))}")
  }

  tab.click(["Shuffle", "Bare", "Add verse", "Undo"][way])
  expect warnings(tab) == 1 and saved_code(tab) == shown_code(tab)
  expect tab.count(css(".gallery li", text: "Damaged")) == 1
  expect kept_texts(tab).filter(it => it != striped_code).map(it => it.contains(text)) == [true]
  tab.click("Add verse")
  expect warnings(tab) == 0
}

test "a damaged entry doesn't open, and removing it leaves nothing of it" {
  tab = open_with(unreadable[each(4, 5, 6)])
  for target in ["Bare", listed(0)] { tab.click(target) }
  expect caption(tab) == "That earlier window is damaged, and can't be opened."
  for target in ["Remove window 1, damaged", "Remove", "Shuffle"] { tab.click(target) }
  tab.reload()
  expect kept_texts(tab) == [] and tab.count(role(:alert)) == 0
}

test "with no room to keep it, what can't be read stays the saved one until there is" {
  text = "\"{"A".repeat(2000)}"
  tab = open_with(text)

  // That leaves room for a bare window in its place, but not for a copy of it.
  tab.store(:local, "filler", "x".repeat(5 * 1024 * 1024 - 3000))
  for _ in 0..2 {
    tab.reload()
    for button in ["Bare", "Shuffle"] { tab.click(button) }
    expect saved_text(tab) == text and listed_codes(tab) == []
    expect warnings(tab) == 1 and tab.has_text(role(:alert), "couldn't save")
  }

  tab.store(:local, "filler", none)
  tab.click("Add verse")
  expect saved_code(tab) == shown_code(tab) and kept_texts(tab) == [text]
}

test "two tabs keep it once, and the window that one of them still shows is kept too" {
  tab = open_with(unreadable[6], :heard)
  other = open_tab("/")
  other.click("Bare")
  wait(100ms)
  expect warnings(tab) == 0 and shown_code(tab) == shown_code(other)
  tab.click("Add verse")
  expect kept_texts(tab) == [unreadable[6], striped_code]
}
