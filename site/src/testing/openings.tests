// Tabs that are open on a ready-made window, for the page tests to begin with.
import json
import test_tabs { BrowserTab, open_blank_tab, open_tab }
import ../rules/code
import ../rules/windows { piece_of, striped_code }
import ./gestures { click_at, drag, use_on_quarter }
import ./questions { quarter_notes }
import ./saves { store_window }

// A bare window, with the straight tool in hand and no copies.
pub fn open_bare() -> BrowserTab {
  tab = open_tab("/")
  for button in ["Bare", "Straight", "1 copy"] { tab.click(button) }
  tab
}

// Three upright stripes, with C, G and C from left to right. The middle one is 600 wide.
pub fn open_stripes() -> BrowserTab {
  tab = open_bare()
  for x in [-300, 300] { drag(tab, [(x, -300), (x, 300)]) }
  for (x, note) in [(0, "G"), (-600, "C"), (600, "C")] {
    tab.click("Recolor with {note}")
    click_at(tab, x, 0)
  }

  tab
}

// Five stripes in C, G, D, E and A, which are centered on -800, -400, 0, 400 and 800. G is locked.
pub fn open_five_stripes() -> BrowserTab { open_tab("/#{striped_code}") }

pub fn open_quarters(notes: Str) -> BrowserTab {
  tab = open_bare()
  drag(tab, [(-500, 0), (500, 0)])
  drag(tab, [(0, -500), (0, 500)])
  color_quarters(tab, notes)
  tab
}

// A chain can undo an earlier quarter's note, so this may take more than one round.
pub fn color_quarters(tab: BrowserTab, notes: Str) {
  for _ in 0..4 {
    for i, note in notes.words().list() { use_on_quarter(tab, "Recolor with {note}", i + 1) }
    if quarter_notes(tab) == notes { return }
    tab.click("Shuffle")
  }

  panic("the quarters are {quarter_notes(tab)}")
}

// The quarters in C D E G and then D C E G, with the second verse showing.
pub fn open_two_verses() -> BrowserTab {
  tab = open_quarters("C D E G")
  tab.click("Add verse")
  use_on_quarter(tab, "Recolor with D", 1)
  tab
}

// A first visit, but for these earlier windows, oldest first, as the page used to store them.
pub fn open_with_earlier(codes: List<Text>) -> BrowserTab {
  tab = open_blank_tab()
  tab.store(:local, "stained-glass-set-aside", "\{\"codes\":{json.encode(codes)}}")
  tab.visit("/")
  tab
}

// This is the saved window, so there's nothing to undo.
pub fn open_saved(text: Str) -> BrowserTab {
  tab = open_blank_tab()
  store_window(tab, text)
  tab.visit("/")
  tab
}

pub fn open_touch_screen(size: (Int, Int)? = none, address: Str = "/") -> BrowserTab {
  tab = open_blank_tab()
  tab.add_touch_screen()
  if size is some((width, height)) { tab.resize(width, height) }
  tab.visit(address)
  tab
}

// Five stripes that stand for one's own saved window, and two verses of them for a second link.
pub const own_code = code.encode(piece_of([[:d, :c, :d, :c, :d]]))
pub const other_code = code.encode(piece_of([[:a, :e, :a, :e, :a], [:g, :e, :g, :e, :g]]))

pub fn open_own_window() -> BrowserTab { open_saved(own_code) }
