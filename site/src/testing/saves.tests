// The saved window, as a page test reads it or stores it from outside the page.
import test_tabs { BrowserTab }

// This is written out, and not imported, so that a change to the page's key fails the tests.
pub const saved_key = "stained-glass-window"

pub fn saved_text(tab: BrowserTab) -> Text? { tab.stored(:local, saved_key) }

// The page takes it for another tab's doing, if it hears of it.
pub fn store_text(tab: BrowserTab, text: Str, is_heard: Bool = true) {
  tab.store(:local, saved_key, text, is_heard)
}

// A window is saved as its code in quotation marks.
pub fn quoted(code: Str) -> Text { "\"{code}\"" }

pub fn store_window(tab: BrowserTab, code: Str, is_heard: Bool = true) {
  store_text(tab, quoted(code), is_heard)
}

// This is empty if nothing is saved.
pub fn saved_code(tab: BrowserTab) -> Text { (saved_text(tab) else "").replace("\"", "") }
