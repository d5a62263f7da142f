// What the page tests do to the page. Places are in the window's own units.
import test_tabs { BrowserTab, css }

const surface = ".surface"

pub fn point(tab: BrowserTab, x: Int, y: Int) { tab.point_at(css(surface), F64(x), F64(y)) }

// Presses at the first place, and lets go at the last.
pub fn drag(tab: BrowserTab, places: [(Int, Int)]) {
  for i, (x, y) in places {
    point(tab, x, y)
    if i == 0 { tab.pointer_down() }
  }

  tab.pointer_up()
}

pub fn click_at(tab: BrowserTab, x: Int, y: Int) { drag(tab, [(x, y)]) }

pub fn click_each(tab: BrowserTab, buttons: [Str]) {
  for button in buttons { tab.click(button) }
}

// The keys have spaces between them.
pub fn press_keys(tab: BrowserTab, keys: Str) {
  for key in keys.words() { tab.press(key) }
}

pub fn lock_middle(tab: BrowserTab) {
  for key in ["l", "enter"] { tab.press_in(css(surface), key) }
}

pub fn set_speed(tab: BrowserTab, speed: Int) { tab.type("Turns a minute", "{speed}") }

// The middles of the quarters, clockwise from twelve o'clock.
pub const quarter_spots = [(500, -500), (500, 500), (-500, 500), (-500, -500)]

// Uses a tool or a swatch on a quarter, counted from 1.
pub fn use_on_quarter(tab: BrowserTab, button: Str, quarter: Int) {
  tab.click(button)
  click_at(tab, quarter_spots[quarter - 1].0, quarter_spots[quarter - 1].1)
}
