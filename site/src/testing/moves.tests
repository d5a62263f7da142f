// The steps that random runs of links, earlier windows and changes are made of.
import test_tabs { BrowserTab, css }
import ../rules/windows { striped_code }
import ./gestures { lock_middle }
import ./openings { other_code }
import ./questions { listed, listed_codes }

pub type Look = first_link | second_link | damaged_link | undo | redo | reload

pub fn take_a_look(tab: BrowserTab, look: Look) {
  match look {
    :first_link => tab.visit("/#{striped_code}")
    :second_link => tab.visit("/#{other_code}")
    :damaged_link => tab.visit("/#{other_code.first_bytes(200)}")
    :undo => tab.press("ctrl+z")
    :redo => tab.press("ctrl+shift+z")
    :reload => tab.reload()
  }
}

pub type Move = look(Look) | start | open_earlier | remove_earlier | lock | shuffle | add_verse

pub fn make_move(tab: BrowserTab, move: Move) {
  match move {
    :look(look) => take_a_look(tab, look)
    :start => tab.click("Bare")
    :open_earlier => if not listed_codes(tab).is_empty() { tab.click(listed(0)) }
    :remove_earlier => if not listed_codes(tab).is_empty() {
      for target in [css(".gallery li:first-child button"), "Remove"] { tab.click(target) }
    }
    :lock => lock_middle(tab)
    :shuffle => tab.click("Shuffle")
    :add_verse => tab.press_in("Add verse", "enter")
  }
}
