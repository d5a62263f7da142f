// The browser's Back and Forward, between links and one's own window.
import random
import test_tabs { BrowserTab, open_tab }
import ./rules/windows { striped_code }
import ./testing/gestures { lock_middle }
import ./testing/moves { Look, Move, make_move }
import ./testing/openings { open_own_window, own_code }
import ./testing/questions { caption, listed, listed_codes, shown_code }
import ./testing/saves { saved_code }

with test_tabs

type Trip = move(Move) | back | forward | fill_storage(Bool)

fn all_stored(tab: BrowserTab) -> List<Text?> {
  tab.stored_keys(:local).map(key => tab.stored(:local, key))
}

test "Back leaves an earlier window for one's own, and Forward returns to it" {
  set_time_limit(120s)
  tab = open_tab("/")
  tab.click("Shuffle")
  rose = saved_code(tab)
  for button in ["Nautilus", "Shuffle"] { tab.click(button) }
  nautilus = saved_code(tab)
  tab.click(listed(0))
  for step, due in [nautilus, rose, nautilus, nautilus] {
    match step {
      0 | 2 => tab.back()
      1 => tab.forward()
      else => tab.reload()
    }

    expect shown_code(tab) == due and listed_codes(tab) == [rose] and saved_code(tab) == nautilus
  }
}

test "Back from an earlier window that Undo came to shows the change that was undone" {
  set_time_limit(120s)
  tab = open_tab("/")
  tab.click("Shuffle")
  rose = saved_code(tab)
  for button in ["Nautilus", "Shuffle"] { tab.click(button) }
  nautilus = saved_code(tab)
  for target in [listed(0), "Shuffle"] { tab.click(target) }
  later_rose = saved_code(tab)
  tab.click("Undo")
  expect shown_code(tab) == rose and later_rose != rose
  tab.back()
  expect caption(tab) == "This is your own window again."
  expect shown_code(tab) == later_rose and saved_code(tab) == later_rose
  expect listed_codes(tab) == [nautilus, rose]
}

test "Back from a friend's link shows one's own window, even if there was no room to save it" {
  tab = open_own_window()
  tab.set_storage_full(true)
  tab.click("Bare")
  lock_middle(tab)
  unsaved = shown_code(tab)
  tab.visit("/#{striped_code}")
  tab.set_storage_full(false)
  for due in [unsaved, striped_code, unsaved] {
    if due == unsaved { tab.back() } else { tab.forward() }
    expect (caption(tab) == "This is your own window again.") == (due == unsaved)
    expect shown_code(tab) == due and saved_code(tab) == own_code and listed_codes(tab) == []
  }

  tab.click("Add verse")
  expect saved_code(tab) == shown_code(tab) and listed_codes(tab) == [own_code]
}

test "the window that shows is the address's or one's own, and Back and Forward store nothing" {
  set_time_limit(120s)
  looks: List<Look> = [:first_link, :second_link, :undo, :undo, :redo, :reload]
  trips: List<Trip> = looks.map(it => Trip.move(:look(it)))
    + [Move.start, :open_earlier, :lock].map(it => Trip.move(it))
    + [:back, :back, :back, :forward, :forward, :fill_storage(true), :fill_storage(false)]

  // `own` is the last window that showed without a link, and `place` is in the browser's history.
  var rng = random.new(each(0..8)), own: Text = own_code, place = 0, last_place = 0
  tab = open_own_window()
  for _ in 0..40 {
    (trip, address, stored) = (trips[rng.below(trips.size)], tab.address(), all_stored(tab))
    match trip {
      :move(move) => make_move(tab, move)
      :back if place > 0 => tab.back()
      :forward if place < last_place => tab.forward()
      :fill_storage(is_full) => tab.set_storage_full(is_full)
      else => continue
    }

    (shown, link) = (shown_code(tab), tab.address().cut('#').1?.text())
    match trip {
      :back | :forward => {
        place += if trip == :back { -1 } else { 1 }
        expect shown == (link else own) and all_stored(tab) == stored
      }
      :move(:open_earlier | :look(:first_link | :second_link)) if tab.address() != address => {
        (place, last_place) = (place + 1, place + 1)
      }
      :move(:look(:reload)) => own = saved_code(tab)
      else => {}
    }

    if link is none { own = shown } else { expect link == shown }
  }
}
