// That a change is saved, and that no window is lost. Links, Back and Forward, Start from, two tabs
// and a save that can't be read each have a file of their own too.
import random
import test_tabs { css, open_tab, role, wait }
import ./rules/code
import ./rules/windows { left_to_right, striped_code }
import ./testing/gestures { click_at, lock_middle }
import ./testing/moves { Look, Move, make_move, take_a_look }
import ./testing/openings { open_five_stripes, open_own_window, own_code }
import ./testing/questions { five_notes, listed_codes, pane_count, shown_code }
import ./testing/saves { saved_code }

with test_tabs

// The saved window and any that the page has links to, as someone who came back later would find.
fn codes_on_offer() -> List<Text> {
  tab = open_tab("/")
  codes = listed_codes(tab) + [saved_code(tab)]
  tab.close()
  codes
}

fn notes_in(text: Str) -> Text {
  piece = code.decode(text) else panic("the saved window can't be read")
  left_to_right(piece.verses[0]).map(note => note.label).join(" ")
}

// The only pattern in these runs is Bare, so a saved window with a lead, a lock or a second verse
// has had work.
fn is_worked_on(text: Str) -> Bool {
  piece = code.decode(text) else panic("the saved window can't be read")
  piece.verses[0].size() > 1 or piece.verses[0].locks[0] or piece.verses.size > 1
}

test "a change to a linked window is there after a reload, and so is an Undo" {
  tab = open_five_stripes()
  expect five_notes(tab) == "C G D E A"
  click_at(tab, 800, 0)
  tab.reload()
  expect five_notes(tab) == "C G D E C" and tab.count(css(".padlock")) == 1
  tab.click("Bare")
  tab.click("Undo")
  tab.reload()
  expect five_notes(tab) == "C G D E C"
}

test "a Redo is there after a reload too" {
  tab = open_five_stripes()
  for button in ["Bare", "Undo", "Redo"] { tab.click(button) }
  tab.reload()
  expect pane_count(tab) == 1
}

test "a change to a linked window that's been undone stays undone after a reload" {
  tab = open_five_stripes()
  click_at(tab, 800, 0)
  tab.click("Undo")
  tab.reload()
  expect five_notes(tab) == "C G D E A"
}

test "one's own window can be had back after a click on a friend's, and a reload" {
  tab = open_own_window()
  tab.visit("/#{striped_code}")
  click_at(tab, 800, 0)
  tab.reload()
  expect five_notes(tab) == "C G D E C" and codes_on_offer().has(own_code)
}

test "going back to an earlier window and changing it keeps the later one too" {
  tab = open_own_window()
  tab.visit("/#{striped_code}")
  click_at(tab, 800, 0)
  tab.click("Window 1, 5 panes")
  expect five_notes(tab) == "D C D C D"
  tab.click("Bare")
  tab.reload()
  expect pane_count(tab) == 1 and listed_codes(tab).size == 2 and listed_codes(tab)[1] == own_code
  tab.click("Window 1, 5 panes")
  expect five_notes(tab) == "C G D E C"
}

test "nothing is set aside by looking at a link, or by changing one's own window" {
  tab = open_own_window()
  tab.visit("/#{striped_code}")
  for button in ["Undo", "Redo", "Undo", "Shuffle", "Shuffle"] { tab.click(button) }
  expect tab.count(css("a")) == 0
}

test "a window that there's no room to set aside stays saved" {
  tab = open_own_window()
  tab.visit("/#{striped_code}")
  tab.set_storage_full(true)
  tab.click("Bare")
  expect saved_code(tab) == own_code
  tab.set_storage_full(false)
  tab.click("Rose")
  expect saved_code(tab) != own_code and codes_on_offer().has(own_code)
}

test "windows that there was no room for are kept once there is, even if they were never saved" {
  tab = open_own_window()
  tab.set_storage_full(true)
  tab.click("Bare")
  lock_middle(tab)
  unsaved = shown_code(tab)
  tab.click("Nautilus")
  tab.set_storage_full(false)
  tab.click("Shuffle")
  expect listed_codes(tab) == [unsaved, own_code] and saved_code(tab) == shown_code(tab)
  expect tab.count(role(:alert)) == 0
}

test "in any run of links and changes in two tabs, no saved window is lost unseen" {
  set_time_limit(120s)
  var rng = random.new(each(0..6)), replaced_unseen = List<Text>()
  tabs = [open_own_window(), open_tab("/")]
  for _ in 0..24 {
    tab = tabs[rng.below(2)]
    (was, shown) = (saved_code(tab), five_notes(tab))
    if rng.below(4) == 0 {
      tab.click("Shuffle")
    } else {
      take_a_look(tab, Look.all[rng.below(Look.all.size)])
    }

    wait(100ms)
    if saved_code(tab) != was and shown != notes_in(was) { replaced_unseen.push(was) }
  }

  offered = codes_on_offer()
  expect replaced_unseen.filter(text => not offered.has(text)).map(text => notes_in(text)) == []
}

test "whatever is done in two tabs, a window that's had work stays saved or on the list" {
  set_time_limit(120s)
  moves: List<Move> = Look.all.map(it => Move.look(it))
    + [:start, :start, :open_earlier, :remove_earlier, :lock, :lock, :shuffle, :add_verse]
  var rng = random.new(each(0..6)), ever_saved = Set.of([own_code])
  tabs = [open_own_window(), open_tab("/")]
  for _ in 0..24 {
    (tab, move) = (tabs[rng.below(2)], moves[rng.below(moves.size)])
    (was_saved, was_listed) = (saved_code(tab), listed_codes(tab))

    // A change to the saved window itself, or an Undo or a Redo of one, is meant to take its place.
    is_revised =
      move is :lock | :shuffle | :add_verse | :look(:undo | :redo) and shown_code(tab) == was_saved
    make_move(tab, move)
    wait(100ms)
    (now_saved, now_listed) = (saved_code(tab), listed_codes(tab))
    ever_saved.add(now_saved)
    if is_worked_on(was_saved) and not is_revised {
      expect now_saved == was_saved or now_listed.has(was_saved)
    }

    if move == :remove_earlier and not was_listed.is_empty() {
      expect now_listed == was_listed[1..] and now_saved == was_saved
    } else {
      expect was_listed.all(text => now_listed.has(text))
    }

    // The list has nothing twice, and no window that was only looked at.
    expect Set.of(now_listed).size == now_listed.size
    expect now_listed.all(text => ever_saved.has(text))
    expect listed_codes(tabs[0]) == listed_codes(tabs[1])
  }
}
