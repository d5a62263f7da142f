// Copying a link, and looking at a friend's window or an earlier one.
import random
import test_tabs { css, open_blank_tab, open_tab, wait }
import ./rules/windows { striped_code }
import ./testing/gestures { click_at, lock_middle, set_speed }
import ./testing/moves { Look, take_a_look }
import ./testing/openings {
  open_five_stripes, open_own_window, open_two_verses, open_with_earlier, other_code, own_code,
}
import ./testing/questions {
  caption, five_notes, listed, listed_codes, marked_verse, pane_count, quarter_tunes, shown_code,
  shown_speed, verse_count,
}
import ./testing/saves { saved_code, store_window }

with test_tabs

test "a copied link shows a friend the same window" {
  tab = open_five_stripes()
  click_at(tab, 400, 0)
  tab.click("Copy link")
  expect caption(tab) == "Copied a link to this window."
  link = tab.copied() else ""
  friend = open_tab("/#{link.cut('#').1 else ""}", browser: "friend")
  expect five_notes(friend) == "C G D C A" and friend.count(css(".padlock")) == 1
}

test "a link has the verses and the speed, and playing or choosing them isn't a change" {
  set_time_limit(120s)
  tab = open_two_verses()
  set_speed(tab, 6)
  friend = open_tab("/", browser: "friend")
  lock_middle(friend)
  theirs = saved_code(friend)
  friend.visit("/#{shown_code(tab)}")
  friend.set_frame_rate(4)
  expect marked_verse(friend) == 1 and shown_speed(friend) == 6
  expect quarter_tunes(friend) == ["C D E G", "D C E G"]
  friend.click("Let the sun in")
  wait(11s)
  expect marked_verse(friend) == 2
  friend.click("Verse 1")
  expect saved_code(friend) == theirs and listed_codes(friend) == []

  friend.click("Verse 2")
  friend.visit("/#{striped_code}")
  expect five_notes(friend) == "C G D E A" and friend.count(css(".padlock")) == 1
  expect verse_count(friend) == 1 and shown_speed(friend) == 3
}

test "only looking at a link leaves one's own window saved, and Undo goes back to it" {
  tab = open_tab("/")
  tab.click("Bare")
  tab.visit("/#{striped_code}")
  expect pane_count(tab) == 5
  expect pane_count(open_tab("/")) == 1
  tab.click("Undo")
  expect pane_count(tab) == 1 and tab.address() == "/"
}

test "looking at a link again, by Undo and Redo, leaves one's own window saved" {
  tab = open_tab("/")
  tab.click("Bare")
  tab.visit("/#{striped_code}")
  for button in ["Undo", "Redo"] { tab.click(button) }
  expect pane_count(tab) == 5 and pane_count(open_tab("/")) == 1
}

test "Undo goes back to one's own window after a second link, as the page says" {
  tab = open_tab("/")
  tab.click("Bare")
  tab.visit("/#{striped_code}")
  tab.visit("/#{other_code}")
  expect caption(tab).ends_with("Undo goes back to your own.")
  tab.click("Undo")
  expect pane_count(tab) == 1 and pane_count(open_tab("/")) == 1
}

test "Undo can go back to a link that has fewer verses than the one that it replaced" {
  tab = open_tab("/#{other_code}")
  for button in ["Verse 2", "Vespers", "Undo"] { tab.click(button) }
  expect marked_verse(tab) == 2
  tab.visit("/#{striped_code}")
  for button in ["Redo", "Undo"] { tab.click(button) }
  expect verse_count(tab) == 1 and five_notes(tab) == "C G D E A"
}

test "a damaged link doesn't pass off a friend's window as one's own" {
  tab = open_five_stripes()
  tab.visit("/#{other_code.first_bytes(200)}")
  expect caption(tab).starts_with("That link is damaged") and not caption(tab).contains("your own")
}

test "a damaged link or save gives a window all the same" {
  tab = open_blank_tab()
  store_window(tab, "AQHo")
  tab.visit("/#{striped_code.first_bytes(200)}")
  expect pane_count(tab) == 79 and caption(tab).starts_with("That link is damaged")
}

test "an earlier window opens as a link does, but the page says whose it is" {
  tab = open_with_earlier([own_code])
  tab.click("Bare")
  bare = saved_code(tab)
  tab.click(listed(0))
  said = "This is one of your earlier windows. Undo goes back to your latest."
  expect five_notes(tab) == "D C D C D" and caption(tab) == said and saved_code(tab) == bare
  tab.reload()
  expect five_notes(tab) == "D C D C D" and caption(tab) == said
  tab.click("Undo")
  expect pane_count(tab) == 1
  tab.visit("/#{striped_code}")
  expect caption(tab).starts_with("This window came from a link.")
}

test "the page doesn't speak of a link for an earlier window that's showing already, or damaged" {
  tab = open_with_earlier(["AQHo"])
  lock_middle(tab)
  for target in ["Bare", "Undo", listed(0)] { tab.click(target) }
  expect caption(tab) == "This is one of your earlier windows, and it was showing already."
  tab.click(listed(1))
  expect caption(tab) == "That earlier window is damaged, and can't be opened."
}

test "however one looks at links, one's own window stays saved, and is where the page says" {
  set_time_limit(120s)
  var rng = random.new(each(0..8))
  tab = open_own_window()
  for _ in 0..20 {
    look = Look.all[rng.below(Look.all.size)]
    is_promised = look == :undo and caption(tab).ends_with("Undo goes back to your own.")
    take_a_look(tab, look)
    expect saved_code(tab) == own_code
    if is_promised or caption(tab).contains("is your own") { expect five_notes(tab) == "D C D C D" }
  }
}
