// Writing verses. Playing them is in speaker.tests, and their pictures are in views/verses.tests.
import test_tabs { BrowserTab, css, open_tab }
import ./testing/gestures { click_at, drag, use_on_quarter }
import ./testing/moves { Move }
import ./testing/openings { color_quarters, open_own_window, open_quarters, open_two_verses }
import ./testing/questions {
  caption, every_verse, expect_no_unisons, marked_verse, note_at, pane_count, pane_drawn_at,
  quarter_notes, quarter_tunes, verse_count,
}

with test_tabs

const a = "C D E G"
const b = "D C E G"

fn padlocked_pane(tab: BrowserTab) -> Text { tab.attribute(css(".padlock"), "data-pane") else "" }

fn scales(tab: BrowserTab) -> List<Text> {
  every_verse(tab, () => tab.texts(css(".scale[aria-pressed=true]")).join(" "))
}

test "an added verse is a copy, and recoloring it leaves the first alone" {
  tab = open_quarters(a)
  tab.press_in("Remove verse", "enter")
  expect verse_count(tab) == 1 and tab.is_disabled("Remove verse")
  tab.click("Add verse")
  expect marked_verse(tab) == 2 and quarter_notes(tab) == a
  use_on_quarter(tab, "Recolor with D", 1)
  expect quarter_notes(tab) == b and quarter_tunes(tab) == [a, b]
  tab.click("Shuffle")
  expect quarter_notes(tab) != b and quarter_tunes(tab)[0] == a
}

test "each verse has its own palette, and its own note under a padlock" {
  tab = open_two_verses()
  tab.click("Vespers")
  expect caption(tab) == "Verse 2's palette is C E♭ F G B♭."
  expect quarter_tunes(tab) == [a, "E♭ C F G"] and scales(tab) == ["Morning", "Vespers"]
  use_on_quarter(tab, "Lock", 3)
  third = "{pane_drawn_at(tab, -500, 500)}"
  expect every_verse(tab, () => padlocked_pane(tab)) == [third, third]
  tab.click("Morning")
  expect caption(tab).starts_with("Refused") and quarter_notes(tab) == "E♭ C F G"
  for button in ["Verse 1", "Temple"] { tab.click(button) }
  expect quarter_tunes(tab) == ["C F E B", "E♭ C F G"] and scales(tab) == ["Temple", "Vespers"]
}

test "a cut changes every verse, in one step" {
  tab = open_two_verses()
  use_on_quarter(tab, "Lock", 1)
  tab.click("Ring")
  drag(tab, [(0, 0), (200, 0)])
  outer_notes = every_verse(tab, () => {
    expect pane_count(tab) == 8 and padlocked_pane(tab) == "{pane_drawn_at(tab, 500, -500)}"
    expect_no_unisons(tab)
    note_at(tab, 500, -500)
  })

  expect outer_notes == ["C", "D"]
  tab.click("Undo")
  expect every_verse(tab, () => "{pane_count(tab)}") == ["4", "4"] and quarter_tunes(tab) == [a, b]
}

test "verses can be added, moved and removed, up to eight" {
  tab = open_two_verses()
  for button in ["Verse 1", "Add verse", "Add verse", "Move verse later"] { tab.click(button) }
  expect marked_verse(tab) == 4 and quarter_tunes(tab) == [a, a, b, a]
  tab.click("Remove verse")
  expect marked_verse(tab) == 3 and quarter_tunes(tab) == [a, a, b]
  tab.click("Undo")
  tab.reload()
  expect marked_verse(tab) == 1 and quarter_tunes(tab) == [a, a, b, a]
  for _ in 0..4 { tab.click("Add verse") }
  tab.press("enter")
  expect verse_count(tab) == 8 and tab.is_disabled("Add verse")
  expect caption(tab) == "A window holds at most 8 verses."
}

test "an only verse can't be moved or removed, and trying is no change" {
  tab = open_tab("/")
  refusals = [
    ("Move verse earlier", "This verse is already the first."),
    ("Move verse later", "This verse is already the last."),
    ("Remove verse", "A window needs at least one verse."),
  ]
  for (button, said) in refusals {
    tab.press_in(button, "enter")
    expect caption(tab) == said
  }

  expect tab.is_disabled("Undo") and tab.stored_keys(:local) == []
}

test "an erasure that one verse refuses changes none, and the page names that verse" {
  tab = open_quarters("C D C E")
  tab.click("Add verse")
  color_quarters(tab, "C D G E")
  for quarter in [1, 3] { use_on_quarter(tab, "Lock", quarter) }
  for button in ["Verse 1", "Erase", "4 copies"] { tab.click(button) }
  click_at(tab, 0, -500)
  expect caption(tab)
    == "Refused: there's no way to do that and keep the locked panes' notes in verse 2."
  expect marked_verse(tab) == 1 and tab.count(css(".blocker")) == 2
  expect quarter_tunes(tab) == ["C D C E", "C D G E"]
  for button in ["Verse 2", "Remove verse"] { tab.click(button) }
  click_at(tab, 0, -500)
  expect pane_count(tab) == 1 and note_at(tab, 0, 0) == "C" and tab.count(css(".padlock")) == 1
}

test "Undo and Redo show the verse where each change was made, whichever has been chosen since" {
  tab = open_two_verses()

  // Each has the verse that it's pressed in, and the one that then shows.
  changes = [
    ("Add verse", 1, 2), ("Move verse earlier", 2, 1), ("Vespers", 3, 3),
    ("Move verse later", 2, 3), ("Remove verse", 2, 2), ("Shuffle", 1, 1), ("Bare", 2, 1),
  ]
  for (button, before, after) in changes {
    for target in ["Verse {before}", button] { tab.click(target) }
    expect marked_verse(tab) == after
  }

  for _ in 0..2 {
    for (_, before, _) in reverse changes {
      for target in ["Verse 1", "Undo"] { tab.click(target) }
      expect marked_verse(tab) == before
    }

    expect quarter_tunes(tab) == [a, b]
    for (_, _, after) in changes {
      for target in ["Verse {verse_count(tab)}", "Redo"] { tab.click(target) }
      expect marked_verse(tab) == after
    }
  }
}

test "a chain's marks go when another verse is chosen" {
  tab = open_two_verses()
  use_on_quarter(tab, "Lock", 1)
  use_on_quarter(tab, "Recolor with D", 2)
  tab.click("Verse 2")
  expect tab.count(css(".refused .member")) == 2 and tab.count(css(".blocker")) == 1
  tab.click("Verse 1")
  expect tab.count(css(".member, .blocker")) == 0 and caption(tab).starts_with("Click a pane")
}

test "Repeat this verse isn't a change, and isn't saved" {
  tab = open_own_window()
  tab.click("Repeat this verse")
  expect tab.attribute("Repeat this verse", "aria-pressed") == "true" and tab.is_disabled("Undo")
  tab.click("Add verse")
  tab.reload()
  expect tab.attribute("Repeat this verse", "aria-pressed") == "false"
}
