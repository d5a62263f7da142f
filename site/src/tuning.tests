import test_tabs { BrowserTab, css, open_tab }
import ./testing/gestures { click_at }
import ./testing/openings { open_stripes }
import ./testing/questions { caption, expect_no_unisons, note_at, stripe_notes }

with test_tabs

fn swatches(tab: BrowserTab) -> Text { tab.texts(css(".swatch")).join(" ") }

test "a scale replaces the notes that it doesn't share, and the brush stays in the palette" {
  tab = open_stripes()
  tab.click("Mist")
  expect swatches(tab) == "C D E F♯ A♭ B♭"
  expect tab.texts(css(".key[aria-pressed=true]")).join(" ") == swatches(tab)
  expect note_at(tab, 0, 0) == "F♯" and tab.texts(css(".scale[aria-pressed=true]")) == ["Mist"]
  tab.click("Recolor with A♭")
  tab.click("Morning")
  expect tab.texts(css(".swatch[aria-pressed=true]")) == ["C"]
}

test "the keyboard keeps the palette to five or six notes" {
  tab = open_tab("/")
  tab.click("G in the palette")
  expect caption(tab) == "A palette needs five notes. Add another before taking G out."
  tab.click("F♯ in the palette")
  expect swatches(tab) == "C D E F♯ G A" and tab.count(css(".pane[data-note='F♯']")) > 0
  tab.click("B in the palette")
  expect caption(tab) == "A palette holds six notes. Take one out to make room for B."
  tab.click("G in the palette")
  expect swatches(tab) == "C D E F♯ A" and tab.count(css(".pane[data-note='G']")) == 0
}

test "a locked pane keeps its note through a shuffle, and keeps that note in the palette" {
  tab = open_stripes()
  tab.click("Lock")
  click_at(tab, 0, 0)
  tab.click("Temple")
  expect caption(tab).starts_with("Refused") and tab.count(css(".blocker")) == 1
  expect swatches(tab) == "C D E G A" and stripe_notes(tab) == ["C", "G", "C"]
  tab.click("Shuffle")
  expect stripe_notes(tab) != ["C", "G", "C"] and note_at(tab, 0, 0) == "G"
  expect_no_unisons(tab)
}
