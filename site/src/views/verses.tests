import test_tabs { BrowserTab, css, open_tab, role }
import ../rules/code
import ../rules/windows { piece_of }
import ../testing/openings { open_touch_screen }
import ../testing/questions { five_notes, marked_verse, pictured_stripes, verse_count }

with test_tabs

const two_verses_code = code.encode(piece_of([[:c, :g, :d, :e, :a], [:d, :c, :d, :c, :d]]))

fn pictures(tab: BrowserTab) -> List<Text> {
  List.filled_by(verse_count(tab), i => pictured_stripes(tab, "[role=tab]:nth-child({i + 1})"))
}

test "each verse has a numbered picture in its own colors, which follows its changes" {
  tab = open_tab("/#{two_verses_code}")
  expect pictures(tab) == ["C G D E A", "D C D C D"] and marked_verse(tab) == 1
  for button in ["Vespers", "Move verse later"] { tab.click(button) }
  expect pictures(tab) == ["D C D C D", "C G E♭ F B♭"] and marked_verse(tab) == 2
  expect tab.texts(css(".number")) == ["1", "2"]
}

test "the keyboard alone can choose, add, move and remove a verse" {
  tab = open_tab("/#{two_verses_code}")
  tab.focus(css(".roll"))
  for key in ["tab", "right"] { tab.press(key) }
  expect tab.is_focused("Verse 2") and five_notes(tab) == "D C D C D"
  for key in ["tab", "enter", "tab", "enter", "enter", "enter"] { tab.press(key) }
  expect pictures(tab) == ["D C D C D", "C G D E A", "D C D C D"]
  expect tab.is_focused("Move verse earlier") and tab.is_disabled("Move verse earlier")
  for key in ["tab", "space", "tab", "enter"] { tab.press(key) }
  expect pictures(tab) == ["C G D E A", "D C D C D"] and marked_verse(tab) == 2
}

test "a finger can too, and eight verses fit a phone" {
  tab = open_touch_screen((360, 664), "/#{two_verses_code}")
  for _ in 0..6 { tab.tap("Add verse") }
  expect not tab.overflows_horizontally(css("html"))
  expect not tab.overflows_horizontally(css(".verses .buttons button"))
  expect tab.bounding_boxes(role(:tab)).count(box => box.width > 36.0 and box.height > 36.0) == 8
  for button in ["Verse 8", "Move verse earlier", "Verse 1", "Remove verse"] { tab.tap(button) }
  expect verse_count(tab) == 7 and pictures(tab).find("D C D C D") == 5
}
