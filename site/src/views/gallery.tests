import test_tabs { BrowserTab, css, open_tab, wait }
import ../geometry/leadwork { Leadwork }
import ../geometry/shapes { quarters }
import ../rules/glazing { glaze }
import ../rules/notes { Scale }
import ../rules/piece { Piece }
import ../rules/windows { piece_of, striped_code, web }
import ../testing/openings { open_with_earlier }
import ../testing/questions { listed, listed_codes, pictured_stripes }

with test_tabs

const quarters_code = code.encode(Piece(glaze(quarters(), Scale.mist.palette(), 1)))

fn pictured(tab: BrowserTab, place: Int) -> Text {
  pictured_stripes(tab, ".gallery li:nth-child({place + 1})")
}

test "each earlier window is pictured in its own colors, newest first, and named by its panes" {
  bare = code.encode(Piece(glaze(Leadwork(), Scale.mist.palette(), 1)))
  tab = open_with_earlier([striped_code, quarters_code, bare])
  expect [0, 1, 2].map(place => tab.name_of(listed(place)))
    == ["Window 1, 1 pane", "Window 2, 4 panes", "Window 3, 5 panes"]
  expect pictured(tab, 2) == "C G D E A"
}

test "an earlier window's picture is of its first verse, and says how many if it has several" {
  three = piece_of([[:d, :c, :d, :c, :d], [:e, :g, :e, :g, :e], [:a, :c, :a, :c, :a]])
  tab = open_with_earlier([striped_code, code.encode(three)])
  expect pictured(tab, 0) == "D C D C D" and tab.texts(css(".gallery .count")) == ["3 verses"]
  expect tab.name_of(listed(0)) == "Window 1, 5 panes, 3 verses"
}

test "an earlier window that can't be read stays on the list, and spoils no other" {
  tab = open_with_earlier([striped_code, "AQHo"])
  expect tab.name_of(listed(0)) == "Window 1, damaged" and pictured(tab, 1) == "C G D E A"
}

test "fifty of the largest windows are all pictured, and leave Help close by" {
  set_time_limit(120s)
  var piece = Piece(glaze(web(), Scale.mist.palette(), 1)), codes = List<Text>()
  for pane in 0..50 {
    piece.set_lock(pane, true)
    codes.push(code.encode(piece))
  }

  (width, height) = each((1280, 800), (360, 740))
  empty = open_tab("/", browser: "another")
  tab = open_with_earlier(codes)
  for it in [empty, tab] { it.resize(width, height) }
  expect tab.bounding_box("Help").y - empty.bounding_box("Help").y < 200.0
  expect not tab.overflows_horizontally(css("html"))
  expect not tab.overflows_horizontally(css(".gallery"))
  wait(1s)
  expect tab.count(css(".gallery a svg")) == 50
    and tab.name_of(listed(49)) == "Window 50, 241 panes"
  tab.click(listed(49))
  expect tab.count(css(".padlock")) == 1 and listed_codes(tab) == codes.reversed()
}

test "Copy link, Save sound and Help come before the earlier windows, on the page and for Tab" {
  tab = open_with_earlier([striped_code])
  tab.focus("Bare")
  for button in ["Copy link", "Save sound", "Help"] {
    tab.press("tab")
    expect tab.is_focused(button) and tab.bounding_box(button).y < tab.bounding_box(listed(0)).y
  }

  tab.press("tab")
  expect tab.is_focused(listed(0))
}
