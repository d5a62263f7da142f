// What the page tests ask about the page. Places are in the window's own units.
import test_tabs { BrowserTab, css, role }
import ../rules/notes { Note }
import ./gestures { quarter_spots }

pub fn caption(tab: BrowserTab) -> Text { tab.texts(css(".caption")).join("") }

pub fn pane_count(tab: BrowserTab) -> Int { tab.count(css(".pane")) }

// The pane that's drawn at a place, which is worked out from the outlines on the page.
pub fn pane_drawn_at(tab: BrowserTab, x: Int, y: Int) -> Int {
  for pane in 0..pane_count(tab) {
    if is_inside(pane_attribute(tab, pane, "d"), F64(x), F64(y) + 0.5) { return pane }
  }

  panic("no pane is drawn at {x}, {y}")
}

pub fn note_at(tab: BrowserTab, x: Int, y: Int) -> Text {
  pane_attribute(tab, pane_drawn_at(tab, x, y), "data-note")
}

pub fn pane_attribute(tab: BrowserTab, pane: Int, name: Str) -> Text {
  tab.attribute(css(".pane[data-pane='{pane}']"), name) else panic("a pane has no {name}")
}

// The corners of each part of a path that's made of M and L.
pub fn corners_of(path: Str) -> List<List<(F64, F64)>> {
  path.split('M').list().filter(part => not part.is_empty()).map(part => {
    part.split('L').list().map(pair => {
      (x, y) = pair.cut(' ')
      (x.to_float() else panic("bad x"), y?.to_float() else panic("bad y"))
    })
  })
}

pub fn is_inside(path: Str, x: F64, y: F64) -> Bool {
  var crossings = 0
  for corners in corners_of(path) {
    for i in 1..corners.size {
      ((x1, y1), (x2, y2)) = (corners[i - 1], corners[i])
      if (y1 > y) != (y2 > y) and x < x1 + (x2 - x1) * (y - y1) / (y2 - y1) { crossings += 1 }
    }
  }

  crossings % 2 == 1
}

pub fn drawn_notes(tab: BrowserTab) -> List<Text> {
  List.filled_by(pane_count(tab), pane => pane_attribute(tab, pane, "data-note"))
}

// The pairs of panes whose drawn outlines have a piece in common, each pair in both orders.
pub fn drawn_neighbors(tab: BrowserTab) -> List<(Int, Int)> {
  var owners = Map<Text, Int>(), pairs = Set<(Int, Int)>()
  for pane in 0..pane_count(tab) {
    for corners in corners_of(pane_attribute(tab, pane, "d")) {
      for i in 1..corners.size {
        ((x1, y1), (x2, y2)) = (corners[i - 1], corners[i])
        owners["{x1} {y1} {x2} {y2}"] = pane
        other = owners.get("{x2} {y2} {x1} {y1}") else continue
        if other != pane { pairs.extend([(Int(pane), other), (other, Int(pane))]) }
      }
    }
  }

  pairs.into_list()
}

pub fn expect_no_unisons(tab: BrowserTab) {
  notes = drawn_notes(tab)
  for (a, b) in drawn_neighbors(tab) { expect notes[a] != notes[b] }
}

pub fn stripe_notes(tab: BrowserTab) -> List<Text> { [-600, 0, 600].map(x => note_at(tab, x, 0)) }

pub fn five_notes(tab: BrowserTab) -> Text {
  [-800, -400, 0, 400, 800].map(x => note_at(tab, x, 0)).join(" ")
}

pub fn quarter_notes(tab: BrowserTab) -> Text {
  quarter_spots.map(((x, y)) => note_at(tab, x, y)).join(" ")
}

// The notes whose colors the five stripes have, in the small picture that's inside this element.
pub fn pictured_stripes(tab: BrowserTab, selector: Str) -> Text {
  [-800, -400, 0, 400, 800].map(x => pictured_at(tab, selector, x)).join(" ")
}

fn pictured_at(tab: BrowserTab, selector: Str, x: Int) -> Text {
  Note.all
    .filter(note => {
      paint = css("{selector} path[fill='{note.color}']")
      tab.count(paint) > 0 and is_inside(tab.attribute(paint, "d") else "", F64(x), 0.5)
    })
    .map(note => note.label)
    .join("+")
}

pub fn listed(place: Int) -> Text { css(".gallery li:nth-child({place + 1}) a") }

// The codes of the windows under "Your earlier windows", in the order that they're shown.
pub fn listed_codes(tab: BrowserTab) -> List<Text> {
  List.filled_by(tab.count(css("a")), i => {
    link = tab.attribute(listed(i), "href") else panic("an earlier window has no link")
    (link.cut('#').1 else panic("that link has no window")).text()
  })
}

pub fn shown_code(tab: BrowserTab) -> Text {
  tab.click("Copy link")
  (tab.copied()?.cut('#').1 else panic("no link was copied")).text()
}

pub fn shown_speed(tab: BrowserTab) -> Int {
  tab.value("Turns a minute").to_int() else panic("the slider has no speed")
}

pub fn verse_count(tab: BrowserTab) -> Int { tab.count(role(:tab)) }

// The number on the picture that's marked.
pub fn marked_verse(tab: BrowserTab) -> Int {
  tab.texts(css("[role=tab][aria-selected=true] .number")).join(" ").to_int()
    else panic("there isn't one marked verse")
}

// Chooses each verse in turn, and then the one that was showing.
pub fn every_verse(tab: BrowserTab, look: fn() -> Text) -> List<Text> {
  marked = marked_verse(tab)
  var seen = List<Text>()
  for number in 1..=verse_count(tab) {
    tab.click("Verse {number}")
    seen.push(look())
  }

  tab.click("Verse {marked}")
  seen
}

pub fn quarter_tunes(tab: BrowserTab) -> List<Text> { every_verse(tab, () => quarter_notes(tab)) }
