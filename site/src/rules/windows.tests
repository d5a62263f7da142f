// Small windows for other tests to use.
import random
import ../geometry/curves { circle, repeated, spoke }
import ../geometry/grid { Point }
import ../geometry/layout { Layout }
import ../geometry/leadwork { Leadwork }
import ../geometry/shapes { at, quarters, through }
import ../geometry/vector { Vector, polar, vector_to }
import ./glass { Glass }
import ./glazing { glaze }
import ./notes { Note, Scale }
import ./piece { Piece }
import ./retuning { retune, shuffle }

// Colors the lead in C, D, E, G and A. `place_of` tells from a pane's heart which of `notes` it
// has, and `locked` has the places that are locked.
fn colored(
  take leadwork: Leadwork,
  notes: [Note],
  place_of: fn(Point) -> Int,
  locked: [Int] = [],
) -> Glass {
  layout = Frozen.of(Layout(leadwork))
  places = layout.hearts.map(heart => place_of(heart))
  Glass.of(
    layout,
    Scale.morning.palette(),
    places.map(place => notes[place]),
    places.map(place => locked.has(place)),
  ) else panic("those notes break a rule")
}

// Which of that many equal wedges a point is in, from 0 and clockwise from twelve o'clock.
fn wedge_of(point: Point, wedges: Int) -> Int {
  (F64(wedges) * vector_to(point).turns()).to_int_clamped(0, wedges - 1)
}

fn strung_together(verses: [Glass]) -> Piece {
  var piece = Piece(verses[0])
  for at in 1..verses.size {
    piece.copy_verse(at - 1)
    piece.set_verse(at, verses[at])
  }

  piece
}

// Upright stripes, 400 wide and centered on -800, -400, 0, 400 and 800.
pub fn stripes() -> Leadwork {
  Leadwork().with_lines([-600, -200, 200, 600].map(x => through([(x, -1100), (x, 1100)])))
}

pub fn stripe(glass: Glass, number: Int) -> Int {
  glass.layout.pane_at(at(400 * number - 800, 1)) else panic("there is no such stripe")
}

// The stripes with these notes from left to right, in C, D, E, G and A.
pub fn striped(notes: [Note; 5], locked: [Int] = []) -> Glass {
  colored(stripes(), notes, heart => (heart.x + 1000) / 400, locked)
}

pub fn left_to_right(glass: Glass) -> List<Note> {
  List.filled_by(5, number => glass.notes[stripe(glass, number)])
}

// The stripes, with a verse for each row of notes.
pub fn piece_of(rows: [[Note; 5]], locked: [Int] = []) -> Piece {
  strung_together(rows.map(row => striped(row, locked)))
}

// That many verses, each with a scale and a tune of its own.
pub fn varied(leadwork: Leadwork, count: Int, seed: Int) -> Piece {
  var verses: List<Glass> = [glaze(leadwork, Scale.morning.palette(), seed)]
  for at in 1..count {
    retuned = retune(verses[at - 1], Scale.all[(seed + at) % 6].palette(), seed)
    verses.push(shuffle(retuned, seed + at))
  }

  strung_together(verses)
}

// Each verse's stripes from left to right, as in "CDCDC EGEGE".
pub fn tunes(piece: Piece) -> Text {
  piece.verses.map(verse => left_to_right(verse).map(note => note.label).join("")).join(" ")
}

// The quarters in C D E G and then D C E G, clockwise from twelve o'clock.
pub fn quarters_in_two_verses() -> Piece {
  strung_together([quartered([:c, :d, :e, :g]), quartered([:d, :c, :e, :g])])
}

fn quartered(notes: [Note; 4]) -> Glass { colored(quarters(), notes, heart => wedge_of(heart, 4)) }

// Eight wedges with these notes, clockwise from twelve o'clock. They're numbered from 1.
pub fn eighths(notes: [Note; 8], locked: [Int] = []) -> Glass {
  spokes = Leadwork().with_lines(repeated([spoke(0.0, 1050.0, 0.0)], 8))
  colored(spokes, notes, heart => wedge_of(heart, 8), locked.map(number => number - 1))
}

pub fn eighth(glass: Glass, number: Int) -> Int {
  glass.layout.pane_at(polar(600.0, (F64(number) - 0.5) / 8.0).nearest_point())
    else panic("there is no such eighth")
}

// Six outer panes round a middle that's halved, with G on the right and C on the left. There's a
// verse for each row of outer notes, which go clockwise from twelve o'clock.
pub fn wheels(rows: [[Note; 6]]) -> Piece { strung_together(rows.map(outer => wheel(outer))) }

fn wheel(outer: [Note; 6]) -> Glass {
  hub = [through([(0, -1100), (0, 1100)]), circle(Vector {}, 300.0)].list()
  leadwork = Leadwork().with_lines(hub + repeated([spoke(290.0, 1100.0, 0.0)], 6))
  colored(leadwork, outer.list() + [Note.g, :c], heart => {
    if vector_to(heart).length() > 300.0 { wedge_of(heart, 6) } else { 6 + wedge_of(heart, 2) }
  })
}

// The same lead with jumbled notes, and about this percentage of its panes locked.
pub fn jumbled(take glass: Glass, percent: Int, seed: Int) -> Glass {
  var rng = random.new(seed), out = glass
  for _ in 0..200 {
    _ = out.recolor(rng.below(out.size()), out.palette[rng.below(5)])
  }

  for pane in 0..out.size() { out.set_lock(pane, rng.below(100) < percent) }
  out
}

// Ten wavy rings and 24 spokes, which is nearly as much lead and as many panes as a window holds.
pub fn web() -> Leadwork {
  rings = List.filled_by(10, ring => List.filled_by(409, i => {
    turns = F64(i % 408) / 408.0
    polar(200.0 + 80.0 * F64(ring) + 8.0 * (turns * 75.398).sin(), turns)
  }))

  Leadwork().with_lines(rings + repeated([spoke(185.0, 1050.0, 0.01)], 24))
}

// The stripes in C, G, D, E and A with the G locked, as the first version of the page wrote them.
pub const striped_code =
  "AQHoAJh4AALBAAfCAArAAA_AABM-Fz4bOx86IzgmNSkyLTAwLTIpCQYsIDgjOh87Gz4XPhM7DgUBwAAK"
    + "wgAHwQACwQB-wgB5wAB2BX87cj5tPmk7ZTphOF0sYAl6MlcwUy1QKU4mSyNIH0YbRRdCE0IPQApAB75_"
    + "Ar9_fr9_eb5_dkBxQG1CaUJlRWFGXUhaS1dOU1BQU05Xd3pUYEhdRmFFZUJpQm1Fcnt_QHa-f3m_f36_"
    + "fwK-fwdACnsBRQ5CE0IXRRtGH0gjVCB3Bk4pUC1TMFcyWjVdOGE6ZTtpPm0-ccAAdsAAecIAfsEABAGo"
    + "e-F5AL4MAbh-rHgAqA8ByAGseACoDwHYBOF5AL4MBQACBAcJAA8ECBI"
