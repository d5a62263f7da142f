// Small windows for other tests to use.
import ../geometry/curves { circle, repeated, spoke }
import ../geometry/layout { Layout }
import ../geometry/leadwork { Leadwork }
import ../geometry/shapes { at, quarters, through }
import ../geometry/vector { Vector, polar, vector_to }
import ./glass { Glass }
import ./notes { Note, Scale }
import ./piece { Piece }
import ./refit

// Upright stripes, 400 wide and centered on -800, -400, 0, 400 and 800.
pub fn stripes() -> Leadwork {
  Leadwork().with_lines([-600, -200, 200, 600].map(x => through([(x, -1100), (x, 1100)])))
}

pub fn stripe(glass: Glass, number: Int) -> Int {
  glass.layout.pane_at(at(400 * number - 800, 1)) else panic("there is no such stripe")
}

// The stripes with these notes from left to right, in C, D, E, G and A.
pub fn striped(notes: [Note; 5], locked: [Int] = []) -> Glass {
  layout = Frozen.of(Layout(stripes()))
  numbers = layout.hearts.map(heart => (heart.x + 1000) / 400)
  Glass.of(
    layout,
    Scale.morning.palette(),
    numbers.map(n => notes[n]),
    numbers.map(n => locked.has(n)),
  ) else panic("those notes break a rule")
}

pub fn left_to_right(glass: Glass) -> List<Note> {
  List.filled_by(5, number => glass.notes[stripe(glass, number)])
}

// The stripes, with a verse for each row of notes.
pub fn piece_of(rows: [[Note; 5]], locked: [Int] = []) -> Piece {
  var piece = Piece(striped(rows[0], locked))
  for at in 1..rows.size {
    piece.copy_verse(at - 1)
    piece.set_verse(at, striped(rows[at], locked))
  }

  piece
}

// That many verses, each with a scale and a tune of its own.
pub fn varied(leadwork: Leadwork, count: Int, seed: Int) -> Piece {
  var piece = Piece(refit.glaze(leadwork, Scale.morning.palette(), seed))
  for at in 1..count {
    piece.copy_verse(at - 1)
    retuned = refit.retune(piece.verses[at], Scale.all[(seed + at) % 6].palette(), seed)
    piece.set_verse(at, refit.shuffle(retuned, seed + at))
  }

  piece
}

// Each verse's stripes from left to right, as in "CDCDC EGEGE".
pub fn tunes(piece: Piece) -> Text {
  piece.verses.map(verse => left_to_right(verse).map(note => note.label).join("")).join(" ")
}

// The quarters in C D E G and then D C E G, clockwise from twelve o'clock.
pub fn quarters_in_two_verses() -> Piece {
  var piece = Piece(quartered([:c, :d, :e, :g]))
  piece.copy_verse(0)
  piece.set_verse(1, quartered([:d, :c, :e, :g]))
  piece
}

fn quartered(notes: [Note; 4]) -> Glass {
  layout = Frozen.of(Layout(quarters()))
  placed = layout.hearts.map(heart => notes[(4.0 * vector_to(heart).turns()).to_int_clamped(0, 3)])
  Glass.of(layout, Scale.morning.palette(), placed, [false; 4])
    else panic("those notes break a rule")
}

// Eight wedges with these notes, clockwise from twelve o'clock. They're numbered from 1.
pub fn eighths(notes: [Note; 8], locked: [Int] = []) -> Glass {
  layout = Frozen.of(Layout(Leadwork().with_lines(repeated([spoke(0.0, 1050.0, 0.0)], 8))))
  numbers = layout.hearts.map(heart => 1 + (8.0 * vector_to(heart).turns()).to_int_clamped(0, 7))
  Glass.of(
    layout,
    Scale.morning.palette(),
    numbers.map(n => notes[n - 1]),
    numbers.map(n => locked.has(n)),
  ) else panic("those notes break a rule")
}

pub fn eighth(glass: Glass, number: Int) -> Int {
  glass.layout.pane_at(polar(600.0, (F64(number) - 0.5) / 8.0).nearest_point())
    else panic("there is no such eighth")
}

// Six outer panes round a middle that's halved, with G on the right and C on the left. There's a
// verse for each row of outer notes, which go clockwise from twelve o'clock.
pub fn wheels(rows: [[Note; 6]]) -> Piece {
  hub = [through([(0, -1100), (0, 1100)]), circle(Vector {}, 300.0)].list()
  layout = Frozen.of(Layout(Leadwork().with_lines(hub + repeated([spoke(290.0, 1100.0, 0.0)], 6))))
  verses = rows.map(outer => {
    notes = layout.hearts.map(heart => {
      spot = vector_to(heart)
      if spot.length() > 300.0 { return outer[(6.0 * spot.turns()).to_int_clamped(0, 5)] }
      if heart.x > 0 { Note.g } else { Note.c }
    })

    Glass.of(layout, Scale.morning.palette(), notes, [false; 8])
      else panic("those notes break a rule")
  })

  var piece = Piece(verses[0])
  for at in 1..rows.size {
    piece.copy_verse(at - 1)
    piece.set_verse(at, verses[at])
  }

  piece
}

// Ten wavy rings and 24 spokes, which is nearly as much lead and as many panes as a window holds.
pub fn web() -> Leadwork {
  rings = List.filled_by(10, ring => List.filled_by(409, i => {
    turns = F64(i % 408) / 408.0
    polar(200.0 + 80.0 * F64(ring) + 8.0 * (turns * 75.398).sin(), turns)
  }))

  Leadwork().with_lines(rings + repeated([spoke(185.0, 1050.0, 0.01)], 24))
}

// The stripes in C, G, D, E and A with the G locked, as the first version of the page wrote them.
pub const striped_code =
  "AQHoAJh4AALBAAfCAArAAA_AABM-Fz4bOx86IzgmNSkyLTAwLTIpCQYsIDgjOh87Gz4XPhM7DgUBwAAK"
    + "wgAHwQACwQB-wgB5wAB2BX87cj5tPmk7ZTphOF0sYAl6MlcwUy1QKU4mSyNIH0YbRRdCE0IPQApAB75_"
    + "Ar9_fr9_eb5_dkBxQG1CaUJlRWFGXUhaS1dOU1BQU05Xd3pUYEhdRmFFZUJpQm1Fcnt_QHa-f3m_f36_"
    + "fwK-fwdACnsBRQ5CE0IXRRtGH0gjVCB3Bk4pUC1TMFcyWjVdOGE6ZTtpPm0-ccAAdsAAecIAfsEABAGo"
    + "e-F5AL4MAbh-rHgAqA8ByAGseACoDwHYBOF5AL4MBQACBAcJAA8ECBI"
