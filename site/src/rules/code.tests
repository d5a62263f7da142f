import ../geometry/patterns { Pattern }
import ../geometry/shapes { line, quarters, scribbles }
import ./glazing { glaze }
import ./notes { Scale }
import ./retuning { retune }
import ./windows { left_to_right, piece_of, stripe, striped, striped_code, tunes, varied }

fn bytes_of(piece: Piece) -> List<u8> {
  codec.from_base64_exact(encode(piece), codec.base64_url_safe) else panic("that isn't base64")
}

fn one_verse() -> Piece { Piece(striped([:c, :g, :d, :e, :a])) }

fn two_verses() -> Piece { piece_of([[:c, :g, :d, :e, :a], [:d, :c, :d, :c, :d]]) }

test "any window reads back as it was" (strokes: List<List<(u8, u8)>>, seed: u16) {
  var leadwork = Leadwork()
  for stroke in scribbles(strokes) { leadwork = leadwork.with_lines([stroke]) }
  var piece = varied(leadwork, 1 + seed % 8, seed)
  piece.set_verse(0, retune(piece.verses[0], Scale.all[seed % 6].palette(), seed))
  piece.set_lock(seed % piece.verses[0].size(), true)
  piece.set_speed(1 + seed / 8 % 12)
  expect decode(encode(piece)) == piece
  glass = piece.verses[0]
  expect decode(encode(Piece(glass))) == Piece(glass)
  parts = read_parts(encode(piece)) else panic("it can't be read")
  expect parts.panes() == glass.layout.panes and parts.notes == glass.notes
}

test "every pattern reads back, and fits in a link" {
  piece = Piece(glaze(Pattern.all[each(0..4)].leadwork(), Scale.mist.palette(), 1))
  expect decode(encode(piece)) == piece and encode(piece).size < 5000
}

// People's saved windows and links depend on this, and so on the order in which panes are traced.
test "a code from the first version still means the same window" {
  piece = decode(striped_code) else panic("it can't be read")
  expect piece.verses.size == 1 and piece.speed == 3 and encode(piece) == striped_code
  glass = piece.verses[0]
  expect left_to_right(glass) == [:c, :g, :d, :e, :a] and glass.locked_panes() == [stripe(glass, 1)]
}

// The first version's stripes, behind a heading of the second that's written by hand.
fn with_heading(speed: u8, later_verses: [[u8; 12]]) -> Text {
  old_bytes = codec.from_base64_exact(striped_code, codec.base64_url_safe) else panic("not base64")
  var bytes: List<u8> = [2, speed, u8(later_verses.size)]
  for verse in later_verses { bytes.extend(verse) }
  bytes.extend(old_bytes[1..])
  codec.base64_url(bytes)
}

// The five notes of Vespers, and then those of five panes.
const in_vespers: [u8; 12] = [5, 0, 3, 5, 7, 10, 5, 5, 0, 7, 0, 5]

test "a code from the second version still means the same piece" {
  piece = decode(with_heading(6, [in_vespers])) else panic("it can't be read")
  expect tunes(piece) == "CGDEA FCGCF" and piece.speed == 6
  expect piece.verses[1].palette == Scale.vespers.palette()
  expect piece.verses[1].locked_panes() == [stripe(piece.verses[1], 1)]
}

test "a code with any bad verse is refused" {
  unison: [u8; 12] = [5, 0, 3, 5, 7, 10, 5, 5, 0, 0, 7, 5]
  stray_note: [u8; 12] = [5, 0, 3, 5, 7, 10, 5, 5, 0, 2, 0, 5]
  four_notes: [u8; 12] = [5, 0, 3, 5, 7, 7, 5, 5, 0, 7, 0, 5]
  four_panes: [u8; 12] = [6, 0, 3, 5, 7, 10, 11, 4, 0, 7, 0, 5]
  for bad in [unison, stray_note, four_notes, four_panes] {
    expect decode(with_heading(6, [bad, in_vespers])) is none
    expect decode(with_heading(6, [in_vespers, bad])) is none
  }
}

test "a code has up to eight verses, at 1 to 12 turns a minute" {
  expect decode(with_heading(3, [in_vespers; 7]))?.verses.size == 8
  expect decode(with_heading(3, [in_vespers; 8])) is none
  for speed in 0..20 {
    expect (decode(with_heading(u8(speed), [])) is not none) == (1 <= speed <= 12)
  }
}

test "a code that gives neighbors the same note is refused" {
  var bytes = bytes_of(one_verse())
  bytes[bytes.size - 1] = bytes[bytes.size - 2]
  expect decode(codec.base64_url(bytes)) is none
}

test "a code that gives a pane a note from outside the palette is refused" {
  var bytes = bytes_of(one_verse())
  bytes[bytes.size - 1] = u8(2 * Int(Note.b))
  expect decode(codec.base64_url(bytes)) is none
}

test "a code that's cut short is refused" {
  code = if each(true, false) { encode(two_verses()) } else { striped_code.text() }
  for size in 0..code.size { expect decode(code.first_bytes(size)) is none }
}

test "lead that crosses, hangs loose or lies outside the rim is refused" {
  (rim, leads) = (quarters().rim, quarters().leads)
  expect Leadwork.of(rim, leads) == quarters()
  expect Leadwork.of(rim, [line(-1000, 0, 1000, 0), line(0, -1000, 0, 1000)]) is none
  expect Leadwork.of(rim, leads + [line(0, 0, 300, 300)]) is none
  expect Leadwork.of(rim, leads + [line(1000, 0, 1010, 50), line(1010, 50, 998, 65)]) is none
  expect Leadwork.of(rim[1..], leads) is none
}

test "a damaged code never panics, and what it gives can be drawn on" (at: u16, byte: u8) {
  var bytes = bytes_of(if each(true, false) { two_verses() } else { one_verse() })
  bytes[at % bytes.size] = byte
  if read_parts(codec.base64_url(bytes)) is some(parts) { _ = parts.panes() }
  piece = decode(codec.base64_url(bytes)) else return
  glass = piece.verses[0]
  expect Layout(glass.layout.leadwork.with_lines(scribbles([[(0, 3), (6, 4)]]))).size()
    > glass.size()
}
