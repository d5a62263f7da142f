import ../geometry/patterns { Pattern }
import ../geometry/shapes { line, quarters, scribbles }
import ./notes { Scale }
import ./windows { left_to_right, stripe, striped, striped_code }

fn bytes_of(glass: Glass) -> List<u8> {
  codec.from_base64_exact(encode(glass), codec.base64_url_safe) else panic("that isn't base64")
}

test "any window reads back as it was" (strokes: List<List<(u8, u8)>>, seed: u16) {
  var leadwork = Leadwork()
  for stroke in scribbles(strokes) { leadwork = leadwork.with_lines([stroke]) }
  var glass = refit.glaze(leadwork, Scale.all[seed % 6].palette(), seed)
  glass.set_lock(seed % glass.size(), true)
  expect decode(encode(glass)) == glass
  parts = read_parts(encode(glass)) else panic("it can't be read")
  expect parts.panes() == glass.layout.panes and parts.notes == glass.notes
}

test "every pattern reads back, and fits in a link" {
  glass = refit.glaze(Pattern.all[each(0..4)].leadwork(), Scale.mist.palette(), 1)
  expect decode(encode(glass)) == glass and encode(glass).size < 5000
}

// People's saved windows and links depend on this, and so on the order in which panes are traced.
test "a code from the first version still means the same window" {
  glass = decode(striped_code) else panic("it can't be read")
  expect left_to_right(glass) == [:c, :g, :d, :e, :a] and glass.locked_panes() == [stripe(glass, 1)]
}

test "a code that gives neighbors the same note is refused" {
  var bytes = bytes_of(striped([:c, :g, :d, :e, :a]))
  bytes[bytes.size - 1] = bytes[bytes.size - 2]
  expect decode(codec.base64_url(bytes)) is none
}

test "a code that gives a pane a note from outside the palette is refused" {
  var bytes = bytes_of(striped([:c, :g, :d, :e, :a]))
  bytes[bytes.size - 1] = u8(2 * Int(Note.b))
  expect decode(codec.base64_url(bytes)) is none
}

test "a code that's cut short is refused" {
  code = encode(striped([:c, :g, :d, :e, :a]))
  for size in 0..code.size { expect decode(code.first_bytes(size)) is none }
}

test "lead that crosses, hangs loose or lies outside the rim is refused" {
  (rim, leads) = (quarters().rim, quarters().leads)
  expect Leadwork.of(rim, leads) == quarters()
  expect Leadwork.of(rim, [line(-1000, 0, 1000, 0), line(0, -1000, 0, 1000)]) is none
  expect Leadwork.of(rim, leads + [line(0, 0, 300, 300)]) is none
  expect Leadwork.of(rim, leads + [line(1000, 0, 1010, 50), line(1010, 50, 998, 65)]) is none
  expect Leadwork.of(rim[1..], leads) is none
}

test "a damaged code never panics, and what it gives can be drawn on" (at: u16, byte: u8) {
  var bytes = bytes_of(striped([:c, :g, :d, :e, :a]))
  bytes[at % bytes.size] = byte
  if read_parts(codec.base64_url(bytes)) is some(parts) { _ = parts.panes() }
  glass = decode(codec.base64_url(bytes)) else return
  expect Layout(glass.layout.leadwork.with_lines(scribbles([[(0, 3), (6, 4)]]))).size()
    > glass.size()
}
