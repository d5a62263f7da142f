// A window written as text, to be saved or put in a link. The text is base64 of a list of numbers:
// a version, the rim, the leads, the first verse's palette, and each pane's note in it and its
// lock, in the order of tracing. Version 2 has the speed and the later verses before the rim.
import codec
import leb128
import ../geometry/grid { Edge, Point, edge_between }
import ../geometry/layout { Layout }
import ../geometry/leadwork { Leadwork }
import ../geometry/pane { Pane }
import ../geometry/trace { trace_panes }
import ./glass { Glass }
import ./limits { most_edges, most_panes }
import ./notes { Note, palette_of }
import ./piece { Piece, Speed, most_verses }

const speed_of_version_1 = 3

// No number in a true code is larger, and a sum of them can't overflow.
const largest_number = most_edges

// Windows are told apart by their codes, so one that version 1 can hold is still written in that.
pub fn encode(piece: Piece) -> Text {
  glass = piece.verses[0]
  leadwork = glass.layout.leadwork
  var numbers: List<Int> = if piece.verses.size == 1 and piece.speed == speed_of_version_1 {
    [1]
  } else {
    [2, piece.speed, piece.verses.size - 1]
  }

  for verse in piece.verses[1..] {
    put_notes(edit numbers, verse.palette)
    put_notes(edit numbers, verse.notes)
  }

  put_edges(edit numbers, leadwork.rim)
  put_edges(edit numbers, leadwork.leads)
  put_notes(edit numbers, glass.palette)
  for pane, note in glass.notes {
    numbers.push(2 * Int(note) + (if glass.locks[pane] { 1 } else { 0 }))
  }

  var bytes = List<u8>()
  for number in numbers { leb128.put_signed(edit bytes, number) }
  codec.base64_url(bytes)
}

fn put_notes(edit numbers: List<Int>, notes: [Note]) {
  numbers.push(notes.size)
  for note in notes { numbers.push(Int(note)) }
}

// Edges are joined into strands, so that most take only a short step from the point before.
fn put_edges(edit numbers: List<Int>, edges: [Edge]) {
  strands = strands_of(edges)
  numbers.push(strands.size)
  for strand in strands {
    numbers.extend([strand.size - 1, strand[0].x, strand[0].y])
    for i in 1..strand.size {
      numbers.extend([strand[i].x - strand[i - 1].x, strand[i].y - strand[i - 1].y])
    }
  }
}

fn strands_of(edges: [Edge]) -> List<List<Point>> {
  var exits = Map<Point, List<Point>>()
  for edge in edges {
    exits.get_or_insert(edge.from, []).push(edge.to)
    exits.get_or_insert(edge.to, []).push(edge.from)
  }

  var strands = List<List<Point>>()
  for start in exits.keys() {
    while not exits[start].is_empty() {
      var strand: List<Point> = [start], at = start
      while exits[at].pop() is some(next) {
        exits[next].retain(other => other != at)
        strand.push(next)
        at = next
      }

      strands.push(strand)
    }
  }

  strands
}

// Gives none for text that's damaged, or that has any verse that breaks a rule.
pub fn decode(code: Str) -> Piece? {
  claim if result is some(piece) {
    every glass in piece.verses {
      lead = glass.layout.leadwork
      glass.size() <= 250 and lead.rim.size + lead.leads.size <= 5000
    }
  }

  parts = try read_parts(code)
  layout = Frozen.of(Layout(try Leadwork.of(parts.rim, parts.leads)))
  if layout.panes.size > most_panes { return none }
  first = try Glass.of(layout, try palette_of(parts.palette), parts.notes, parts.locks)
  var piece = Piece(first, try Speed.of(parts.speed))
  for at, later in parts.later_verses {
    verse = try Glass.of(layout, try palette_of(later.palette), later.notes, parts.locks)
    piece.copy_verse(at)
    piece.set_verse(at + 1, verse)
  }

  piece
}

// What a code says, before any of it has been checked against the rules.
pub data Parts {
  rim: List<Edge>,
  leads: List<Edge>,
  palette: List<Note>,
  notes: List<Note>,
  locks: List<Bool>,
  later_verses: List<LaterVerse>,
  speed: Int,
}

pub data LaterVerse { palette: List<Note>, notes: List<Note> }

pub fn read_parts(code: Str) -> Parts? {
  var reader = Reader { bytes: try codec.from_base64_exact(code, codec.base64_url_safe) }
  (speed, later_count) = match try reader.number() {
    1 => (speed_of_version_1, 0)
    2 => (try reader.number(), try reader.number())
    else => return none
  }

  if not (0 <= later_count < most_verses) { return none }
  var later_verses = List<LaterVerse>()
  for _ in 0..later_count {
    later_verses.push(LaterVerse { palette: try reader.notes(), notes: try reader.notes() })
  }

  rim = try reader.edges()
  leads = try reader.edges()
  if rim.size + leads.size > most_edges { return none }

  palette = try reader.notes()
  var notes = List<Note>(), locks = List<Bool>()
  while not reader.is_done() {
    number = try reader.number()
    notes.push(try Note.all.get(number.floor_div(2)))
    locks.push(number % 2 == 1)
  }

  Parts { rim, leads, palette, notes, locks, later_verses, speed }
}

// The outlines that go with `notes`. This is enough for a picture, and far quicker than `decode`.
pub fn Parts.panes(self) -> List<Pane> { trace_panes(@rim.sorted() + @leads.sorted()) }

type Reader { bytes: List<u8>, at: Int = 0 }

fn Reader.is_done(self) -> Bool { @at >= @bytes.size }

fn Reader.number(edit self) -> Int? {
  number = try leb128.read_signed(@bytes, edit @at)
  if -largest_number <= number <= largest_number { number } else { none }
}

fn Reader.notes(edit self) -> List<Note>? {
  var notes = List<Note>()
  for _ in 0..try @number() { notes.push(try Note.all.get(try @number())) }
  notes
}

fn Reader.edges(edit self) -> List<Edge>? {
  var edges = List<Edge>()
  for _ in 0..try @number() {
    steps = try @number()
    var at = Point { x: try @number(), y: try @number() }
    for _ in 0..steps {
      next = Point { x: at.x + (try @number()), y: at.y + (try @number()) }
      edges.push(edge_between(at, next))
      at = next
    }
  }

  edges
}
