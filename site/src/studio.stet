// The window that's showing, its Undo steps, and the last thing that the page said. Nothing here
// stores a window or keeps one from being lost. That's all in keeping.stet.
import extra/undo
import ./geometry/patterns { Pattern }
import ./report { Report }
import ./rules/glass { Glass }
import ./rules/glazing { glaze }
import ./rules/notes { Scale }
import ./rules/piece { Piece }
import ./saved

// Undo goes back through the history, and Redo goes forward.
pub table Direction | opposite: Direction {
  back              | :forward
  forward           | :back
}

// A pattern's window or a link's is only being looked at. Changing it makes it one's own. The
// window that last showed without a link is one step from a link's, and `way_home` says which way.
pub type Origin = pattern | link(way_home: Direction) | own

// A step of the history. Redo shows it at the verse that it was `made_in`, and Undo at the one that
// it was `left_in` by the next change.
pub data Version { piece: Piece, origin: Origin, made_in: Int = 0, left_in: Int = 0 }

// The version that's showing, and which of its verses, counted from 0.
pub data Opened { version: Version, verse: Int } where 0 <= verse < version.piece.verses.size

pub fn Opened.piece(self) -> read Piece { @version.piece }
pub fn Opened.glass(self) -> read Glass { @version.piece.verses[@verse] }

pub var opened = Opened { version: first_version(), verse: 0 }
pub live piece = @opened.version.piece
pub live origin = @opened.version.origin
pub live showing = @opened.verse
pub live glass = @opened.glass()
pub live verse_count = @piece.verses.size
pub live shows_link = @origin is :link(_)

var history = undo.History<Version>.new(max_steps: 200)
pub live can_undo = @history.can_undo()
pub live can_redo = @history.can_redo()

// This counts the changes that are to be saved. A task saves them, since a proof can't tell what a
// call to the browser's storage leaves alone.
pub var edit_count = 0

pub var last_report = Report {}

// This counts reports, so that the same one given twice is animated twice.
pub var report_number = 0

pub fn tell(take news: Report) {
  claim identical(@last_report, old news) and identical(@opened, old @opened)

  @last_report = news
  @report_number += 1
}

fn first_version() -> Version {
  if saved.at_opening is some(found) { return Version { piece: found.piece, origin: :own } }

  // This seed gives ruby and cobalt arches round a low C.
  rose = glaze(Pattern.rose.leadwork(), Scale.morning.palette(), 351)
  Version { piece: Piece(rose), origin: :pattern }
}

pub fn fresh_seed() -> Int { Random.below(1_000_000) }

// Shows a new version, from which Undo comes back to that verse of this one.
fn advance(take version: Version, verse: Int, left_in: Int) {
  @history.record(Version { ..@opened.version, left_in })
  @opened = Opened { version, verse }
}

// Makes a change as one step that can be undone, shows that verse of it, and has it saved.
pub fn make_change(take changed: Piece, verse: Int, take news: Report, origin: Origin = :own) {
  claim identical(@opened.piece(), old changed)
    and @opened.verse == verse
    and identical(@last_report, old news)

  // Moving a verse past one just like it is a step too.
  if changed != @piece or verse != @showing {
    advance(Version { piece: changed, origin, made_in: verse }, verse, left_in: @showing)
    @edit_count += 1
  }

  tell(news)
}

// Shows a link's window, without saving it. One link takes the place of another, so that Undo goes
// straight back to one's own window.
pub fn show_link(take linked: Piece) {
  if @shows_link {
    @opened = Opened { version: Version { piece: linked, origin: @origin }, verse: 0 }
  } else {
    advance(Version { piece: linked, origin: :link(way_home: :back) }, 0, left_in: @showing)
  }
}

// Goes back to the window that a link's took the place of, without saving it.
pub fn leave_link() {
  claim @edit_count == old @edit_count

  :link(way_home) = @origin else panic("no link's window is showing")
  if walk(way_home) is none { panic("a link's window is next to one's own") }
}

// Shows the window that another tab has saved. This tab can't tell whether it has had any work.
pub fn follow(take theirs: Piece) {
  if theirs == @piece {
    @opened.version.origin = :own
    return
  }

  // Nor can it tell where the change was made, so that's taken to be the first verse that differs.
  last = theirs.verses.size - 1
  changed_in = @piece.first_difference(theirs) else @showing
  version = Version { piece: theirs, origin: :own, made_in: min(changed_in, last) }
  advance(version, min(@showing, last), left_in: min(changed_in, @verse_count - 1))
  tell(Report { text: "This window was changed in another tab." })
}

// Undoes or redoes a step, and has that saved. It gives the version that it left, if it moved.
pub fn step(direction: Direction) -> Version? {
  left = try walk(direction)
  @edit_count += 1
  left
}

// Shows the next version in that direction, if there is one, and gives the one that it left.
fn walk(direction: Direction) -> Version? {
  var version = copy @opened.version
  has_moved = match direction {
    :back => @history.undo(edit version)
    :forward => @history.redo(edit version)
  }

  if not has_moved { return none }
  if version.origin is :link(_) { version.origin = :link(way_home: direction.opposite) }
  verse = if direction == :back { version.left_in } else { version.made_in }
  replace(edit @opened, Opened { version, verse }).version
}

// This isn't a change, so it makes no step, and the window stays whose it was.
pub fn show_verse(verse: Int) {
  claim @opened.verse == verse
    and identical(@opened.piece(), old @opened.piece())
    and identical(@history, old @history)
  claim @opened.version.origin == old @opened.version.origin and @edit_count == old @edit_count
  claim if verse != old @opened.verse { not @last_report.marks_recoloring() }

  if verse == @showing { return }
  @opened.verse = verse
  if @last_report.marks_recoloring() { @last_report = Report {} }
}
