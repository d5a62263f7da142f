// The window that's being worked on, and its Undo steps.
import extra/undo
import ./geometry/patterns { Pattern }
import ./keeping
import ./report { Report }
import ./rules/glass { Glass }
import ./rules/glazing { glaze }
import ./rules/notes { Scale }
import ./rules/piece { Piece }
import ./saved

// Undo goes back through the history, and Redo goes forward.
pub table Direction | opposite: Direction {
  back              | :forward
  forward           | :back
}

// A pattern's window or a link's is only being looked at. Changing it makes it one's own. The
// window that last showed without a link is one step from a link's, and `way_home` says which way.
pub type Origin = pattern | link(way_home: Direction) | own

// A step of the history. Redo shows it at the verse that it was `made_in`, and Undo at the one that
// it was `left_in` by the next change.
pub data Version { piece: Piece, origin: Origin, made_in: Int = 0, left_in: Int = 0 }

// The version that's showing, and which of its verses, counted from 0.
pub data Opened { version: Version, verse: Int } where 0 <= verse < version.piece.verses.size

pub fn Opened.piece(self) -> read Piece { @version.piece }
pub fn Opened.glass(self) -> read Glass { @version.piece.verses[@verse] }

pub var opened = Opened { version: first_version(), verse: 0 }
pub live piece = @opened.version.piece
pub live origin = @opened.version.origin
pub live showing = @opened.verse
pub live glass = @opened.glass()
pub live verse_count = @piece.verses.size
pub live shows_link = @origin is :link(_)

var history = undo.History<Version>.new(max_steps: 200)
pub live can_undo = @history.can_undo()
pub live can_redo = @history.can_redo()

// This counts the changes that are to be saved. A task saves them, since a proof can't tell what a
// call to the browser's storage leaves alone.
pub var edit_count = 0

pub var last_report = Report {}

// This counts reports, so that the same one given twice is animated twice.
pub var report_number = 0

pub fn tell(take news: Report) {
  claim identical(@last_report, old news) and identical(@opened, old @opened)

  @last_report = news
  @report_number += 1
}

fn first_version() -> Version {
  if saved.at_opening is some(found) { return Version { piece: found.piece, origin: :own } }

  // This seed gives ruby and cobalt arches round a low C.
  rose = glaze(Pattern.rose.leadwork(), Scale.morning.palette(), 351)
  Version { piece: Piece(rose), origin: :pattern }
}

pub fn fresh_seed() -> Int { Random.below(1_000_000) }

// Shows a new version, from which Undo comes back to that verse of this one.
fn advance(take version: Version, verse: Int, left_in: Int) {
  @history.record(Version { ..@opened.version, left_in })
  @opened = Opened { version, verse }
}

// Makes a change as one step that can be undone, shows that verse of it, and has it saved.
pub fn make_change(take changed: Piece, verse: Int, take news: Report, origin: Origin = :own) {
  claim identical(@opened.piece(), old changed)
    and @opened.verse == verse
    and identical(@last_report, old news)

  // Moving a verse past one just like it is a step too.
  if changed != @piece or verse != @showing {
    advance(Version { piece: changed, origin, made_in: verse }, verse, @showing)
    @edit_count += 1
  }

  tell(news)
}

// One's own window is set aside whenever it makes way for one that wasn't made from it.
fn make_way() {
  if @origin == :own { keeping.set_aside(@piece) }
}

// Shows a link's window, without saving it. One link takes the place of another, so that Undo goes
// straight back to one's own window.
pub fn look_at(take linked: Piece, text: Str) {
  if linked == @piece { return }
  make_way()
  if @shows_link {
    @opened = Opened { version: Version { piece: linked, origin: @origin }, verse: 0 }
  } else {
    advance(Version { piece: linked, origin: :link(way_home: :back) }, 0, @showing)
  }

  tell(Report { text })
}

// Goes back to the window that a link's took the place of, without saving it.
pub fn leave_link() {
  claim @edit_count == old @edit_count

  :link(way_home) = @origin else panic("no link's window is showing")
  if walk(way_home) is none { panic("a link's window is next to one's own") }
  tell(Report { text: "This is your own window again." })
}

// Shows the window that another tab has saved. This tab can't tell whether it has had any work.
pub fn follow(take theirs: Piece) {
  if theirs == @piece {
    @opened.version.origin = :own
    return
  }

  if not keeping.is_saved(@piece) { make_way() }

  // Nor can it tell where the change was made, so that's taken to be the first verse that differs.
  last = theirs.verses.size - 1
  changed_in = @piece.first_difference(theirs) else @showing
  version = Version { piece: theirs, origin: :own, made_in: min(changed_in, last) }
  advance(version, min(@showing, last), min(changed_in, @verse_count - 1))
  tell(Report { text: "This window was changed in another tab." })
}

pub fn step_back() {
  left = walk(:back) else return

  // A link's window isn't saved, so the change that's being undone stays saved behind it.
  if @shows_link and left.origin == :own and keeping.is_saved(left.piece) {
    keeping.set_aside(left.piece)
  }

  tell(Report { text: "Undone." })
  @edit_count += 1
}

pub fn step_forward() {
  left = walk(:forward) else return
  if @origin != :own and left.origin == :own { keeping.set_aside(left.piece) }
  tell(Report { text: "Redone." })
  @edit_count += 1
}

// Shows the next version in that direction, if there is one, and gives the one that it left.
fn walk(direction: Direction) -> Version? {
  var version = copy @opened.version
  has_moved = match direction {
    :back => @history.undo(edit version)
    :forward => @history.redo(edit version)
  }

  if not has_moved { return none }
  if version.origin is :link(_) { version.origin = :link(way_home: direction.opposite) }
  verse = if direction == :back { version.left_in } else { version.made_in }
  replace(edit @opened, Opened { version, verse }).version
}

pub fn start_from(pattern: Pattern) {
  started = Piece(glaze(pattern.leadwork(), @glass.palette, fresh_seed()), @piece.speed)
  make_way()
  news = match keeping.prepare_to_save() {
    :nothing_to_keep => Report { text: "This is a new window. Undo brings back the last one." }
    :kept => Report { text: "This is a new window. Your last one is under Your earlier windows." }
    :no_room =>
      report.refused("The page couldn't save this new window. Undo brings back the last one.")
  }

  make_change(started, 0, news, origin: :pattern)
}

// This isn't a change, so it makes no step, and the window stays whose it was.
pub fn show_verse(verse: Int) {
  claim @opened.verse == verse
    and identical(@opened.piece(), old @opened.piece())
    and identical(@history, old @history)
  claim @opened.version.origin == old @opened.version.origin and @edit_count == old @edit_count
  claim if verse != old @opened.verse { not @last_report.marks_recoloring() }

  if verse == @showing { return }
  @opened.verse = verse
  if @last_report.marks_recoloring() { @last_report = Report {} }
}
