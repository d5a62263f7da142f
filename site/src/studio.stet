// The window that's being worked on, and its Undo steps.
import extra/undo
import ./geometry/patterns { Pattern }
import ./keeping
import ./report { Report }
import ./rules/glass { Glass }
import ./rules/glazing { glaze }
import ./rules/notes { Scale }
import ./rules/piece { Piece }

// A pattern's window or a link's is only being looked at. Changing it makes it one's own.
pub type Origin = pattern | link | own

// A piece, and the verse of it that's showing, counted from 0.
pub data Opened { piece: Piece, verse: Int } where 0 <= verse < piece.verses.size

pub fn Opened.glass(self) -> read Glass { @piece.verses[@verse] }

pub var opened = Opened { piece: keeping.found_saved else Piece(first_window()), verse: 0 }
pub live piece = @opened.piece
pub live showing = @opened.verse
pub live glass = @opened.glass()
pub live verse_count = @piece.verses.size

pub var origin: Origin = if keeping.found_saved is none { :pattern } else { :own }
pub var last_report = Report {}

// This counts reports, so that the same one given twice is animated twice.
pub var report_number = 0

// This counts the changes that are to be saved. A task saves them, since a proof can't tell what a
// call to the browser's storage leaves alone.
pub var edit_count = 0

// Redo shows a version at the verse that it was `made_in`, and Undo at the one that it was
// `left_in` by the next change.
data Version { piece: Piece, origin: Origin, made_in: Int, left_in: Int }

var history = undo.History<Version>.new(max_steps: 200)
var made_in = 0
var left_in = 0

// While a link's window shows, one's own is a step away: the next if Undo came to the link, and
// otherwise the one before.
var came_by_undo = false

pub live can_undo = @history.can_undo()
pub live can_redo = @history.can_redo()

pub fn tell(take news: Report) {
  claim identical(@last_report, old news) and identical(@opened, old @opened)

  @last_report = news
  @report_number += 1
}

// This seed gives ruby and cobalt arches round a low C.
fn first_window() -> Glass { glaze(Pattern.rose.leadwork(), Scale.morning.palette(), 351) }

pub fn fresh_seed() -> Int { Random.below(1_000_000) }

fn version() -> Version {
  Version { piece: @piece, origin: @origin, made_in: @made_in, left_in: @left_in }
}

fn record_step(left_in: Int) { @history.record(Version { ..version(), left_in }) }

// Makes a change as one step that can be undone, shows that verse of it, and has it saved.
pub fn keep(take changed: Piece, verse: Int, take news: Report, origin: Origin = :own) {
  claim identical(@opened.piece, old changed)
    and @opened.verse == verse
    and identical(@last_report, old news)

  // Moving a verse past one just like it is a step too.
  if changed != @piece or verse != @showing {
    record_step(@showing)
    @opened = Opened { piece: changed, verse }
    @made_in = verse
    @origin = origin
    @edit_count += 1
  }

  tell(news)
}

// One's own window is set aside whenever it makes way for one that wasn't made from it.
fn make_way() {
  if @origin == :own { keeping.set_aside(@piece) }
}

// Shows a link's window, without saving it. One link takes the place of another, so that Undo goes
// straight back to one's own window.
pub fn look_at(take linked: Piece, text: Str) {
  if linked == @piece { return }
  make_way()
  if @origin != :link {
    record_step(@showing)
    @came_by_undo = false
  }

  @opened = Opened { piece: linked, verse: 0 }
  (@made_in, @left_in) = (0, 0)
  @origin = :link
  tell(Report { text })
}

// Goes back to the window that a link's took the place of, without saving it.
pub fn leave_link() {
  claim @edit_count == old @edit_count

  var shown = version()
  has_moved = if @came_by_undo { @history.redo(edit shown) } else { @history.undo(edit shown) }
  if not has_moved { panic("a link's window is next to one's own") }
  verse = if @came_by_undo { shown.made_in } else { shown.left_in }
  return_to(shown, verse, "This is your own window again.")
}

// Shows the window that another tab has saved. This tab can't tell whether it has had any work.
pub fn follow(take saved: Piece) {
  if saved != @piece {
    if not keeping.is_saved(@piece) { make_way() }

    // Nor can it tell where the change was made, so that's taken to be the first verse that
    // differs.
    last = saved.verses.size - 1
    changed_in = @piece.first_difference(saved) else @showing
    record_step(min(changed_in, @verse_count - 1))
    @opened = Opened { piece: saved, verse: min(@showing, last) }
    @made_in = min(changed_in, last)
    tell(Report { text: "This window was changed in another tab." })
  }

  @origin = :own
}

pub fn step_back() {
  var shown = version()
  if not @history.undo(edit shown) { return }

  // A link's window isn't saved, so the change that's being undone stays saved behind it.
  if shown.origin == :link and keeping.is_saved(@piece) { make_way() }
  return_to(shown, shown.left_in, "Undone.")
  @came_by_undo = true
  @edit_count += 1
}

pub fn step_forward() {
  var shown = version()
  if not @history.redo(edit shown) { return }
  if shown.origin != :own { make_way() }
  return_to(shown, shown.made_in, "Redone.")
  @came_by_undo = false
  @edit_count += 1
}

fn return_to(shown: Version, verse: Int, text: Str) {
  @origin = shown.origin
  @opened = Opened { piece: shown.piece, verse }
  (@made_in, @left_in) = (shown.made_in, shown.left_in)
  tell(Report { text })
}

pub fn start_from(pattern: Pattern) {
  started = Piece(glaze(pattern.leadwork(), @glass.palette, fresh_seed()), @piece.speed)
  make_way()
  news = match keeping.prepare_to_save() {
    :nothing_to_keep => Report { text: "This is a new window. Undo brings back the last one." }
    :kept => Report { text: "This is a new window. Your last one is under Your earlier windows." }
    :no_room =>
      report.refused("The page couldn't save this new window. Undo brings back the last one.")
  }

  keep(started, 0, news, origin: :pattern)
}

// This isn't a change, so it makes no step, and the window stays whose it was.
pub fn show_verse(verse: Int) {
  claim @opened.verse == verse
    and identical(@opened.piece, old @opened.piece)
    and identical(@history, old @history)
  claim @origin == old @origin and @edit_count == old @edit_count
  claim if verse != old @opened.verse { not @last_report.marks_recoloring() }

  if verse == @showing { return }
  @opened.verse = verse
  if @last_report.marks_recoloring() { @last_report = Report {} }
}
