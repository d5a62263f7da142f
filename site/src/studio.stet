// The window that's being worked on, and every change that can be made to it.
import extra/undo
import ./geometry/curves { Line }
import ./geometry/grid { Edge }
import ./geometry/leadwork { Leadwork }
import ./geometry/patterns { Pattern }
import ./keeping
import ./report { Report, owns_up }
import ./rules/glass { Glass, keeps_lead_and_locks }
import ./rules/glazing { glaze }
import ./rules/limits { most_edges }
import ./rules/notes { Note, Palette, Scale, palette_of }
import ./rules/piece {
  Piece, Refitted, Speed, differs_only_in, has_lock_set, keeps_locks_through_cut,
  locks_no_new_glass, most_verses, shares_lead_and_locks,
}
import ./rules/recoloring { due_after, is_outcome_of, recolor_all }
import ./rules/refit { LeadChange }
import ./rules/retuning

// A pattern's window or a link's is only being looked at. Changing it makes it one's own.
pub type Origin = pattern | link | own

// A piece, and the verse of it that's showing, counted from 0.
pub data Opened { piece: Piece, verse: Int } where 0 <= verse < piece.verses.size

fn Opened.glass(self) -> read Glass { @piece.verses[@verse] }

pub var opened = Opened { piece: keeping.found_saved else Piece(first_window()), verse: 0 }
pub live piece = @opened.piece
pub live showing = @opened.verse
pub live glass = @opened.glass()
pub live verse_count = @piece.verses.size

pub var origin: Origin = if keeping.found_saved is none { :pattern } else { :own }
pub var last_report = Report {}

// This counts reports, so that the same one given twice is animated twice.
pub var report_number = 0

// This counts the changes that are to be saved. A task saves them, since a proof can't tell what a
// call to the browser's storage leaves alone.
pub var edit_count = 0

// Redo shows a version at the verse that it was `made_in`, and Undo at the one that it was
// `left_in` by the next change.
data Version { piece: Piece, origin: Origin, made_in: Int, left_in: Int }

var history = undo.History<Version>.new(max_steps: 200)
var made_in = 0
var left_in = 0

// While a link's window shows, one's own is a step away: the next if Undo came to the link, and
// otherwise the one before.
var came_by_undo = false

pub live can_undo = @history.can_undo()
pub live can_redo = @history.can_redo()

pub fn tell(take news: Report) {
  claim identical(@last_report, old news) and identical(@opened, old @opened)

  @last_report = news
  @report_number += 1
}

// This seed gives ruby and cobalt arches round a low C.
fn first_window() -> Glass { glaze(Pattern.rose.leadwork(), Scale.morning.palette(), 351) }

fn fresh_seed() -> Int { Random.below(1_000_000) }

fn version() -> Version {
  Version { piece: @piece, origin: @origin, made_in: @made_in, left_in: @left_in }
}

fn record_step(left_in: Int) { @history.record(Version { ..version(), left_in }) }

// Makes a change as one step that can be undone, shows that verse of it, and has it saved.
fn keep(take changed: Piece, verse: Int, take news: Report, origin: Origin = :own) {
  claim identical(@opened.piece, old changed)
    and @opened.verse == verse
    and identical(@last_report, old news)

  // Moving a verse past one just like it is a step too.
  if changed != @piece or verse != @showing {
    record_step(@showing)
    @opened = Opened { piece: changed, verse }
    @made_in = verse
    @origin = origin
    @edit_count += 1
  }

  tell(news)
}

fn keep_verse(verse: Glass, take news: Report) {
  proved require shares_lead_and_locks(@opened.glass(), verse)
  claim identical(@opened.glass(), verse) and identical(@last_report, old news)
  claim @opened.verse == old @opened.verse
    and differs_only_in(old @opened.piece, @opened.piece, @opened.verse)

  var changed = copy @piece
  changed.set_verse(@showing, verse)
  keep(changed, @showing, news)
}

// One's own window is set aside whenever it makes way for one that wasn't made from it.
fn make_way() {
  if @origin == :own { keeping.set_aside(@piece) }
}

// Shows a link's window, without saving it. One link takes the place of another, so that Undo goes
// straight back to one's own window.
pub fn look_at(take linked: Piece, text: Str) {
  if linked == @piece { return }
  make_way()
  if @origin != :link {
    record_step(@showing)
    @came_by_undo = false
  }

  @opened = Opened { piece: linked, verse: 0 }
  (@made_in, @left_in) = (0, 0)
  @origin = :link
  tell(Report { text })
}

// Goes back to the window that a link's took the place of, without saving it.
pub fn leave_link() {
  claim @edit_count == old @edit_count

  var shown = version()
  has_moved = if @came_by_undo { @history.redo(edit shown) } else { @history.undo(edit shown) }
  if not has_moved { panic("a link's window is next to one's own") }
  verse = if @came_by_undo { shown.made_in } else { shown.left_in }
  return_to(shown, verse, "This is your own window again.")
}

// Shows the window that another tab has saved. This tab can't tell whether it has had any work.
pub fn follow(take saved: Piece) {
  if saved != @piece {
    if not keeping.is_saved(@piece) { make_way() }

    // Nor can it tell where the change was made, so that's taken to be the first verse that
    // differs.
    last = saved.verses.size - 1
    changed_in = @piece.first_difference(saved) else @showing
    record_step(min(changed_in, @verse_count - 1))
    @opened = Opened { piece: saved, verse: min(@showing, last) }
    @made_in = min(changed_in, last)
    tell(Report { text: "This window was changed in another tab." })
  }

  @origin = :own
}

pub fn step_back() {
  var shown = version()
  if not @history.undo(edit shown) { return }

  // A link's window isn't saved, so the change that's being undone stays saved behind it.
  if shown.origin == :link and keeping.is_saved(@piece) { make_way() }
  return_to(shown, shown.left_in, "Undone.")
  @came_by_undo = true
  @edit_count += 1
}

pub fn step_forward() {
  var shown = version()
  if not @history.redo(edit shown) { return }
  if shown.origin != :own { make_way() }
  return_to(shown, shown.made_in, "Redone.")
  @came_by_undo = false
  @edit_count += 1
}

fn return_to(shown: Version, verse: Int, text: Str) {
  @origin = shown.origin
  @opened = Opened { piece: shown.piece, verse }
  (@made_in, @left_in) = (shown.made_in, shown.left_in)
  tell(Report { text })
}

pub fn start_from(pattern: Pattern) {
  started = Piece(glaze(pattern.leadwork(), @glass.palette, fresh_seed()), @piece.speed)
  make_way()
  news = match keeping.prepare_to_save() {
    :nothing_to_keep => Report { text: "This is a new window. Undo brings back the last one." }
    :kept => Report { text: "This is a new window. Your last one is under Your earlier windows." }
    :no_room =>
      report.refused("The page couldn't save this new window. Undo brings back the last one.")
  }

  keep(started, 0, news, origin: :pattern)
}

// This isn't a change, so it makes no step, and the window stays whose it was.
pub fn show_verse(verse: Int) {
  claim @opened.verse == verse
    and identical(@opened.piece, old @opened.piece)
    and identical(@history, old @history)
  claim @origin == old @origin and @edit_count == old @edit_count
  claim if verse != old @opened.verse { not @last_report.marks_recoloring() }

  if verse == @showing { return }
  @opened.verse = verse
  if @last_report.marks_recoloring() { @last_report = Report {} }
}

pub fn add_verse() {
  if @verse_count == most_verses {
    return tell(report.refused("A window holds at most {most_verses} verses."))
  }

  var changed = copy @piece
  changed.copy_verse(@showing)
  keep(changed, @showing + 1, Report {
    text: "Added verse {@showing + 2}, as a copy of verse {@showing + 1}.",
  })
}

pub fn move_verse(to: Int) {
  if not (0 <= to < @verse_count) {
    return tell(
      report.refused("This verse is already the {if to < 0 { "first" } else { "last" }}.")
    )
  }

  var changed = copy @piece
  changed.swap_verses(@showing, to)
  keep(changed, to, Report { text: "Verse {@showing + 1} is now verse {to + 1}." })
}

pub fn remove_verse() {
  if @verse_count == 1 {
    return tell(report.refused("A window needs at least one verse."))
  }

  var changed = copy @piece
  changed.remove_verse(@showing)
  next = min(@showing, changed.verses.size - 1)
  keep(changed, next, Report { text: "Removed verse {@showing + 1}. Undo brings it back." })
}

pub fn set_speed(speed: Speed) {
  claim @opened.piece.speed == speed and identical(@opened.piece.verses, old @opened.piece.verses)

  var changed = copy @piece
  changed.set_speed(speed)
  keep(changed, @showing, Report {
    text: "The beam makes {speed.with_noun("turn", "turns")} a minute.",
  })
}

// Only the showing verse differs, and not in its lead, its locks or a locked note.
pub spec fn only_recolors(before: Opened, after: Opened) -> Bool {
  after.verse == before.verse
    and differs_only_in(before.piece, after.piece, before.verse)
    and keeps_lead_and_locks(before.glass(), after.glass())
}

pub fn recolor(picked: [Int], note: Note) {
  claim only_recolors(old @opened, @opened)
    and @opened.glass().palette == (old @opened).glass().palette
  claim if @last_report.is_refusal {
    identical(@opened.piece, old @opened.piece)
  } else {
    every pane in picked { @opened.glass().notes[pane] == note }
  }

  claim identical(
    due_after((old @opened).glass(), picked, note),
    if @last_report.is_refusal { none } else { some(@opened.glass()) },
  )

  claim if picked.all(pane => (old @opened).glass().notes[pane] == note) {
    not @last_report.is_refusal and identical(@opened.glass(), (old @opened).glass())
  }

  // One pane's swap is made on all of its chain or refused, and either way the chain is reported.
  claim if picked.size == 1 and (old @opened).glass().notes[picked[0]] != note {
    due = (old @opened).glass().plan_swap(picked[0], note)
    is_outcome_of(due, (old @opened).glass(), @opened.glass())
      and @last_report.is_refusal == due.is_refused()
      and @last_report.swaps == [due]
      and @last_report.blockers == due.blockers
  }

  var changed = copy @glass
  recoloring = recolor_all(edit changed, picked, note)
  keep_verse(changed, report.of_recoloring(recoloring, @glass, changed))
}

pub fn toggle_lock(pane: Int) {
  claim @opened.piece.verses.size == old @opened.piece.verses.size
  claim every at, was in old @opened.piece.verses {
    has_lock_set(was, @opened.piece.verses[at], pane, not was.locks[pane])
  }

  was_locked = @glass.locks[pane]
  var changed = copy @piece
  changed.set_lock(pane, not was_locked)
  text = if was_locked {
    "Unlocked."
  } else if @verse_count > 1 {
    "Locked. That pane will keep the note that it has in each verse."
  } else {
    "Locked. That pane will stay {@glass.notes[pane].label}."
  }

  keep(changed, @showing, Report { text })
}

pub fn add_lead(lines: [Line]) {
  // A refused cut leaves every verse as it was.
  claim identical(@opened.piece, old @opened.piece)
    or keeps_locks_through_cut(old @opened.piece, @opened.piece)
  claim identical(@opened.piece, old @opened.piece)
    or locks_no_new_glass(old @opened.piece, @opened.piece)
  claim identical(@opened.piece, old @opened.piece)
    or owns_up(@last_report, old @opened.piece, @opened.piece)

  if lines.sum(line => line.size) > most_edges { return tell(report.of_refusal(:too_intricate)) }

  leadwork = @glass.layout.leadwork.with_lines(lines)
  if leadwork == @glass.layout.leadwork {
    return tell(Report { text: "That line cut no glass that's wide enough to keep." })
  }

  change_lead(leadwork, :cut)
}

pub fn remove_lead(leads: [Edge]) {
  claim identical(@opened.piece, old @opened.piece)
    or keeps_locks_through_cut(old @opened.piece, @opened.piece)
  claim identical(@opened.piece, old @opened.piece)
    or owns_up(@last_report, old @opened.piece, @opened.piece)

  leadwork = @glass.layout.leadwork.without(leads)
  if leadwork == @glass.layout.leadwork {
    return tell(Report { text: "There's no lead there to take out." })
  }

  change_lead(leadwork, :erasure)
}

fn change_lead(take leadwork: Leadwork, change: LeadChange) {
  Refitted { piece: changed, lineage } = @piece.refit(leadwork, change, fresh_seed()) catch veto {
    return tell(report.of_veto(veto, @verse_count))
  }

  keep(changed, @showing, report.of_new_lead(@piece, changed, lineage, @showing))
}

pub fn shuffle() {
  claim only_recolors(old @opened, @opened)
    and @opened.glass().palette == (old @opened).glass().palette

  changed = retuning.shuffle(@glass, fresh_seed())
  keep_verse(changed, Report {
    text: "The unlocked panes are colored afresh, over the same rhythm.",
  })
}

pub fn retune(palette: Palette) {
  claim only_recolors(old @opened, @opened)
  claim if @last_report.is_refusal {
    identical(@opened.piece, old @opened.piece)
  } else {
    @opened.glass().palette == palette
  }

  claim if (old @opened).glass().notes.all(note => palette.has(note)) {
    @opened.glass().palette == palette
  }

  changed = retuning.retune(@glass, palette, fresh_seed()) catch refusal {
    return tell(report.of_refusal(refusal))
  }

  whose = if @verse_count > 1 { "Verse {@showing + 1}'s" } else { "The" }
  labels = palette.map(note => note.label).join(" ")
  keep_verse(changed, Report { text: "{whose} palette is {labels}." })
}

// Puts a note in the palette, or takes it out.
pub fn toggle_note(note: Note) {
  claim only_recolors(old @opened, @opened)

  is_in = @glass.palette.has(note)
  wanted = if is_in {
    @glass.palette.filter(other => other != note)
  } else {
    @glass.palette + [note]
  }

  if palette_of(wanted) is some(palette) {
    retune(palette)
  } else if is_in {
    tell(report.refused("A palette needs five notes. Add another before taking {note.label} out."))
  } else {
    tell(report.refused("A palette holds six notes. Take one out to make room for {note.label}."))
  }
}
