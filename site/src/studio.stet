// The window that's being worked on, and every change that can be made to it.
import extra/undo
import ./geometry/curves { Line }
import ./geometry/grid { Edge }
import ./geometry/patterns { Pattern }
import ./keeping
import ./report { Report }
import ./rules/glass { Glass }
import ./rules/notes { Note, Palette, Scale, palette_of }
import ./rules/refit {
  adds_no_locks, inherits_locks, keeps_lead_and_locks, locks_only_locked_glass,
}

// A pattern's window or a link's is only being looked at. Changing it makes it one's own.
pub type Origin = pattern | link | own

var found_saved = keeping.saved_glass()
pub var glass = @found_saved else first_window()
pub var origin: Origin = if @found_saved is none { :pattern } else { :own }
pub var last_report = Report {}

// This counts reports, so that the same one given twice is animated twice.
pub var report_number = 0

// This counts the changes that are to be saved. A task saves them, since a proof can't tell what a
// call to the browser's storage leaves alone.
pub var edit_count = 0

data Version { glass: Glass, origin: Origin }

var history = undo.History<Version>.new(max_steps: 200)

pub live can_undo = @history.can_undo()
pub live can_redo = @history.can_redo()

pub fn tell(take news: Report) {
  claim identical(@last_report, old news) and identical(@glass, old @glass)

  @last_report = news
  @report_number += 1
}

// This seed gives ruby and cobalt arches round a low C.
fn first_window() -> Glass {
  refit.glaze(Pattern.rose.leadwork(), Scale.morning.palette(), 351)
}

fn fresh_seed() -> Int { Random.below(1_000_000) }

fn version() -> Version { Version { glass: @glass, origin: @origin } }

// Makes a change as one step that can be undone, and has it saved.
fn keep(take changed: Glass, take news: Report, origin: Origin = :own) {
  claim identical(@glass, old changed) and identical(@last_report, old news)

  if changed != @glass {
    @history.record(version())
    @glass = changed
    @origin = origin
    @edit_count += 1
  }

  tell(news)
}

// One's own window is set aside whenever it makes way for one that wasn't made from it.
fn make_way() {
  if @origin == :own { keeping.set_aside(@glass) }
}

// Shows a link's window, without saving it. One link takes the place of another, so that Undo goes
// straight back to one's own window.
pub fn look_at(take linked: Glass, text: Str) {
  if linked == @glass { return }
  make_way()
  if @origin != :link { @history.record(version()) }
  @glass = linked
  @origin = :link
  tell(Report { text })
}

// Shows the window that another tab has saved. This tab can't tell whether it has had any work.
pub fn follow(take saved: Glass) {
  if saved != @glass {
    if not keeping.is_saved(@glass) { make_way() }
    @history.record(version())
    @glass = saved
    tell(Report { text: "This window was changed in another tab." })
  }

  @origin = :own
}

pub fn step_back() {
  var shown = version()
  if not @history.undo(edit shown) { return }

  // A link's window isn't saved, so the change that's being undone stays saved behind it.
  if shown.origin == :link and keeping.is_saved(@glass) { make_way() }
  return_to(shown, "Undone.")
}

pub fn step_forward() {
  var shown = version()
  if not @history.redo(edit shown) { return }
  if shown.origin != :own { make_way() }
  return_to(shown, "Redone.")
}

fn return_to(take shown: Version, text: Str) {
  @origin = shown.origin
  @glass = shown.glass
  @edit_count += 1
  tell(Report { text })
}

pub fn start_from(pattern: Pattern) {
  started = refit.glaze(pattern.leadwork(), @glass.palette, fresh_seed())
  make_way()
  news = match keeping.prepare_to_save() {
    :nothing_to_keep => Report { text: "This is a new window. Undo brings back the last one." }
    :kept => Report { text: "This is a new window. Your last one is under Your earlier windows." }
    :no_room =>
      report.refused("The page couldn't save this new window. Undo brings back the last one.")
  }

  keep(started, news, origin: :pattern)
}

pub fn recolor(pane: Int, note: Note) {
  spec swap_due = (old @glass).plan_swap(pane, note)
  claim keeps_lead_and_locks(old @glass, @glass) and @glass.palette == old @glass.palette

  // The swap is made on all of its chain or refused, and either way the chain is reported.
  claim every other, was in old @glass.notes {
    is_swapped = not swap_due.is_refused() and swap_due.chain.panes.has(other)
    @glass.notes[other]
      == if not is_swapped { was } else if was == note { swap_due.from } else { note }
  }

  claim @last_report.is_refusal == swap_due.is_refused()
  claim if note != swap_due.from {
    @last_report.swap == swap_due and @last_report.blockers == swap_due.blockers
  }

  var changed = copy @glass
  swap = changed.recolor(pane, note)
  keep(changed, report.of_swap(swap))
}

pub fn toggle_lock(pane: Int) {
  claim identical(@glass.layout, old @glass.layout)
    and @glass.notes == old @glass.notes
    and @glass.palette == old @glass.palette
  claim every other, was in old @glass.locks { @glass.locks[other] == (was != (other == pane)) }

  var changed = copy @glass
  changed.set_lock(pane, not @glass.locks[pane])
  text = if changed.locks[pane] {
    "Locked. That pane will stay {changed.notes[pane].label}."
  } else {
    "Unlocked."
  }

  keep(changed, Report { text })
}

// A refused cut leaves the window as it was.
pub spec fn keeps_locks_through_cut(before: Glass, after: Glass) -> Bool {
  identical(after, before)
    or (after.palette == before.palette
      and inherits_locks(before, after)
      and adds_no_locks(before, after))
}

pub fn add_lead(lines: [Line]) {
  claim keeps_locks_through_cut(old @glass, @glass)
  claim identical(@glass, old @glass) or locks_only_locked_glass(old @glass, @glass)

  if lines.sum(line => line.size) > refit.most_edges {
    return tell(report.of_refusal(:too_intricate))
  }

  leadwork = @glass.layout.leadwork.with_lines(lines)
  if leadwork == @glass.layout.leadwork {
    return tell(Report { text: "That line cut no glass that's wide enough to keep." })
  }

  changed = refit.cut(@glass, leadwork, fresh_seed()) catch refusal {
    return tell(report.of_refusal(refusal))
  }

  keep(changed, report.of_pane_count(changed.size()))
}

pub fn remove_lead(leads: [Edge]) {
  claim keeps_locks_through_cut(old @glass, @glass)

  leadwork = @glass.layout.leadwork.without(leads)
  if leadwork == @glass.layout.leadwork {
    return tell(Report { text: "There's no lead there to take out." })
  }

  changed = refit.recut(@glass, leadwork, fresh_seed()) catch refusal {
    return tell(report.of_refusal(refusal))
  }

  keep(changed, report.of_pane_count(changed.size()))
}

pub fn shuffle() {
  claim keeps_lead_and_locks(old @glass, @glass) and @glass.palette == old @glass.palette

  changed = refit.shuffle(@glass, fresh_seed())
  keep(changed, Report { text: "The unlocked panes are colored afresh, over the same rhythm." })
}

pub fn retune(palette: Palette) {
  claim keeps_lead_and_locks(old @glass, @glass)
  claim if @last_report.is_refusal {
    identical(@glass, old @glass)
  } else {
    @glass.palette == palette
  }

  claim if (old @glass).notes.all(note => palette.has(note)) { @glass.palette == palette }

  changed = refit.retune(@glass, palette, fresh_seed()) catch refusal {
    return tell(report.of_refusal(refusal))
  }

  keep(changed, Report { text: "The palette is {palette.map(note => note.label).join(" ")}." })
}

// Puts a note in the palette, or takes it out.
pub fn toggle_note(note: Note) {
  claim keeps_lead_and_locks(old @glass, @glass)

  is_in = @glass.palette.has(note)
  wanted = if is_in {
    @glass.palette.filter(other => other != note)
  } else {
    @glass.palette + [note]
  }

  if palette_of(wanted) is some(palette) {
    retune(palette)
  } else if is_in {
    tell(report.refused("A palette needs five notes. Add another before taking {note.label} out."))
  } else {
    tell(report.refused("A palette holds six notes. Take one out to make room for {note.label}."))
  }
}
