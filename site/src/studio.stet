// The window that's being worked on, and every change that can be made to it.
import extra/undo
import ./geometry/curves { Line }
import ./geometry/grid { Edge }
import ./geometry/leadwork { Leadwork }
import ./geometry/patterns { Pattern }
import ./keeping
import ./report { Report }
import ./rules/glass { Glass }
import ./rules/notes { Note, Palette, Scale, palette_of }
import ./rules/refit

pub var glass = keeping.saved_glass() else first_window()
pub var last_report = Report {}

// This counts reports, so that the same one given twice is animated twice.
pub var report_number = 0

var history = undo.History<Glass>.new(max_steps: 200)

pub live can_undo = @history.can_undo()
pub live can_redo = @history.can_redo()

pub fn tell(take news: Report) {
  @last_report = news
  @report_number += 1
}

// This seed gives ruby and cobalt arches round a low C.
fn first_window() -> Glass {
  refit.glaze(Pattern.rose.leadwork(), Scale.morning.palette(), 351)
}

fn fresh_seed() -> Int { Random.below(1_000_000) }

// Makes a change as one step that can be undone, and saves it.
fn keep(take changed: Glass, take news: Report) {
  if changed != @glass {
    @history.record(@glass)
    @glass = changed
    keeping.save(@glass)
  }

  tell(news)
}

// Shows a window from elsewhere, without saving it.
pub fn open(take other: Glass, text: Str) {
  if other == @glass { return }
  @history.record(@glass)
  @glass = other
  tell(Report { text })
}

pub fn step_back() {
  if not @history.undo(edit @glass) { return }
  keeping.save(@glass)
  tell(Report { text: "Undone." })
}

pub fn step_forward() {
  if not @history.redo(edit @glass) { return }
  keeping.save(@glass)
  tell(Report { text: "Redone." })
}

pub fn start_from(pattern: Pattern) {
  started = refit.glaze(pattern.leadwork(), @glass.palette, fresh_seed())
  keep(started, Report { text: "This is a new window. Undo brings back the last one." })
}

pub fn recolor(pane: Int, note: Note) {
  var changed = copy @glass
  swap = changed.recolor(pane, note)
  keep(changed, report.of_swap(swap))
}

pub fn toggle_lock(pane: Int) {
  var changed = copy @glass
  changed.set_lock(pane, not @glass.locks[pane])
  text = if changed.locks[pane] {
    "Locked. That pane will stay {changed.notes[pane].label}."
  } else {
    "Unlocked."
  }

  keep(changed, Report { text })
}

pub fn add_lead(lines: [Line]) {
  leadwork = @glass.layout.leadwork
  if lines.sum(line => line.size) > refit.most_edges {
    return tell(report.of_refusal(:too_intricate))
  }

  recut(
    leadwork.with_lines(lines),
    if_unchanged: "That line cut no glass that's wide enough to keep.",
  )
}

pub fn remove_lead(leads: [Edge]) {
  recut(@glass.layout.leadwork.without(leads), if_unchanged: "There's no lead there to take out.")
}

fn recut(take leadwork: Leadwork, if_unchanged: Str) {
  if leadwork == @glass.layout.leadwork { return tell(Report { text: if_unchanged }) }
  changed = refit.recut(@glass, leadwork, fresh_seed()) catch refusal {
    return tell(report.of_refusal(refusal))
  }

  keep(changed, Report { text: "The window has {changed.size().with_noun("pane", "panes")}." })
}

pub fn shuffle() {
  changed = refit.shuffle(@glass, fresh_seed())
  keep(changed, Report { text: "The unlocked panes are colored afresh, over the same rhythm." })
}

pub fn retune(palette: Palette) {
  changed = refit.retune(@glass, palette, fresh_seed()) catch refusal {
    return tell(report.of_refusal(refusal))
  }

  keep(changed, Report { text: "The palette is {palette.map(note => note.label).join(" ")}." })
}

// Puts a note in the palette, or takes it out.
pub fn toggle_note(note: Note) {
  is_in = @glass.palette.has(note)
  wanted = if is_in {
    @glass.palette.filter(other => other != note)
  } else {
    @glass.palette + [note]
  }

  if palette_of(wanted) is some(palette) {
    retune(palette)
  } else if is_in {
    tell(report.refused("A palette needs five notes. Add another before taking {note.label} out."))
  } else {
    tell(report.refused("A palette holds six notes. Take one out to make room for {note.label}."))
  }
}
