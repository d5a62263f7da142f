// The changes that can be made to the window that's showing, and what the page says of each.
import ./geometry/curves { Line }
import ./geometry/grid { Edge }
import ./geometry/leadwork { Leadwork }
import ./report { Report, owns_up }
import ./rules/glass { Glass, keeps_lead_and_locks }
import ./rules/limits { most_edges }
import ./rules/notes { Note, Palette, palette_of }
import ./rules/piece {
  Speed, differs_only_in, has_lock_set, keeps_locks_through_cut, locks_no_new_glass, most_verses,
  shares_lead_and_locks,
}
import ./rules/recoloring { due_after, is_outcome_of, recolor_all }
import ./rules/refit { LeadChange }
import ./rules/retuning
import ./studio { Opened }

fn change_verse(verse: Glass, take news: Report) {
  proved require shares_lead_and_locks(studio.opened.glass(), verse)
  claim identical(studio.opened.glass(), verse) and identical(studio.last_report, old news)
  claim studio.opened.verse == old studio.opened.verse
    and differs_only_in(old studio.opened.piece(), studio.opened.piece(), studio.opened.verse)

  var changed = copy studio.piece
  changed.set_verse(studio.showing, verse)
  studio.make_change(changed, studio.showing, news)
}

pub fn add_verse() {
  if studio.verse_count == most_verses {
    return studio.tell(report.refused("A window holds at most {most_verses} verses."))
  }

  var changed = copy studio.piece
  changed.copy_verse(studio.showing)
  studio.make_change(changed, studio.showing + 1, Report {
    text: "Added verse {studio.showing + 2}, as a copy of verse {studio.showing + 1}.",
  })
}

pub fn move_verse(to: Int) {
  if not (0 <= to < studio.verse_count) {
    return studio.tell(
      report.refused("This verse is already the {if to < 0 { "first" } else { "last" }}.")
    )
  }

  var changed = copy studio.piece
  changed.swap_verses(studio.showing, to)
  studio.make_change(changed, to, Report {
    text: "Verse {studio.showing + 1} is now verse {to + 1}.",
  })
}

pub fn remove_verse() {
  if studio.verse_count == 1 {
    return studio.tell(report.refused("A window needs at least one verse."))
  }

  var changed = copy studio.piece
  changed.remove_verse(studio.showing)
  next = min(studio.showing, changed.verses.size - 1)
  studio.make_change(changed, next, Report {
    text: "Removed verse {studio.showing + 1}. Undo brings it back.",
  })
}

pub fn set_speed(speed: Speed) {
  claim studio.opened.piece().speed == speed
    and identical(studio.opened.piece().verses, old studio.opened.piece().verses)

  var changed = copy studio.piece
  changed.set_speed(speed)
  studio.make_change(changed, studio.showing, Report {
    text: "The beam makes {speed.with_noun("turn", "turns")} a minute.",
  })
}

// Only the showing verse differs, and not in its lead, its locks or a locked note.
pub spec fn only_recolors(before: Opened, after: Opened) -> Bool {
  after.verse == before.verse
    and differs_only_in(before.piece(), after.piece(), before.verse)
    and keeps_lead_and_locks(before.glass(), after.glass())
}

pub fn recolor(picked: [Int], note: Note) {
  claim only_recolors(old studio.opened, studio.opened)
    and studio.opened.glass().palette == (old studio.opened).glass().palette
  claim if studio.last_report.is_refusal {
    identical(studio.opened.piece(), old studio.opened.piece())
  } else {
    every pane in picked { studio.opened.glass().notes[pane] == note }
  }

  claim identical(
    due_after((old studio.opened).glass(), picked, note),
    if studio.last_report.is_refusal { none } else { some(studio.opened.glass()) },
  )

  claim if picked.all(pane => (old studio.opened).glass().notes[pane] == note) {
    not studio.last_report.is_refusal
      and identical(studio.opened.glass(), (old studio.opened).glass())
  }

  // One pane's swap is made on all of its chain or refused, and either way the chain is reported.
  claim if picked.size == 1 and (old studio.opened).glass().notes[picked[0]] != note {
    due = (old studio.opened).glass().plan_swap(picked[0], note)
    is_outcome_of(due, (old studio.opened).glass(), studio.opened.glass())
      and studio.last_report.is_refusal == due.is_refused()
      and studio.last_report.swaps == [due]
      and studio.last_report.blockers == due.blockers
  }

  var changed = copy studio.glass
  recoloring = recolor_all(edit changed, picked, note)
  change_verse(changed, report.of_recoloring(recoloring, studio.glass, changed))
}

pub fn toggle_lock(pane: Int) {
  claim studio.opened.piece().verses.size == old studio.opened.piece().verses.size
  claim every at, was in old studio.opened.piece().verses {
    has_lock_set(was, studio.opened.piece().verses[at], pane, not was.locks[pane])
  }

  was_locked = studio.glass.locks[pane]
  var changed = copy studio.piece
  changed.set_lock(pane, not was_locked)
  text = if was_locked {
    "Unlocked."
  } else if studio.verse_count > 1 {
    "Locked. That pane will keep the note that it has in each verse."
  } else {
    "Locked. That pane will stay {studio.glass.notes[pane].label}."
  }

  studio.make_change(changed, studio.showing, Report { text })
}

// A refusal leaves every verse as it was. Otherwise the locks hold, and the report lists the
// untouched panes that changed.
spec fn only_refits(before: Opened, after: Opened, news: Report, change: LeadChange) -> Bool {
  identical(after.piece(), before.piece())
    or (keeps_locks_through_cut(before.piece(), after.piece())
      and (if change == :cut { locks_no_new_glass(before.piece(), after.piece()) })
      and owns_up(news, before.piece(), after.piece()))
}

pub fn add_lead(lines: [Line]) {
  claim only_refits(old studio.opened, studio.opened, studio.last_report, :cut)

  if lines.sum(line => line.size) > most_edges {
    return studio.tell(report.of_refusal(:too_intricate))
  }

  leadwork = studio.glass.layout.leadwork.with_lines(lines)
  if leadwork == studio.glass.layout.leadwork {
    return studio.tell(Report { text: "That line cut no glass that's wide enough to keep." })
  }

  change_lead(leadwork, :cut)
}

pub fn remove_lead(leads: [Edge]) {
  claim only_refits(old studio.opened, studio.opened, studio.last_report, :erasure)

  leadwork = studio.glass.layout.leadwork.without(leads)
  if leadwork == studio.glass.layout.leadwork {
    return studio.tell(Report { text: "There's no lead there to take out." })
  }

  change_lead(leadwork, :erasure)
}

fn change_lead(take leadwork: Leadwork, change: LeadChange) {
  claim only_refits(old studio.opened, studio.opened, studio.last_report, change)

  refitted = studio.piece.refit(leadwork, change, studio.fresh_seed()) catch veto {
    return studio.tell(report.of_veto(veto, studio.verse_count))
  }

  news = report.of_new_lead(studio.piece, refitted.piece, refitted.lineage, studio.showing)
  studio.make_change(refitted.piece, studio.showing, news)
}

pub fn shuffle() {
  claim only_recolors(old studio.opened, studio.opened)
    and studio.opened.glass().palette == (old studio.opened).glass().palette

  changed = retuning.shuffle(studio.glass, studio.fresh_seed())
  change_verse(changed, Report {
    text: "The unlocked panes are colored afresh, over the same rhythm.",
  })
}

pub fn retune(palette: Palette) {
  claim only_recolors(old studio.opened, studio.opened)
  claim if studio.last_report.is_refusal {
    identical(studio.opened.piece(), old studio.opened.piece())
  } else {
    studio.opened.glass().palette == palette
  }

  claim if (old studio.opened).glass().notes.all(note => palette.has(note)) {
    studio.opened.glass().palette == palette
  }

  changed = retuning.retune(studio.glass, palette, studio.fresh_seed()) catch refusal {
    return studio.tell(report.of_refusal(refusal))
  }

  whose = if studio.verse_count > 1 { "Verse {studio.showing + 1}'s" } else { "The" }
  labels = palette.map(note => note.label).join(" ")
  change_verse(changed, Report { text: "{whose} palette is {labels}." })
}

// Puts a note in the palette, or takes it out.
pub fn toggle_note(note: Note) {
  claim only_recolors(old studio.opened, studio.opened)

  is_in = studio.glass.palette.has(note)
  wanted = if is_in {
    studio.glass.palette.filter(other => other != note)
  } else {
    studio.glass.palette + [note]
  }

  if palette_of(wanted) is some(palette) {
    retune(palette)
  } else if is_in {
    studio.tell(
      report.refused("A palette needs five notes. Add another before taking {note.label} out.")
    )
  } else {
    studio.tell(
      report.refused("A palette holds six notes. Take one out to make room for {note.label}.")
    )
  }
}
