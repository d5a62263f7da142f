// What the page says and shows about the last thing that was tried.
import ./counting { numbers_below }
import ./geometry/lineage { Lineage, is_lineage, is_untouched }
import ./rules/glass { Glass, Swap }
import ./rules/limits { most_panes }
import ./rules/piece { Piece, Veto }
import ./rules/recoloring { Recoloring }
import ./rules/refusal { Refusal }

// `swaps` are chains to draw, `blockers` are the locked panes that were in the way, and `clashes`
// are picked panes that another one keeps from having the note. For each verse, `altered` has the
// panes whose notes a cut or an erasure changed without touching them.
pub data Report {
  text: Text = "",
  is_refusal: Bool = false,
  swaps: List<Swap> = [],
  blockers: List<Int> = [],
  clashes: List<Int> = [],
  altered: List<List<Int>> = [],
}

pub fn Report.marks_recoloring(self) -> Bool { not @swaps.is_empty() or not @clashes.is_empty() }

pub fn refused(text: Str) -> Report { Report { text, is_refusal: true } }

// In every verse, the report lists the untouched panes that have another note, and no others.
pub spec fn owns_up(news: Report, before: Piece, after: Piece) -> Bool {
  news.altered.size == after.verses.size and every verse, panes in news.altered {
    lists_altered(panes, before.verses[verse], after.verses[verse])
  }
}

spec fn lists_altered(panes: [Int], before: Glass, after: Glass) -> Bool {
  every heir: Int {
    panes.has(heir) == any pane, was in before.notes {
      is_untouched(before.layout.value, pane, after.layout.value, heir) and after.notes[heir] != was
    }
  }
}

pub fn of_new_lead(before: Piece, after: Piece, lineage: Lineage, showing: Int) -> Report {
  require before.verses.size == after.verses.size
  proved require is_lineage(lineage, before.verses[0].layout.value, after.verses[0].layout.value)
  claim owns_up(result, before, after)

  altered = List.filled_by(after.verses.size, verse => {
    altered_panes(lineage, before.verses[verse], after.verses[verse])
  })

  size = "The window has {after.verses[0].size().with_noun("pane", "panes")}."
  text = if tally(altered, showing) is some(changes) { "{size} {changes}" } else { size }
  Report { text, altered }
}

fn altered_panes(lineage: Lineage, before: Glass, after: Glass) -> List<Int> {
  proved require is_lineage(lineage, before.layout.value, after.layout.value)
  claim lists_altered(result, before, after)

  numbers_below(after.size()).filter(heir => {
    lineage.untouched[heir] is some(pane) and after.notes[heir] != before.notes[pane]
  })
}

// Counts the showing verse's altered panes, and names the other verses that have any. It names the
// showing verse too, since another may be showing by the time that it's read.
fn tally(altered: [List<Int>], showing: Int) -> Text? {
  claim (result is none) == altered.all(panes => panes.is_empty())

  count = altered[showing].size
  others =
    numbers_below(altered.size).filter(verse => verse != showing and not altered[verse].is_empty())
  here = if altered.size > 1 { " in verse {showing + 1}" } else { "" }
  marked = "{count.with_noun("untouched pane", "untouched panes")} changed note{here}, "
    + "and {if count == 1 { "is" } else { "are" }} marked."
  match (count > 0, not others.is_empty()) {
    (false, false) => none
    (true, false) => marked
    (true, true) => "{marked} Some changed in {verses_named(others)} too."
    (false, true) => "No untouched pane changed note{here}, but some did in {verses_named(others)}."
  }
}

fn verses_named(verses: [Int]) -> Text {
  numbers = verses.map(verse => "{verse + 1}")
  last = numbers.size - 1
  if last == 0 { return "verse {numbers[0]}" }
  "verses {numbers[..last].join(", ")} and {numbers[last]}"
}

pub fn of_recoloring(recoloring: Recoloring, before: Glass, after: Glass) -> Report {
  Recoloring { picked, note, swaps, .. } = recoloring
  if swaps.is_empty() {
    text = if picked.size == 1 {
      "That pane is already {note.label}. Pick another note to change it."
    } else {
      "The {picked.size} picked panes are already {note.label}. Pick another note to change them."
    }

    return Report { text }
  }

  if picked.size == 1 { return of_swap(swaps[0]) }
  if recoloring.is_refused() { return of_refused(recoloring, before) }

  // One chain may swap back what another has swapped.
  var count = 0
  for pane, was in before.notes {
    if after.notes[pane] != was { count += 1 }
  }

  changed = count.with_noun("pane", "panes")
  Report { text: "{changed} changed, and the {picked.size} picked panes are {note.label}.", swaps }
}

fn of_refused(recoloring: Recoloring, glass: Glass) -> Report {
  Recoloring { picked, note, swaps, missed } = recoloring
  blocked = swaps.filter(swap => swap.is_refused())
  if not blocked.is_empty() {
    blockers = Set.of(blocked.flat_map(swap => swap.blockers)).into_list()
    locked = blockers.size.with_noun("locked pane", "locked panes")
    text = "Refused: giving {note.label} to the {picked.size} picked panes would alter {locked}."
    return Report { ..refused(text), swaps: blocked, blockers }
  }

  touching = picked.filter(pane => picked.any(other => glass.layout.graph.touches(pane, other)))
  if not touching.is_empty() {
    text = "Refused: picked panes that share an edge can't both be {note.label}."
    return Report { ..refused(text), clashes: touching }
  }

  Report {
    ..refused(
      "Refused: the chain that gives {note.label} to one picked pane takes it from another."
    ),
    swaps: swaps.filter(swap => missed.any(pane => swap.chain.panes.has(pane))),
    clashes: missed,
  }
}

fn of_swap(swap: Swap) -> Report {
  (from, to, length) = (swap.from.label, swap.to.label, swap.chain.panes.size)
  locked = swap.blockers.size.with_noun("locked pane", "locked panes")
  text = match (swap.is_refused(), length) {
    (true, 1) => "Refused: that pane is locked."
    (true, _) =>
      "Refused: swapping {from} and {to} along this chain of {length} panes would alter {locked}."
    (false, 1) => "One pane went from {from} to {to}."
    (false, _) => "{from} and {to} changed places along a chain of {length} panes."
  }

  Report { text, is_refusal: swap.is_refused(), swaps: [swap], blockers: swap.blockers }
}

// Lead that's too intricate or too thin is no one verse's fault.
pub fn of_veto(veto: Veto, verse_count: Int) -> Report {
  of_refusal(veto.refusal, place: if verse_count > 1 { " in verse {veto.verse + 1}" } else { "" })
}

pub fn of_refusal(refusal: Refusal, place: Str = "") -> Report {
  match refusal {
    :too_intricate =>
      refused("That's more lead than the window can hold, or over {most_panes} panes.")
    :locked(blockers) => Report {
      ..refused("Refused: there's no way to do that and keep the locked panes' notes{place}."),
      blockers,
    }
    :too_thin(blockers) => Report {
      ..refused("Refused: that would cut a locked pane too thin to keep."),
      blockers,
    }
    :undecided(blockers) => Report {
      ..refused("Refused: found no way to do that and keep the locked panes' notes{place}."),
      blockers,
    }
  }
}
