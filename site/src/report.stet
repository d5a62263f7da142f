// What the page says and shows about the last thing that was tried.
import ./rules/glass { Swap }
import ./rules/piece { Veto }
import ./rules/refit { Refusal, most_panes }

// `swap` is a chain to draw, and `blockers` are the locked panes that were in the way.
pub data Report {
  text: Text = "",
  is_refusal: Bool = false,
  swap: Swap? = none,
  blockers: List<Int> = [],
}

pub fn refused(text: Str) -> Report { Report { text, is_refusal: true } }

pub fn of_pane_count(count: Int) -> Report {
  Report { text: "The window has {count.with_noun("pane", "panes")}." }
}

pub fn of_swap(swap: Swap) -> Report {
  (from, to, length) = (swap.from.label, swap.to.label, swap.chain.panes.size)
  if swap.from == swap.to {
    return Report { text: "That pane is already {to}. Pick another note to change it." }
  }

  locked = swap.blockers.size.with_noun("locked pane", "locked panes")
  text = match (swap.is_refused(), length) {
    (true, 1) => "Refused: that pane is locked."
    (true, _) =>
      "Refused: swapping {from} and {to} along this chain of {length} panes would alter {locked}."
    (false, 1) => "One pane went from {from} to {to}."
    (false, _) => "{from} and {to} changed places along a chain of {length} panes."
  }

  Report { text, is_refusal: swap.is_refused(), swap, blockers: swap.blockers }
}

// Lead that's too intricate or too thin is no one verse's fault.
pub fn of_veto(veto: Veto, verse_count: Int) -> Report {
  of_refusal(veto.refusal, place: if verse_count > 1 { " in verse {veto.verse + 1}" } else { "" })
}

pub fn of_refusal(refusal: Refusal, place: Str = "") -> Report {
  match refusal {
    :too_intricate =>
      refused("That's more lead than the window can hold, or over {most_panes} panes.")
    :locked(blockers) => Report {
      ..refused("Refused: there's no way to do that and keep the locked panes' notes{place}."),
      blockers,
    }
    :too_thin(blockers) => Report {
      ..refused("Refused: that would cut a locked pane too thin to keep."),
      blockers,
    }
    :undecided(blockers) => Report {
      ..refused("Refused: found no way to do that and keep the locked panes' notes{place}."),
      blockers,
    }
  }
}
