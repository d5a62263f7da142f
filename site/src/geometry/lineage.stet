// What has become of each pane when the lead has changed.
import ./layout { Layout }

pub type Lineage {
  // For each old pane, the new one that has its heart.
  pub readonly heirs: List<Int?>,
  // For each new pane, the old one that its heart lies in.
  pub readonly sources: List<Int?>,
  // For each new pane, the old one that it is, if that was neither divided nor joined to other
  // glass.
  pub readonly untouched: List<Int?>,
}

pub fn Lineage.new(before: Layout, after: Layout) -> Lineage {
  claim result.heirs.size == before.size() and result.untouched.size == after.size()
  claim every pane, heir in result.heirs { heir == after.pane_at(before.hearts[pane]) }
  claim every heir, source in result.untouched {
    if source is some(pane) { is_sole_heir(result.heirs, heir, pane) }
  }

  heirs = before.hearts.map(heart => after.pane_at(heart))
  sources = after.hearts.map(heart => before.pane_at(heart))
  untouched = List.filled_by(after.size(), heir => {
    pane = try sources[heir]
    is_same = is_sole_heir(heirs, heir, pane)
      and sources.count(source => source == pane) == 1
      and after.panes[heir].keeps_to_outline_of(before.panes[pane])
    if is_same { some(pane) } else { none }
  })

  Lineage { heirs, sources, untouched }
}

// The new pane has this old one's heart, and no other's.
fn is_sole_heir(heirs: [Int?], heir: Int, pane: Int) -> Bool {
  0 <= pane < heirs.size and every other, it in heirs { (it == heir) == (other == pane) }
}
