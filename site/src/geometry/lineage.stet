// What has become of each pane when the lead has changed.
import ./layout { Layout }

// The new pane is the old one, which is neither divided nor joined to other glass. Each has the
// other's heart and no second one, and the outline hasn't moved.
pub spec fn is_untouched(before: Layout, pane: Int, after: Layout, heir: Int) -> Bool {
  has_only_heart(after, heir, before, pane)
    and has_only_heart(before, pane, after, heir)
    and after.panes[heir].keeps_to_outline_of(before.panes[pane])
}

spec fn has_only_heart(layout: Layout, holder: Int, other: Layout, held: Int) -> Bool {
  0 <= held < other.size()
    and every pane, heart in other.hearts { (layout.pane_at(heart) == holder) == (pane == held) }
}

pub type Lineage {
  // For each old pane, the new one that has its heart.
  pub readonly heirs: List<Int?>,
  // For each new pane, the old one that its heart lies in.
  pub readonly sources: List<Int?>,
  // For each new pane, the old one that it is, if that's untouched.
  pub readonly untouched: List<Int?>,
}

pub spec fn is_lineage(lineage: Lineage, before: Layout, after: Layout) -> Bool {
  lineage.heirs.size == before.size()
    and lineage.untouched.size == after.size()
    and (every pane, heir in lineage.heirs { heir == after.pane_at(before.hearts[pane]) })
    and every heir, source in lineage.untouched {
      every pane: Int { (source == pane) == is_untouched(before, pane, after, heir) }
    }
}

pub fn Lineage.new(before: Layout, after: Layout) -> Lineage {
  claim is_lineage(result, before, after)

  heirs = before.hearts.map(heart => after.pane_at(heart))
  sources = after.hearts.map(heart => before.pane_at(heart))
  untouched = List.filled_by(after.size(), heir => {
    pane = try sources[heir]
    is_same = is_one_for_one(heirs, sources, heir, pane)
      and after.panes[heir].keeps_to_outline_of(before.panes[pane])
    if is_same { some(pane) } else { none }
  })

  Lineage { heirs, sources, untouched }
}

// The old pane is still one pane, though it may have lost or gained a sliver.
fn is_one_for_one(heirs: [Int?], sources: [Int?], heir: Int, pane: Int) -> Bool {
  is_only_at(heirs, heir, pane) and is_only_at(sources, pane, heir)
}

fn is_only_at(panes: [Int?], pane: Int, place: Int) -> Bool {
  0 <= place < panes.size and every at, it in panes { (it == pane) == (at == place) }
}

// A new pane that has some of an old one's glass.
pub data Remnant { pane: Int, piece: Int }

// Those that most resemble their old panes come first: the panes that are still one, then the other
// heirs from the largest old pane down, and then all the pieces from the largest down.
pub fn Lineage.remnants(self, before: Layout, after: Layout) -> List<Remnant> {
  var heirs = List<Remnant>(), pieces = List<Remnant>()
  for pane, heir in @heirs { heirs.push(Remnant { pane, piece: heir else continue }) }
  for piece, source in @sources { pieces.push(Remnant { pane: source else continue, piece }) }
  heirs.sort_by(it => -before.panes[it.pane].area())
  heirs.sort_by(it => not is_one_for_one(@heirs, @sources, it.piece, it.pane))
  heirs + pieces.sorted_by(it => -after.panes[it.piece].area())
}
