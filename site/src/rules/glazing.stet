// A window's first coloring.
import ../geometry/layout { Layout }
import ../geometry/leadwork { Leadwork }
import ./coloring { Wish }
import ./glass { Glass }
import ./granting { grant }
import ./motif { suggest_notes }
import ./notes { Palette }

pub fn glaze(take leadwork: Leadwork, palette: Palette, seed: Int) -> Glass {
  layout = Frozen.of(Layout(leadwork))
  wishes = suggest_notes(layout.value, palette, seed).map(note => Wish.prefers(note))
  (grant(layout, palette, wishes, seed) catch _ { none })
    else panic("five notes are enough when nothing is locked")
}
