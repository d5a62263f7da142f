// What a click is aimed at, with its copies: the lead to erase, or the panes to recolor.
import ./grid { Edge }
import ./layout { Layout }
import ./leadwork { Leadwork }
import ./symmetry { Symmetry }
import ./vector { Vector }

// The eraser finds lead that's within this distance of it.
const eraser_reach = 60.0

// The nearest edge of lead to the spot and to each of its images, where there's one within reach.
pub fn leads_near(leadwork: Leadwork, spot: Vector, symmetry: Symmetry) -> List<Edge> {
  if lead_near(leadwork, spot) is none { return [] }
  symmetry.images([spot]).filter_map(image => lead_near(leadwork, image.line[0]))
}

fn lead_near(leadwork: Leadwork, spot: Vector) -> Edge? {
  nearest = try leadwork.leads.min_by(lead => spot.distance_to(lead))
  if spot.distance_to(nearest) < eraser_reach { nearest } else { none }
}

// The panes under the spot and its copies clockwise, and then under its mirror image and that one's
// copies. Each is listed once.
pub fn panes_under(layout: Layout, spot: Vector, symmetry: Symmetry) -> List<Int> {
  if layout.pane_at(spot.nearest_point()) is none { return [] }
  var panes = List<Int>()
  for image in symmetry.images([spot]).sorted_by(it => (it.is_reflected, it.place)) {
    panes.push_unique(layout.pane_at(image.line[0].nearest_point()) else continue)
  }

  panes
}
