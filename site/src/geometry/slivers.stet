// Glass that's thinner than the lead can't be seen. The panes on each side of it then seem to share
// an edge, and yet could have the same note. This finds such glass, so that it can be taken out.
import ../counting { numbers_below }
import ./grid { Edge, edge_between }
import ./pane { Pane }
import ./vector { Vector, vector_to }

// The lead is drawn a little thinner than this.
const least_thickness = 14.0

// Any sharp corner is thin at its tip. One that's thin for longer than this looks like an edge.
const longest_tip = 40.0
const probe_spacing = 8.0

pub fn is_sliver(pane: Pane) -> Bool {
  2.0 * pane.area() < least_thickness * pane.edges.sum(edge => edge.length())
}

// The leads to remove, so that each sliver joins the neighbor that it has the longest seam with.
pub fn sliver_seams(panes: [Pane]) -> List<Edge> {
  across = far_sides(panes)
  var seams = List<Edge>()
  for i, pane in panes {
    if is_sliver(pane) { seams.append(longest_seam(pane, i, across[i])) }
  }

  seams
}

// For each edge of each pane, the pane on its other side. At the rim there's none.
fn far_sides(panes: [Pane]) -> List<List<Int?>> {
  var owners = Map<Edge, Int>()
  for i, pane in panes {
    for edge in pane.edges { owners[edge] = i }
  }

  panes.map(pane => pane.edges.map(edge => owners.get(edge.reversed())))
}

fn longest_seam(pane: Pane, own: Int, across: [Int?]) -> List<Edge> {
  var seams = Map<Int, List<Edge>>()
  for i, edge in pane.edges {
    neighbor = across[i] else continue
    if neighbor != own {
      seams.get_or_insert(neighbor, []).push(edge_between(edge.from, edge.to))
    }
  }

  seams.values().max_by(seam => seam.sum(edge => edge.length())) else []
}

// A place where a pane is thin, and lies between these two. `cut` would sever it there.
data Pinch { between: (Int, Int), cut: Edge }

// What a probe found, and the length of outline that it stands for.
data Probe { length: F64, pinch: Pinch? = none }

// A pane that's wide elsewhere may still have a thin tail or neck. Where one keeps apart two panes
// that aren't neighbors, this gives a cut at each end of it, which makes it a sliver of its own.
pub fn neck_cuts(panes: [Pane]) -> List<Edge> {
  across = far_sides(panes)
  var cuts = List<Edge>()
  for i, pane in panes {
    var probes = List<Probe>()
    for side, edge in pane.edges {
      probes.append(probe_along(pane, side, across[i], across))

      // The outside and each hole are loops of their own.
      if pane.edges.get(side + 1)?.from != edge.to {
        cuts.append(ends_of_long_runs(from_a_change(probes)))
        probes.clear()
      }
    }
  }

  cuts
}

// Probes across the pane at even steps along one edge.
fn probe_along(pane: Pane, side: Int, beyond: [Int?], across: [List<Int?>]) -> List<Probe> {
  edge = pane.edges[side]
  near = beyond[side] else return [Probe { length: edge.length() }]
  facing = numbers_below(pane.edges.size).filter(i => {
    are_close(edge, pane.edges[i])
      and beyond[i] is some(far)
      and near < far
      and not across[near].has(far)
  })

  if facing.is_empty() { return [Probe { length: edge.length() }] }

  probes = (edge.length() / probe_spacing).ceil().to_int_clamped(1, 1000)
  along = vector_to(edge.to) - vector_to(edge.from)
  inward = Vector { x: -along.y, y: along.x }.with_length(1.0)
  List.filled_by(probes, probe => {
    start = vector_to(edge.from) + along * ((F64(probe) + 0.5) / F64(probes))
    found = facing.filter_map(i => pinch_at(start, inward, pane.edges[i], (near, try beyond[i])))
    Probe { length: edge.length() / F64(probes), pinch: found.first() }
  })
}

fn pinch_at(start: Vector, inward: Vector, opposite: Edge, between: (Int, Int)) -> Pinch? {
  gap = try start.reach(inward, opposite)
  if not 0.0 <= gap < least_thickness { return none }

  // The cut sticks out at both ends, to be sure of crossing.
  (from, to) = (start - inward * 3.0, start + inward * (gap + 3.0))
  Pinch { between, cut: edge_between(from.nearest_point(), to.nearest_point()) }
}

fn are_close(a: Edge, b: Edge) -> Bool {
  F64(min(a.from.x, a.to.x) - max(b.from.x, b.to.x)) < least_thickness
    and F64(min(b.from.x, b.to.x) - max(a.from.x, a.to.x)) < least_thickness
    and F64(min(a.from.y, a.to.y) - max(b.from.y, b.to.y)) < least_thickness
    and F64(min(b.from.y, b.to.y) - max(a.from.y, a.to.y)) < least_thickness
}

// A loop may begin in the middle of a run, so this turns it to begin where one does.
fn from_a_change(probes: [Probe]) -> List<Probe> {
  last = probes[probes.size - 1].pinch?.between
  start = probes.find_where(probe => probe.pinch?.between != last) else 0
  probes[start..] + probes[..start]
}

fn ends_of_long_runs(probes: [Probe]) -> List<Edge> {
  var cuts = List<Edge>(), start = 0
  while start < probes.size {
    between = probes[start].pinch?.between
    size =
      probes[start..].find_where(probe => probe.pinch?.between != between) else probes.size - start
    run = probes[start..start + size]
    if run.sum(probe => probe.length) > longest_tip
        and (run[0].pinch, run[size - 1].pinch) is (some(first), some(last)) {
      cuts.extend([first.cut, last.cut])
    }

    start += size
  }

  cuts
}
