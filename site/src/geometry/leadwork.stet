// The lead of a window: a round rim, and the lines inside it. Edges meet only at their ends, none
// hangs loose, and every pane that they enclose is big enough to see.
import ./grid { Edge, Point, edge_between, edges_along, edges_around, encloses }
import ./slivers { neck_cuts, sliver_seams }
import ./snap { is_flat, junctions_of, snap_to }
import ./trace { trace_panes }
import ./vector { Vector, polar, vector_to }

pub const radius = 1000.0
const rim_corners = 96
const most_neck_passes = 4

pub type Leadwork { pub readonly rim: List<Edge>, pub readonly leads: List<Edge> }

// A bare window, with no lines.
pub fn Leadwork.new() -> Leadwork {
  corners =
    List.filled_by(rim_corners, i => polar(radius, F64(i) / F64(rim_corners)).nearest_point())
  Leadwork { rim: edges_around(corners).map(undirected).sorted(), leads: [] }
}

// Accepts edges from outside, but only if they could have been drawn here.
pub fn Leadwork.of(rim: [Edge], leads: [Edge]) -> Leadwork? {
  work = Leadwork { rim: rim.map(undirected).sorted(), leads: leads.map(undirected).sorted() }
  corners = work.edges().flat_map(edge => [edge.from, edge.to])
  if corners.any(corner => vector_to(corner).length() > 1.02 * radius) { return none }
  if not is_flat(work.edges()) { return none }

  [disc] = trace_panes(work.rim) else return none
  is_round = disc.area() > 3.1 * radius * radius
  if is_round and inside(work.rim, work.leads) == work.leads and work.tidied() == work {
    work
  } else {
    none
  }
}

fn undirected(edge: Edge) -> Edge { edge_between(edge.from, edge.to) }

pub fn Leadwork.edges(self) -> List<Edge> { @rim + @leads }

// Adds lines that may cross anything. What sticks out of the window, or past the last lead that it
// crosses, is trimmed off.
pub fn Leadwork.with_lines(self, lines: [List<Vector>]) -> Leadwork {
  var work = @plus(lines.flat_map(line => edges_along(line.map(spot => spot.nearest_point()))))

  // Closing one neck can bring two more panes face to face, though seldom more than once.
  for _ in 0..most_neck_passes {
    cuts = neck_cuts(trace_panes(work.edges()))
    if cuts.is_empty() { break }
    work = work.plus(cuts)
  }

  work
}

fn Leadwork.plus(take self, added: [Edge]) -> Leadwork {
  junctions = junctions_of(@edges() + added)
  rim = snap_to(@rim, junctions)
  on_rim = Set.of(rim)
  leads = snap_to(@leads + added, junctions).filter(lead => not on_rim.has(lead))
  Leadwork { rim, leads: inside(rim, leads) }.tidied()
}

// An edge's middle may be between grid points, so this works at twice the size.
fn inside(rim: [Edge], leads: [Edge]) -> List<Edge> {
  big_rim = rim.map(edge => Edge { from: sum(edge.from, edge.from), to: sum(edge.to, edge.to) })
  leads.filter(lead => encloses(big_rim, sum(lead.from, lead.to)))
}

fn sum(a: Point, b: Point) -> Point { Point { x: a.x + b.x, y: a.y + b.y } }

// Takes out these leads, and any that are left hanging.
pub fn Leadwork.without(self, removed: [Edge]) -> Leadwork { @minus(removed).tidied() }

fn Leadwork.minus(take self, removed: [Edge]) -> Leadwork {
  gone = Set.of(removed)
  Leadwork { rim: @rim, leads: @leads.filter(lead => not gone.has(lead)) }
}

// The stretches of lead that have these edges in them, each from one junction to the next.
pub fn Leadwork.stretches_through(self, starts: [Edge]) -> List<Edge> {
  if starts.is_empty() { return [] }
  meetings = @meetings()
  var stretch = Set.of(starts), ends = starts.flat_map(start => [start.from, start.to])
  while ends.pop() is some(end) {
    edges = meetings.get(end) else continue
    if edges.size != 2 { continue }
    for edge in edges {
      if stretch.add(edge) { ends.extend([edge.from, edge.to]) }
    }
  }

  stretch.into_list()
}

// The edges that meet at each point.
pub fn Leadwork.meetings(self) -> Map<Point, List<Edge>> {
  var meetings = Map<Point, List<Edge>>()
  for edge in @edges() {
    meetings.get_or_insert(edge.from, []).push(edge)
    meetings.get_or_insert(edge.to, []).push(edge)
  }

  meetings
}

fn Leadwork.tidied(take self) -> Leadwork {
  var work = self
  loop {
    work = work.minus(work.loose_leads())
    seams = sliver_seams(trace_panes(work.edges()))
    if seams.is_empty() { return work }
    work = work.minus(seams)
  }
}

// The leads that end in the middle of a pane, and those that would once they were gone.
fn Leadwork.loose_leads(self) -> List<Edge> {
  var meetings = @meetings(), loose = List<Edge>()
  var tips = meetings.keys()
  while tips.pop() is some(tip) {
    if meetings[tip].size != 1 { continue }
    lead = copy meetings[tip][0]
    loose.push(lead)
    for end in [lead.from, lead.to] {
      meetings[end].retain(edge => edge != lead)
      tips.push(end)
    }
  }

  loose
}
