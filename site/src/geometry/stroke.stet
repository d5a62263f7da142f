// Turns what a hand drew into lines that will cut glass: smoothed, repeated round the center, and
// with each end carried on to the next lead.
import ./curves { Line, circle }
import ./grid { Edge, edges_along }
import ./leadwork { Leadwork, radius }
import ./symmetry { Image, Symmetry }
import ./vector { Vector, vector_to }

// An end that's this near to the center or to a junction was meant to be on it.
const snap_distance = 36.0

// An end that's no further than this past a lead was meant to stop there.
const overshoot = 60.0

// A freehand line that ends this near to its start was meant to be a loop.
const loop_gap = 60.0

// Lines that are this close have no glass between them that's wide enough to see.
const twin_gap = 16.0

// A click, or a slip of the hand, draws nothing.
const shortest_stroke = 50.0

// The corners of a freehand line are about this far apart.
pub const spacing = 28.0

pub type Shape = freehand | straight | ring

// The lead that's already there, in the form that fitting needs.
pub type Guides { edges: List<Edge>, junctions: List<Vector> }

pub fn Guides.new(leadwork: Leadwork) -> Guides {
  var junctions = List<Vector>()
  for point, edges in leadwork.meetings() {
    if edges.size > 2 { junctions.push(vector_to(point)) }
  }

  Guides { edges: leadwork.edges(), junctions }
}

// The lines that a pointer's trail stands for.
pub fn lines_from(trail: [Vector], shape: Shape, symmetry: Symmetry, guides: Guides) -> List<Line> {
  line = shaped(trail, shape) else return []
  images = symmetry.images(line)
  lines = guides.fitted(images)

  // A line and its twin would stop each other's ends, and leave nothing between them.
  if has_twin(images, lines) {
    return guides.fitted(Symmetry { ..symmetry, is_mirrored: false }.images(line))
  }

  lines
}

// Whether the mirror image lies on the line or on one of its copies. One that's a hair away counts
// too, unless their ends run apart. `fitted` has the line that each image became.
fn has_twin(images: [Image], fitted: [Line]) -> Bool {
  mirror = images.find_where(image => image.is_reflected and image.place == 0) else return false
  for at, image in images {
    if image.is_reflected { continue }
    is_near = coincide(images[mirror].line, image.line, twin_gap)
      and coincide(fitted[mirror], fitted[at], twin_gap)
    if is_near or coincide(images[mirror].line, image.line, 1.0) { return true }
  }

  false
}

fn coincide(a: Line, b: Line, gap: F64) -> Bool { runs_along(a, b, gap) and runs_along(b, a, gap) }

// A wedge is twice as wide at its end as in its middle, so a corner may be twice as far away.
fn runs_along(line: Line, other: Line, gap: F64) -> Bool {
  line.all(corner => passes_within(other, corner, 2.0 * gap))
    and every i in 1..line.size { passes_within(other, (line[i - 1] + line[i]) / 2.0, gap) }
}

fn passes_within(line: Line, spot: Vector, gap: F64) -> Bool {
  any i in 1..line.size { spot.distance_to_segment(line[i - 1], line[i]) < gap }
}

// Carries on both ends of each image of a line, unless it's a loop.
fn Guides.fitted(self, images: [Image]) -> List<Line> {
  if images[0].line.first() == images[0].line.last() { return images.map(image => image.line) }

  cuts = images.map(image => edges_along(image.line.map(spot => spot.nearest_point())))
  List.filled_by(images.size, i => {
    others = cuts[..i].flat_map(it => it) + cuts[i + 1..].flat_map(it => it)
    @carried_on(@carried_on(images[i].line, others).reversed(), others)
  })
}

fn shaped(trail: [Vector], shape: Shape) -> Line? {
  (first, last) = (centered(try trail.first()), centered(try trail.last()))
  reach = if shape == :freehand {
    trail.map(it => (it - first).length()).max() else 0.0
  } else {
    (last - first).length()
  }

  if reach < shortest_stroke { return none }
  match shape {
    :ring => circle(first, reach)
    :straight => straight_line(first, last)
    :freehand => {
      is_loop = trail.size > 8 and (last - first).length() < loop_gap
      smoothed([first].list() + trail[1..trail.size - 1] + [if is_loop { first } else { last }])
    }
  }
}

fn centered(spot: Vector) -> Vector {
  if spot.length() < snap_distance { Vector {} } else { spot }
}

// A line that nearly passes through the center is moved onto it, so that its copies meet in a star.
fn straight_line(from: Vector, to: Vector) -> Line {
  is_diameter = from.dot(to) < 0.0 and Vector {}.distance_to_segment(from, to) < snap_distance
  if not is_diameter { return [from, to] }
  along = (to - from).with_length(1.0)
  [along * from.dot(along), Vector {}, along * to.dot(along)]
}

// Evens out the tremble of a hand. A corner's neighbors only pull on it from nearby, so that a
// quick stroke with few corners keeps its shape.
fn smoothed(line: Line) -> Line {
  List.filled_by(line.size, i => {
    if i == 0 or i == line.size - 1 { return line[i] }
    pull = (line[i - 1] + line[i + 1]) / 4.0 - line[i] / 2.0
    line[i] + pull.with_length(min(pull.length(), spacing / 2.0))
  })
}

// Settles the line's last end on a junction, or else runs it straight on until it crosses lead.
fn Guides.carried_on(self, line: Line, others: [Edge]) -> Line {
  (body, tip) = (line[..line.size - 1], line[line.size - 1])
  if tip.length() > radius or (tip == Vector {} and not others.is_empty()) { return line }
  if @junctions.min_by(it => (it - tip).length()) is some(junction)
      and (junction - tip).length() < snap_distance {
    return body + [junction]
  }

  behind = body.last_where(it => (it - tip).length() > spacing / 2.0) else return line
  heading = (tip - behind).with_length(1.0)
  gap = (@edges + others)
      .filter_map(edge => tip.reach(heading, edge))
      .filter(distance => distance > -overshoot)
      .min_by(distance => distance.abs())
    else return line

  // It goes a little too far, to be sure of crossing. The excess is trimmed with other loose ends.
  if gap < -4.0 { line } else { body + [tip + heading * (gap + 8.0)] }
}
