// The tool that's in hand, and what the pointer is doing with it.
import ./edits
import ./geometry/aiming { leads_near, panes_under }
import ./geometry/curves { Line }
import ./geometry/grid { Edge }
import ./geometry/leadwork { radius }
import ./geometry/stroke { Guides, Shape, lines_from }
import ./geometry/symmetry { Symmetry }
import ./geometry/vector { Vector }
import ./report { Report }
import ./rules/notes { Note }
import ./studio

pub table Tool | label: Str | shape: Shape? | hint: Str {
  recolor      | "Recolor"  | none          | "Click a pane to give it the chosen note. Its chain swaps along with it."
  lock         | "Lock"     | none          | "Click a pane to lock its note, or to unlock it."
  freehand     | "Freehand" | :freehand     | "Drag across the glass. Each end runs on until it meets lead."
  straight     | "Straight" | :straight     | "Drag a straight line. Each end runs on until it meets lead."
  ring         | "Ring"     | :ring         | "Drag from the middle of a ring to its edge."
  erase        | "Erase"    | none          | "Click a lead line to take it out and join its panes."
}

// A press that moves further than this before it's let go isn't a click.
const click_slack = 70.0

// `trail` has places that the pointer has passed since it was pressed.
data Gesture { pointer_id: Int, trail: List<Vector> }

pub var tool = Tool.recolor
var lead_symmetry = Symmetry { copies: 6 }
var recolor_symmetry = Symmetry {}
pub var pointer: Vector? = none
var gesture: Gesture? = none
var chosen_note = Note.c

// The note that recoloring gives. The one that was chosen may have left the palette since.
pub live brush = if studio.glass.palette.has(@chosen_note) {
  @chosen_note
} else {
  studio.glass.palette[0]
}

pub live symmetry = if @tool == :recolor { @recolor_symmetry } else { @lead_symmetry }

pub live hovered_pane = pane_under(@pointer)

// The panes that a click would recolor.
pub live picked_panes: List<Int> = if @tool == :recolor and @pointer is some(spot) {
  panes_under(studio.glass.layout.value, spot, @symmetry)
} else {
  []
}

live lead = studio.glass.layout.leadwork
live guides = Guides(@lead)

// What letting go would draw, and what a click would erase.
pub live sketch = sketch_of(@gesture, @pointer)
pub live doomed_leads = @lead.stretches_through(@aimed_leads)

live aimed_leads: List<Edge> = if @tool == :erase and @pointer is some(spot) {
  leads_near(@lead, spot, @symmetry)
} else {
  []
}

fn pane_under(spot: Vector?) -> Int? { studio.glass.layout.pane_at((try spot).nearest_point()) }

fn sketch_of(held: Gesture?, spot: Vector?) -> List<Line> {
  (some(Gesture { trail, .. }), some(end), some(shape)) = (held, spot, @tool.shape) else return []
  lines_from(trail + [end], shape, @symmetry, @guides)
}

pub fn pick_up(tool: Tool) {
  @tool = tool
  cancel()
  studio.tell(Report {})
}

pub fn choose_note(note: Note) {
  @chosen_note = note
  pick_up(:recolor)
}

pub fn set_symmetry(symmetry: Symmetry) {
  if @tool == :recolor { @recolor_symmetry = symmetry } else { @lead_symmetry = symmetry }
}

// A second finger is ignored until the first one lifts.
fn is_other(pointer_id: Int) -> Bool {
  @gesture is some(gesture) and gesture.pointer_id != pointer_id
}

pub fn press(pointer_id: Int, spot: Vector) {
  drop_keyboard_line()
  if is_other(pointer_id) { return }
  @pointer = spot
  @gesture = Gesture { pointer_id, trail: [spot] }
}

pub fn move_to(pointer_id: Int, spot: Vector) {
  if is_other(pointer_id) { return }
  @pointer = spot
  if edit @gesture is some(gesture)
      and (spot - gesture.trail[gesture.trail.size - 1]).length() >= stroke.spacing {
    gesture.trail.push(spot)
  }
}

pub fn release(pointer_id: Int, spot: Vector) {
  claim if old @tool == :recolor { edits.only_recolors(old studio.opened, studio.opened) }

  if is_other(pointer_id) { return }
  @pointer = spot
  finished = @gesture.take() else return
  if @tool.shape is not none {
    draw(sketch_of(finished, spot))
  } else if (spot - finished.trail[0]).length() <= click_slack {
    click()
  }
}

fn draw(lines: [Line]) {
  if lines.is_empty() { studio.tell(Report {}) } else { edits.add_lead(lines) }
}

fn click() {
  match (@tool, @hovered_pane) {
    (:recolor, some(_)) => edits.recolor(@picked_panes, @brush)
    (:lock, some(pane)) => edits.toggle_lock(pane)
    (:erase, _) => edits.remove_lead(@doomed_leads)
    else => studio.tell(Report {})
  }
}

pub fn cancel() { @gesture = none }

pub fn leave() {
  if @gesture is none { @pointer = none }
}

// The arrow keys move a pointer of their own, and Enter stands in for its button.
const keyboard_id = -1

pub fn nudge(offset: Vector) {
  spot = (@pointer else Vector {}) + offset
  move_to(keyboard_id, spot.with_length(min(spot.length(), radius + 20.0)))
}

// One press clicks, but a line takes two: one where it starts, and one where it ends.
pub fn press_enter() {
  spot = @pointer else Vector {}
  is_starting = @gesture is none
  if is_starting { press(keyboard_id, spot) }
  if not is_starting or @tool.shape is none { release(keyboard_id, spot) }
}

// Nothing lets go of the keyboard's line, so it's dropped when the person turns to something else.
pub fn drop_keyboard_line() {
  if not is_other(keyboard_id) { cancel() }
}
