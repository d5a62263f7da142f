// The tool that's in hand, and what the pointer is doing with it.
import ./geometry/vector { Vector }
import ./report { Report }
import ./rules/notes { Note }
import ./studio

pub table Tool | label: Str | hint: Str {
  recolor      | "Recolor"  | "Click a pane to give it the chosen note. Its chain swaps along with it."
  lock         | "Lock"     | "Click a pane to lock its note, or to unlock it."
}

// A press that moves further than this before it's let go isn't a click.
const click_slack = 70.0

// `trail` has the places that the pointer has been since it was pressed.
data Gesture { pointer_id: Int, trail: List<Vector> }

pub var tool = Tool.recolor
pub var pointer: Vector? = none
var gesture: Gesture? = none
var chosen_note = Note.c

// The note that recoloring gives. The one that was chosen may have left the palette since.
pub live brush = if studio.glass.palette.has(@chosen_note) {
  @chosen_note
} else {
  studio.glass.palette[0]
}

pub live hovered_pane = pane_under(@pointer)

fn pane_under(spot: Vector?) -> Int? { studio.glass.layout.pane_at((try spot).nearest_point()) }

pub fn pick_up(tool: Tool) {
  @tool = tool
  cancel()
  studio.tell(Report {})
}

pub fn choose_note(note: Note) {
  @chosen_note = note
  pick_up(:recolor)
}

// A second finger is ignored until the first one lifts.
fn is_other(pointer_id: Int) -> Bool {
  @gesture is some(gesture) and gesture.pointer_id != pointer_id
}

pub fn press(pointer_id: Int, spot: Vector) {
  if is_other(pointer_id) { return }
  @pointer = spot
  @gesture = Gesture { pointer_id, trail: [spot] }
}

pub fn move_to(pointer_id: Int, spot: Vector) {
  if is_other(pointer_id) { return }
  @pointer = spot
  if edit @gesture is some(gesture) { gesture.trail.push(spot) }
}

pub fn release(pointer_id: Int, spot: Vector) {
  if is_other(pointer_id) { return }
  move_to(pointer_id, spot)
  finished = @gesture.take() else return
  if (spot - finished.trail[0]).length() <= click_slack { click(spot) }
}

fn click(spot: Vector) {
  pane = pane_under(spot) else return
  match @tool {
    :recolor => studio.recolor(pane, @brush)
    :lock => studio.toggle_lock(pane)
  }
}

pub fn cancel() { @gesture = none }

pub fn leave() {
  if @gesture is none { @pointer = none }
}
