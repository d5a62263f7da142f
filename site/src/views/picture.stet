// A small picture of one verse, with a shape for each note and not for each pane.
import ../rules/notes { Note }

pub view Picture(outlines: [Text], notes: [Note]) {
  <svg viewBox="-1030 -1030 2060 2060" aria-hidden="true">
    for note, outline in outlines_by_note(outlines, notes) key note.name {
      <path d={outline} fill={note.color}/>
    }
  </svg>
}

// A damaged window may have too few notes.
fn outlines_by_note(outlines: [Text], notes: [Note]) -> Map<Note, Text> {
  var joined = Map<Note, Text>()
  for pane, outline in outlines {
    if notes.get(pane) is some(note) { joined.get_or_insert(note, "").add(outline) }
  }

  joined
}
