// One's earlier windows, as small pictures.
import icons { Icon }
import ../earlier
import ../keeping
import ../rules/code { Parts, read_parts }
import ../rules/notes { Note }
import ./paths { path_along }

pub view EarlierWindows() {
  // The pictures that are out of sight are drawn one to a frame, so that the page opens promptly.
  var pictures_due = 12

  task draw_the_rest {
    run while @pictures_due <= earlier.codes.size

    loop {
      _ = await Window.next_frame()
      @pictures_due += 1
    }
  }

  <section aria-label="Your earlier windows">
    <header><h2>"Your earlier windows"</h2></header>
    <ul class="gallery" tabindex="-1">
      for i, text in earlier.codes key text {
        <EarlierWindow text={text} place={i + 1} has_picture={i < @pictures_due}/>
      }
    </ul>
  </section>
}

// Each opens as any link does, so going back to one sets the latest aside in its turn.
view EarlierWindow(text: Str, place: Int, has_picture: Bool) {
  live parts = read_parts(text)
  live size = @parts?.notes.size.with_noun("pane", "panes") else "damaged"

  <li class.in-question={keeping.ask_to_remove.running_for(text)}>
    <a href="#{text}" aria-label="Window {place}, {@size}">
      if has_picture and @parts is some(parts) { <Picture parts={parts}/> }
    </a>
    <button
      class="remove"
      aria-label="Remove window {place}, {@size}"
      on.click={keeping.ask_to_remove(text, "window {place} ({@size})")}
    >
      <Icon name={icons.x}/>
    </button>
  </li>
}

view Picture(parts: Parts) {
  <svg viewBox="-1030 -1030 2060 2060" aria-hidden="true">
    for note, outline in outlines_by_note(parts) key note.name {
      <path d={outline} fill={note.color}/>
    }
  </svg>
}

fn outlines_by_note(parts: Parts) -> Map<Note, Text> {
  var outlines = Map<Note, Text>()
  for i, pane in parts.panes() {
    if parts.notes.get(i) is some(note) {
      outlines.get_or_insert(note, "").add(path_along(pane.edges))
    }
  }

  outlines
}
