// The palette's notes, one of which is on the brush.
import ../hand
import ../studio

pub view PaletteBench() {
  <section aria-label="Notes">
    <header><h2>"Notes"</h2></header>
    <div class="choices">
      for note in studio.glass.palette key note.name {
        <button
          class="swatch"
          aria-label="Recolor with {note.label}"
          aria-pressed={hand.tool == :recolor and hand.brush == note}
          style.--glass={note.color}
          on.click={hand.choose_note(note)}
        >
          <span>{note.label}</span>
        </button>
      }
    </div>
  </section>
}
