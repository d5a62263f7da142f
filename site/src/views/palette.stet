// The palette: its notes, one of which is on the brush, and the keyboard that they're picked from.
import icons { Icon }
import ../commands
import ../edits
import ../hand
import ../player
import ../rules/notes { Note, Scale }
import ../studio

pub view Swatches() {
  <section class="swatches" aria-label="Recolor with">
    <header>
      <h2>"Recolor with"</h2>
      <button
        class="ghost small"
        data-tip="Write each note on its pane"
        aria-pressed={commands.shows_names}
        on.click={commands.run(:name_notes)}
      >
        <Icon name={icons.music}/>"Names"
      </button>
      <button
        class="ghost small"
        data-tip="Color the unlocked panes afresh"
        on.click={edits.shuffle()}
      >
        <Icon name={icons.shuffle}/>"Shuffle"
      </button>
    </header>
    <div class="choices">
      // A swatch keeps the focus when the next verse brings another palette.
      for place, note in studio.glass.palette key place {
        <button
          class="swatch"
          aria-label="Recolor with {note.label}"
          aria-pressed={hand.tool == :recolor and hand.brush == note}
          style.--glass={note.color}
          on.click={commands.run(:choose(note))}
        >
          <span>{note.label}</span>
        </button>
      }
    </div>
  </section>
}

pub view PalettePicker() {
  <section aria-label="Palette">
    <header><h2>"Palette"</h2><small class="muted">"Pick five or six notes"</small></header>
    <div class="piano">
      for note in Note.all key note.name { <PianoKey note={note}/> }
    </div>
    <div class="choices">
      for scale in Scale.all {
        <button
          class="small scale"
          aria-pressed={studio.glass.palette == scale.palette()}
          on.click={edits.retune(scale.palette())}
        >
          {scale.label}
        </button>
      }
    </div>
  </section>
}

view PianoKey(note: Note) {
  <button
    class="plain key"
    class.black={note is :c_sharp | :e_flat | :f_sharp | :a_flat | :b_flat}
    aria-label="{note.label} in the palette"
    aria-pressed={studio.glass.palette.has(note)}
    style.--glass={note.color}
    on.click={
      edits.toggle_note(note)
      player.try_note(note)
    }
  >
    <span>{note.label}</span>
  </button>
}
