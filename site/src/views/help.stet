import widgets/dialog
import widgets/shortcuts
import ../commands

pub view Help() {
  <dialog.Dialog class="help" aria-label="How it works" on.close={commands.run(:help)}>
    <header>
      <h2>"How it works"</h2>
      <button on.click={commands.run(:help)}>"Close"</button>
    </header>
    <p>
      <strong>"The lead is the rhythm. "</strong>
      "The beam sounds every pane that it touches, louder where more of it lies on the pane. "
      "Glass near the middle is low, and glass near the rim is high. "
      "The strip below the window is one turn, unrolled. Drag along it to hold the beam."
    </p>
    <p>
      <strong>"The colors are the tune. "</strong>
      "Panes that share an edge never have the same note, though panes that meet at a point may. "
      "So when you turn a C into a G, any G beside it becomes a C, and so on down the chain."
    </p>
    <p>
      <strong>"A lock keeps a note. "</strong>
      "A swap that would alter a locked pane is refused, and you're shown its chain."
    </p>
    <p>
      <strong>"Copies repeat a recoloring. "</strong>
      "Recolor has its own Copies and Mirror, apart from those for drawing and erasing. "
      "A click picks the pane under the pointer and under each copy of that spot, "
      "and gives them all the note in one step. Hover to see their chains first. "
      "If a padlock is in the way, or one picked pane would take the note from another, "
      "nothing changes, and you're shown why."
    </p>
    <p>
      <strong>"Verses make a piece. "</strong>
      "A window has up to eight, which play in order for one turn each. "
      "Choose a picture below the strip to see and hear that verse. Add verse copies it, "
      "Earlier and Later move it, and Remove takes it out. "
      "Recolor, Shuffle and Palette change only that verse, but the lead and the padlocks are shared. "
      "Repeat this verse stays on it while you work, and Save sound records every verse once."
    </p>
    <h3>"Keys"</h3>
    <p>
      "On the window, the arrows move a pointer, finely with Shift. "
      "Enter clicks, or starts and ends a line. "
      "On the strip, the arrows move the beam, and holding Space holds it on one chord. "
      "On the verses' pictures, the arrows choose a verse."
    </p>
    <shortcuts.Sheet class="keys" commands={commands.all}/>
  </dialog.Dialog>
}
