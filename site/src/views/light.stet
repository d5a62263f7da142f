// The sunbeam, and the glow of the panes that it's sounding.
import ../audio/synth { loudness }
import ../player
import ../studio
import ./frame { view_box }

pub view Glow() {
  <div class="dusk" class.fallen={player.is_lit}></div>
  <svg viewBox={view_box} aria-hidden="true">
    for tone in player.chord key tone.pane {
      outline = frame.outlines.get(tone.pane) else continue
      note = studio.glass.notes.get(tone.pane) else continue
      <g
        class="lit"
        data-note={note.label}
        data-width={tone.width}
        opacity={min(1.0, 0.3 + 1.1 * loudness(tone.width)).to_fixed(2)}
      >
        <path d={outline} fill={note.color}/>
        <path d={outline} fill="url(#blaze)"/>
      </g>
    }
    <radialGradient id="blaze" r="0.65">
      <stop offset="0" stop-color="#fffbe8" stop-opacity="0.8"/>
      <stop offset="1" stop-color="#fffbe8" stop-opacity="0"/>
    </radialGradient>
  </svg>
}

pub view Sunbeam() {
  <div class="beam" class.shining={player.is_lit} style.rotate="{player.turns.round_to(4)}turn">
    <div class="ray"></div>
    <div class="sun"></div>
  </div>
}
