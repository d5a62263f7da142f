// The round window. It's a stack of pictures, so that what moves doesn't repaint what stands still.
import ../studio
import ./frame { view_box }
import ./light { Glow, Sunbeam }

pub view RoundWindow() {
  <div class="window">
    <Panes/>
    <Glow/>
    <Grain/>
    <Lead/>
    <Sunbeam/>
  </div>
}

view Panes() {
  <svg viewBox={view_box} aria-hidden="true">
    <radialGradient id="thickness" r="0.75">
      <stop offset="0" stop-color="#fff" stop-opacity="0.22"/>
      <stop offset="0.45" stop-color="#fff" stop-opacity="0"/>
      <stop offset="1" stop-color="#10031c" stop-opacity="0.4"/>
    </radialGradient>
    for pane, note in studio.glass.notes key pane {
      outline = frame.outlines.get(pane) else continue
      <path class="pane" d={outline} data-note={note.label} fill={note.color}/>
      <path d={outline} fill="url(#thickness)"/>
    }
  </svg>
}

// The ripples of hand-rolled glass.
view Grain() {
  <svg class="grain" viewBox={view_box} aria-hidden="true">
    <filter id="ripples" x="0" y="0" width="1" height="1" color-interpolation-filters="sRGB">
      <feTurbulence type="fractalNoise" baseFrequency="0.008 0.014" numOctaves="3" seed="7"/>
      <feColorMatrix values="1.4 0 0 0 -0.2  1.4 0 0 0 -0.2  1.4 0 0 0 -0.2  0 0 0 0 1"/>
      <feComposite in2="SourceGraphic" operator="in"/>
    </filter>
    <circle r="1000" filter="url(#ripples)"/>
  </svg>
}

view Lead() {
  <svg class="leading" viewBox={view_box} aria-hidden="true">
    <path class="lead-shadow" d={frame.lead_path}/>
    <path class="lead" d={frame.lead_path}/>
    <path class="lead-shine" d={frame.lead_path}/>
    <circle class="stone" r="1048"/>
    <circle class="stone-joints" r="1048" pathLength="24"/>
    <circle class="stone-lip" r="1002"/>
  </svg>
}
