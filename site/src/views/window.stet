// The round window. It's a stack of pictures, so that what moves doesn't repaint what stands still.
import ../studio
import ./paths { path_along }

// The pictures reach this far from the center, which leaves room for the stone.
const reach = 1100.0
const view_box = "{-reach} {-reach} {2.0 * reach} {2.0 * reach}"

live layout = studio.glass.layout
live outlines = @layout.panes.map(pane => path_along(pane.edges))

pub view RoundWindow() {
  <div class="window">
    <Panes/>
    <Grain/>
    <Lead/>
  </div>
}

view Panes() {
  <svg viewBox={view_box} aria-hidden="true">
    <radialGradient id="thickness" r="0.75">
      <stop offset="0" stop-color="#fff" stop-opacity="0.22"/>
      <stop offset="0.45" stop-color="#fff" stop-opacity="0"/>
      <stop offset="1" stop-color="#10031c" stop-opacity="0.4"/>
    </radialGradient>
    for pane, note in studio.glass.notes key pane {
      outline = @outlines.get(pane) else continue
      <path class="pane" d={outline} data-note={note.label} fill={note.color}/>
      <path d={outline} fill="url(#thickness)"/>
    }
  </svg>
}

// The ripples of hand-rolled glass.
view Grain() {
  <svg class="grain" viewBox={view_box} aria-hidden="true">
    <filter id="ripples" x="0" y="0" width="1" height="1" color-interpolation-filters="sRGB">
      <feTurbulence type="fractalNoise" baseFrequency="0.008 0.014" numOctaves="3" seed="7"/>
      <feColorMatrix values="1.4 0 0 0 -0.2  1.4 0 0 0 -0.2  1.4 0 0 0 -0.2  0 0 0 0 1"/>
      <feComposite in2="SourceGraphic" operator="in"/>
    </filter>
    <circle r="1000" filter="url(#ripples)"/>
  </svg>
}

view Lead() {
  live path = path_along(@layout.leadwork.leads)

  <svg class="leading" viewBox={view_box} aria-hidden="true">
    <path class="lead-shadow" d={@path}/>
    <path class="lead" d={@path}/>
    <path class="lead-shine" d={@path}/>
    <circle class="stone" r="1048"/>
    <circle class="stone-joints" r="1048" pathLength="24"/>
    <circle class="stone-lip" r="1002"/>
  </svg>
}
