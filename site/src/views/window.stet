// The round window. It's a stack of pictures, so that what moves doesn't repaint what stands still.
import ../geometry/vector { Vector }
import ../hand
import ../rules/glass { Swap }
import ../studio
import ./frame { reach, view_box }
import ./light { Glow, Sunbeam }
import ./marks { Marks }

pub view RoundWindow() {
  <div class="window">
    <Panes/>
    <Glow/>
    <Grain/>
    <Lead/>
    <Sunbeam/>
    <Surface/>
  </div>
}

// The top picture, which takes the pointer.
view Surface() {
  <svg
    class="surface"
    class.drawing={hand.tool.shape is not none}
    viewBox={view_box}
    role="application"
    tabindex="0"
    aria-label="The window. The arrows move a pointer, and Enter uses the tool."
    on.keydown={steer(event)}
    on.blur={
      hand.drop_keyboard_line()
      hand.leave()
    }
    on.pointerdown={if event.button == 0 { hand.press(event.id, spot_of(event)) }}
    on.pointermove={hand.move_to(event.id, spot_of(event))}
    on.pointerup={hand.release(event.id, spot_of(event))}
    on.pointercancel={hand.cancel()}
    on.pointerleave={hand.leave()}
  >
    <Marks/>
    if hand.pointer is some(spot) { <circle class="cursor" cx={spot.x} cy={spot.y} r="16"/> }
  </svg>
}

fn steer(key: KeyEvent) {
  stride = if key.shift { 10.0 } else { 50.0 }
  match key.key {
    "ArrowLeft" => hand.nudge(Vector { x: -stride })
    "ArrowRight" => hand.nudge(Vector { x: stride })
    "ArrowUp" => hand.nudge(Vector { y: -stride })
    "ArrowDown" => hand.nudge(Vector { y: stride })
    "Enter" => if not key.repeat { hand.press_enter() }
    else => return
  }

  key.prevent_default()
}

fn spot_of(event: PointerEvent) -> Vector {
  Vector { x: event.x, y: event.y } * (2.0 * reach / event.width) - reach
}

// How far along the last chains each of their panes was, so that a swap can be seen to travel.
live ripple = distances_along(studio.last_report.swaps)

fn distances_along(swaps: [Swap]) -> Map<Int, Int> {
  var distances = Map<Int, Int>()
  for Swap { chain, .. } in swaps {
    for i, distance in chain.distances() { distances[chain.panes[i]] = distance }
  }

  distances
}

view Panes() {
  <svg viewBox={view_box} aria-hidden="true">
    <radialGradient id="thickness" r="0.75">
      <stop offset="0" stop-color="#fff" stop-opacity="0.22"/>
      <stop offset="0.45" stop-color="#fff" stop-opacity="0"/>
      <stop offset="1" stop-color="#10031c" stop-opacity="0.4"/>
    </radialGradient>
    for pane, note in studio.glass.notes key pane {
      outline = frame.outlines.get(pane) else continue
      <path
        class="pane"
        data-pane={pane}
        class.rippling={@ripple.has(pane)}
        d={outline}
        data-note={note.label}
        fill={note.color}
        style.transition-delay="{70 * (@ripple.get(pane) else 0)}ms"
      />
      <path d={outline} fill="url(#thickness)"/>
    }
  </svg>
}

// The ripples of hand-rolled glass.
view Grain() {
  <svg class="grain" viewBox={view_box} aria-hidden="true">
    <filter id="ripples" x="0" y="0" width="1" height="1" color-interpolation-filters="sRGB">
      <feTurbulence type="fractalNoise" baseFrequency="0.008 0.014" numOctaves="3" seed="7"/>
      <feColorMatrix values="1.4 0 0 0 -0.2  1.4 0 0 0 -0.2  1.4 0 0 0 -0.2  0 0 0 0 1"/>
      <feComposite in2="SourceGraphic" operator="in"/>
    </filter>
    <circle r="1000" filter="url(#ripples)"/>
  </svg>
}

view Lead() {
  <svg class="leading" viewBox={view_box} aria-hidden="true">
    <path class="lead-shadow" d={frame.lead_path}/>
    <path class="lead" d={frame.lead_path}/>
    <path class="lead-shine" d={frame.lead_path}/>
    <circle class="stone" r="1048"/>
    <circle class="stone-joints" r="1048" pathLength="24"/>
    <circle class="stone-lip" r="1002"/>
  </svg>
}
