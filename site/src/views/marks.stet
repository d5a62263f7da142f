// What's drawn over the glass to explain it: chains, padlocks, and what the tool is about to do.
import ../commands
import ../hand
import ../rules/glass { Swap }
import ../studio
import ./frame
import ./paths { path_along, path_through }

// The swap that a click would make.
live preview = preview_at(hand.hovered_pane)

fn preview_at(hovered: Int?) -> Swap? {
  pane = try hovered
  if hand.tool != :recolor or studio.glass.notes[pane] == hand.brush { return none }
  studio.glass.plan_swap(pane, hand.brush)
}

pub view Marks() {
  if hand.hovered_pane is some(pane) and hand.tool is :recolor | :lock {
    <path class="hovered" d={frame.outlines.get(pane)}/>
  }
  if @preview is some(swap) {
    <g class="preview" class.blocked={swap.is_refused()}><ChainMarks swap={swap}/></g>
  }
  if studio.last_report.swap is some(swap) {
    <g key={studio.report_number} class={if swap.is_refused() { "refused" } else { "swapped" }}>
      <ChainMarks swap={swap}/>
    </g>
  }
  if commands.shows_names { <Names/> }
  for pane in studio.glass.locked_panes() { <Padlock pane={pane}/> }
  <Sketch/>
}

view Sketch() {
  live path = hand.sketch.map(line => path_through(line)).join("")

  if not @path.is_empty() {
    <path class="sketch-shadow" d={@path}/>
    <path class="sketch" d={@path}/>
  }
  if not hand.doomed_leads.is_empty() { <path class="doomed" d={path_along(hand.doomed_leads)}/> }
}

// The veil is the whole window with the chain's panes cut out of it.
view ChainMarks(swap: Swap) {
  live members = swap.chain.panes.filter_map(pane => frame.outlines.get(pane)).join("")

  <path class="veil" d="{frame.rim_path}{@members}"/>
  for pane in swap.chain.panes {
    <path class="member" data-pane={pane} d={frame.outlines.get(pane)}/>
  }
}

// A locked pane's name goes below its padlock.
view Names() {
  for pane, note in studio.glass.notes key pane {
    heart = studio.glass.layout.hearts.get(pane) else continue
    <text class="name" x={heart.x} y={heart.y + (if studio.glass.locks[pane] { 66 } else { 0 })}>
      {note.label}
    </text>
  }
}

view Padlock(pane: Int) {
  heart = studio.glass.layout.hearts.get(pane) else return

  <g transform="translate({heart.x} {heart.y})">
    <g class="padlock" class.blocker={studio.last_report.blockers.has(pane)} data-pane={pane}>
      <circle r="38"/>
      <path d="M-11 -3v-8a11 11 0 0 1 22 0v8"/>
      <rect x="-18" y="-4" width="36" height="26" rx="5"/>
    </g>
  </g>
}
