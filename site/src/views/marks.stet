// What's drawn over the glass to explain it: chains, padlocks, and what the tool is about to do.
import ../commands
import ../hand
import ../rules/glass { Swap }
import ../rules/recoloring { Recoloring, recolor_all }
import ../studio
import ./frame
import ./paths { path_along, path_through }

// The swaps that a click would make, which are tried on a copy.
live preview = preview_of(hand.picked_panes)

fn preview_of(picked: [Int]) -> Recoloring {
  var trial = copy studio.glass
  recolor_all(edit trial, picked, hand.brush)
}

pub view Marks() {
  if hand.hovered_pane is some(pane) and hand.tool == :lock {
    <path class="hovered" data-pane={pane} d={frame.outlines.get(pane)}/>
  }
  for pane in hand.picked_panes {
    <path class="hovered" data-pane={pane} d={frame.outlines.get(pane)}/>
  }
  if not @preview.swaps.is_empty() {
    <g class="preview" class.blocked={@preview.is_refused()}>
      <ChainMarks swaps={@preview.swaps}/>
    </g>
  }

  news = studio.last_report

  if news.marks_recoloring() {
    <g key={studio.report_number} class={if news.is_refusal { "refused" } else { "swapped" }}>
      <ChainMarks swaps={news.swaps} clashes={news.clashes}/>
    </g>
  }
  if news.altered.get(studio.showing) is some(panes) and not panes.is_empty() {
    <g class="altered"><Spotlight panes={panes}/></g>
  }
  if commands.shows_names { <Names/> }
  for pane in studio.glass.locked_panes() { <Padlock pane={pane}/> }
  <Sketch/>
}

view Sketch() {
  live path = hand.sketch.map(line => path_through(line)).join("")

  if not @path.is_empty() {
    <path class="sketch-shadow" d={@path}/>
    <path class="sketch" d={@path}/>
  }
  if not hand.doomed_leads.is_empty() { <path class="doomed" d={path_along(hand.doomed_leads)}/> }
}

// Chains may overlap, and a pane that was cut out of the veil twice would be veiled again.
view ChainMarks(swaps: [Swap], clashes: [Int] = []) {
  live panes = Set.of(swaps.flat_map(swap => swap.chain.panes) + clashes).into_list()

  <Spotlight panes={@panes}/>
  for pane in clashes { <Cross pane={pane}/> }
}

// The veil is the whole window with the marked panes cut out of it.
view Spotlight(panes: [Int]) {
  live members = panes.filter_map(pane => frame.outlines.get(pane)).join("")

  <path class="veil" d="{frame.rim_path}{@members}"/>
  for pane in panes {
    <path class="member" data-pane={pane} d={frame.outlines.get(pane)}/>
  }
}

view Cross(pane: Int) {
  heart = studio.glass.layout.hearts.get(pane) else return

  <g class="clash" data-pane={pane} transform="translate({heart.x} {heart.y})">
    <circle r="38"/>
    <path d="M-15 -15L15 15M15 -15L-15 15"/>
  </g>
}

// A pane's name goes below its padlock or its cross.
view Names() {
  for pane, note in studio.glass.notes key pane {
    heart = studio.glass.layout.hearts.get(pane) else continue
    has_badge = studio.glass.locks[pane] or studio.last_report.clashes.has(pane)
    <text class="name" x={heart.x} y={heart.y + (if has_badge { 66 } else { 0 })}>
      {note.label}
    </text>
  }
}

view Padlock(pane: Int) {
  heart = studio.glass.layout.hearts.get(pane) else return

  <g transform="translate({heart.x} {heart.y})">
    <g class="padlock" class.blocker={studio.last_report.blockers.has(pane)} data-pane={pane}>
      <circle r="38"/>
      <path d="M-11 -3v-8a11 11 0 0 1 22 0v8"/>
      <rect x="-18" y="-4" width="36" height="26" rx="5"/>
    </g>
  </g>
}
