import site
import widgets/tooltips { Tooltips }
import ./commands
import ./hand
import ./studio
import ./views/help { Help }
import ./views/palette { PalettePicker, Swatches }
import ./views/roll { PianoRoll }
import ./views/shelf { Shelf }
import ./views/tools { Tools }
import ./views/transport { Transport }
import ./views/window { RoundWindow }

// The built page works in any folder of a site.
const config = site.Config { base: "./" }

view Page() {
  <main class="nave dark" on.keydown={commands.hear(event)}>
    <header>
      <h1>"Stained Glass " <span>"Without Unisons"</span></h1>
      <p>"Every color is a note, and panes that share an edge never have the same one."</p>
    </header>
    <div class="stage">
      <RoundWindow/>
      <Caption/>
      <PianoRoll/>
    </div>
    <div class="bench">
      <Transport/>
      <Tools/>
      <Swatches/>
      <PalettePicker/>
      <Shelf/>
    </div>
    if commands.shows_help { <Help/> }
    <Tooltips delay={700ms}/>
  </main>
}

// Says what just happened, or else how to use the tool.
view Caption() {
  live text = studio.last_report.text

  <p class="caption" class.refusal={studio.last_report.is_refusal} role="status">
    if @text.is_empty() { {hand.tool.hint} } else { {@text} }
  </p>
}
