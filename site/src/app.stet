import site
import widgets/dialog
import widgets/tooltips { Tooltips }
import ./commands
import ./earlier
import ./edits
import ./hand
import ./keeping
import ./player
import ./speaker { BrowserSpeaker, Speaker }
import ./studio
import ./views/help { Help }
import ./views/palette { PalettePicker, Swatches }
import ./views/roll { PianoRoll }
import ./views/shelf { Shelf }
import ./views/tools { Tools }
import ./views/transport { Transport }
import ./views/verses { Verses }
import ./views/window { RoundWindow }

// The built page works in any folder of a site.
const config = site.Config { base: "./" }

with Speaker = BrowserSpeaker {}

// Only these give the synthesizer orders, and each claims what it sends.
claim never uses Speaker.send except [
  player.aim,
  player.send_score,
  player.send_verse,
  player.try_note,
]

// Only the beam's own controls move, start or stop it, so no change to the window does.
claim never uses player.place_beam except [roll.PianoRoll]
claim never uses player.hold_beam except [roll.PianoRoll]
claim never uses player.let_go_of_beam except [roll.PianoRoll]
claim never uses player.try_speed except [transport.Transport]
claim never uses edits.set_speed except [transport.Transport]
claim never uses player.play_or_pause except [transport.Transport, commands.run]

// The beam is brought up to the clock at each frame, and before another tab's window is shown.
claim never uses player.catch_up except [player.move_beam, keeping.follow_other_tab]

// So holding, dragging or nudging the beam never changes the verse.
claim never uses studio.show_verse except [verses.Verses, player.catch_up]

// A link, Undo, Redo or another tab replaces the window only through keeping.stet, which sets aside
// what would be lost.
claim never uses studio.show_link except [keeping.look_at]
claim never uses studio.leave_link except [keeping.close_link]
claim never uses studio.step except [keeping.undo, keeping.redo]
claim never uses studio.follow except [keeping.follow_other_tab]

// Only these write to storage, and only the action that asks first takes a window off the list.
claim never uses earlier.remove except [earlier.ask_to_remove]
claim never uses Storage.set except [earlier.add, earlier.remove, keeping.save_edits]

view Page() {
  <main class="nave dark" on.keydown={commands.hear(event)}>
    <header>
      <h1>"Stained Glass " <span>"Without Unisons"</span></h1>
      <p>"Every color is a note, and panes that share an edge never have the same one."</p>
    </header>
    <div class="stage">
      <RoundWindow/>
      <Caption/>
      <Verses><PianoRoll/></Verses>
    </div>
    <div class="bench">
      <Transport/>
      <Tools/>
      <Swatches/>
      <PalettePicker/>
      <Shelf/>
    </div>
    if commands.shows_help { <Help/> }
    <dialog.ConfirmDialog/>
    <Tooltips delay={700ms}/>
  </main>
}

// Says what just happened, or else how to use the tool.
view Caption() {
  live text = studio.last_report.text

  <p class="caption" class.refusal={studio.last_report.is_refusal} role="status">
    if @text.is_empty() { {hand.tool.hint} } else { {@text} }
  </p>
  if keeping.unreadable is some(place) {
    <p class="alert warning" role="alert">
      "Your saved window couldn't be read. "
      match place {
        :still_saved => "It will be kept under Your earlier windows before anything replaces it."
        :listed => "It was put under Your earlier windows."
      }
    </p>
  }
  if keeping.is_unable_to_save {
    <p class="alert warning" role="alert">
      "The browser has no room to keep your last window, so the page couldn't save this one over it."
    </p>
  }
}
