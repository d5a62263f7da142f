// One turn of the beam, unrolled from left to right. A recoloring slides ribbons up and down it,
// and never sideways.
import ../geometry/sweep { step_at, steps_per_turn }
import ../hand
import ../player
import ../rules/score { pitch_count, pitch_of }
import ../studio
import ./ribbons { ribbon_paths }

const nudges_per_turn = 48.0
const semitone = 3
const margin = 10
const height = 2 * margin + semitone * (pitch_count - 1)

live layout = studio.glass.layout
live ribbons = ribbon_paths(@layout.value)
live degrees = step_at(player.turns) * 360 / steps_per_turn

fn height_of(pitch: Int) -> Int { height - margin - semitone * pitch }

fn drag_beam(event: PointerEvent) {
  if player.grips.has(:pointer) {
    player.place_beam((event.x / event.width).clamp(0.0, 0.9999))
  }
}

// Adding up fractions of a turn would leave the beam a hair short, and so on the chord before.
fn nudge_beam(nudges: F64) {
  place = (player.turns * nudges_per_turn).round_to(6) + nudges
  player.place_beam(place.floor_mod(nudges_per_turn) / nudges_per_turn)
}

pub view PianoRoll() {
  // A key that's let go in another tab or program is never reported.
  task let_go_on_leaving {
    run while player.grips.has(:space_bar)

    await Window.wait_for(["blur", "visibilitychange"])
    player.let_go_of_beam(:space_bar)
  }

  <div
    class="roll"
    role="slider"
    tabindex="0"
    aria-label="The beam's place in the music"
    data-tip="One turn, with high notes at the top. Drag, or hold Space, to hold the beam."
    aria-valuemin="0"
    aria-valuemax="359"
    aria-valuenow={@degrees}
    on.pointerdown={
      if event.button != 0 { return }
      player.hold_beam(:pointer)
      drag_beam(event)
    }
    on.pointermove={drag_beam(event)}
    on.pointerup={player.let_go_of_beam(:pointer)}
    on.pointercancel={player.let_go_of_beam(:pointer)}
    on.keydown={
      if event.key != " " { return }
      event.prevent_default()
      player.hold_beam(:space_bar)
    }
    on.keyup={if event.key == " " { player.let_go_of_beam(:space_bar) }}
    on.blur={player.let_go_of_beam(:space_bar)}
    on.keydown.left.prevent={nudge_beam(-1.0)}
    on.keydown.right.prevent={nudge_beam(1.0)}
  >
    <Ribbons/>
    <div class="playhead" style.translate="{(100.0 * player.turns).round_to(2)}% 0"></div>
  </div>
}

view Ribbons() {
  <svg viewBox="0 0 {steps_per_turn} {height}" preserveAspectRatio="none" aria-hidden="true">
    for pane, note in studio.glass.notes key pane {
      <path
        class="ribbon"
        class.hovered={hand.hovered_pane == pane}
        data-pane={pane}
        d={@ribbons.get(pane)}
        fill={note.color}
        style.translate="0 {height_of(pitch_of(studio.glass, pane))}px"
        key={@ribbons.get(pane)}
      />
    }
  </svg>
}
