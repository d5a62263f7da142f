// The controls that start the beam and set its speed.
import icons { Icon }
import ../player
import ../speaker

pub view Transport() {
  <section class="playback" aria-label="Sunbeam">
    <div class="transport">
      <button class="primary" on.click={player.play_or_pause()}>
        <Icon name={if player.is_playing { icons.pause } else { icons.play }}/>
        if player.is_playing { "Pause" } else { "Let the sun in" }
      </button>
      <label>
        <span>"{player.turns_a_minute.with_noun("turn", "turns")} a minute"</span>
        // A drag that ends where it began sends no change event.
        <input
          type="range"
          aria-label="Turns a minute"
          min="1"
          max="12"
          value={player.turns_a_minute}
          on.input={player.try_speed(value)}
          on.change={player.keep_speed()}
          on.pointerup={player.keep_speed()}
          on.pointercancel={player.keep_speed()}
        />
      </label>
    </div>
    if speaker.has_failed {
      <p class="alert warning" role="alert">
        "The sound couldn't start. It needs Web Audio, and a page that's served over https."
      </p>
    }
  </section>
}
