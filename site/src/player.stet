// The sunbeam: where it is, and whether it's shining.
import ./audio/synth { Beam }
import ./edits
import ./geometry/sweep { step_at }
import ./rules/notes { Note }
import ./rules/piece { Speed }
import ./rules/score { Tone, score_of }
import ./speaker { Speaker }
import ./studio

pub var is_playing = false
pub var repeats_verse = false
pub var turns = 0.0
var last_moved = Clock.monotonic()

// The slider's speed is heard while it's dragged, and becomes the window's when it's let go.
var tried_speed: Speed? = none
pub live turns_a_minute: Speed = @tried_speed else studio.piece.speed

// While someone holds the beam, it stands still and shines. It's held until each grip has let go.
pub type Grip = pointer | space_bar

pub var grips = Set<Grip>()

var has_speaker = false

live is_held = not @grips.is_empty()
pub live is_lit = @is_playing or @is_held
pub live score = score_of(studio.piece)
live step = step_at(@turns)
pub live chord: List<Tone> = if @is_lit { @score.chord_at(studio.showing, @step) } else { [] }
live speed = if @is_playing and not @is_held { F64(@turns_a_minute) / 60.0 } else { 0.0 }

live beam = Beam {
  turns: @turns,
  speed: @speed,
  is_lit: @is_lit,
  verse: studio.showing,
  repeats_verse: @repeats_verse,
}

pub fn play_or_pause() {
  Speaker.switch_on()
  @is_playing = not @is_playing
}

pub fn toggle_repeat() { @repeats_verse = not @repeats_verse }

pub fn try_speed(turns_a_minute: Speed) { @tried_speed = turns_a_minute }

pub fn keep_speed() {
  if @tried_speed.take() is some(tried) { edits.set_speed(tried) }
}

pub fn hold_beam(grip: Grip) {
  Speaker.switch_on()
  @grips.add(grip)
}

pub fn let_go_of_beam(grip: Grip) { @grips.swap_remove(grip) }

pub fn place_beam(turns: F64) {
  @turns = turns.floor_mod(1.0)
  if @has_speaker { aim() }
}

task move_beam {
  run while @speed > 0.0

  @last_moved = Clock.monotonic()
  loop {
    _ = await Window.next_frame()
    catch_up()
  }
}

// A hidden tab gets no frames while the music goes on, so a long gap counts in full.
pub fn catch_up() {
  now = Clock.monotonic()
  reached = @turns + @speed * (now - @last_moved).float_seconds()
  studio.show_verse(@beam.verse_after(reached.floor().to_int_clamped(), studio.verse_count))
  @turns = reached.floor_mod(1.0)
  @last_moved = now
}

// An order that waited for the sound to start would be out of date by then.
task wait_for_speaker { @has_speaker = await Speaker.wait_until_on() is :on }

task send_score {
  run while @has_speaker
  restart on @score

  claim before Speaker.send(order) { order == :play(score_of(studio.piece)) }

  Speaker.send(:play(@score))
}

// The synthesizer goes on to the next verse by itself, so this matters only when one is chosen.
task send_verse {
  run while @has_speaker
  restart on studio.showing, studio.verse_count, @repeats_verse

  claim before Speaker.send(order) {
    order is :take_verse(sent)
      and identical(sent.turns, @turns)
      and sent.verse == studio.showing
      and sent.repeats_verse == @repeats_verse
  }

  Speaker.send(:take_verse(@beam))
}

// The synthesizer keeps time by another clock, so it's reminded now and then of where the beam is.
task send_beam {
  run while @has_speaker
  restart on @speed, @is_lit

  aim()
  while @speed > 0.0 {
    await sleep(1s)
    _ = await Window.next_frame()
    await next_draw()
    aim()
  }
}

fn aim() {
  // The synthesizer is told the drawn beam's place, speed, light and verse.
  claim before Speaker.send(order) {
    order is :aim(beam)
      and identical(beam.turns, @turns)
      and identical(
        beam.speed,
        if @is_playing and not @is_held { F64(@turns_a_minute) / 60.0 } else { 0.0 },
      )
      and beam.is_lit == (@is_playing or @is_held)
      and beam.verse == studio.showing
      and beam.repeats_verse == @repeats_verse
  }

  claim Speaker.send called

  Speaker.send(:aim(@beam))
}

// Lets someone hear a note that they've picked, in the middle octave.
pub fn try_note(note: Note) {
  claim before Speaker.send(order) { order == :ring(12 + Int(note)) and not @is_lit }

  Speaker.switch_on()
  if not @is_lit { Speaker.send(:ring(12 + Int(note))) }
}
