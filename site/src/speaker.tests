// Plays the page's orders on a real synthesizer, and compares what that holds with what's drawn.
import random
import test_tabs { BrowserTab, css, open_tab, wait }
import ./audio/synth { Beam }
import ./rules/code
import ./rules/notes { Note }
import ./rules/windows { quarters_in_two_verses }
import ./testing/gestures { set_speed, use_on_quarter }
import ./testing/openings { open_five_stripes, open_two_verses }
import ./testing/questions { five_notes, marked_verse, quarter_notes, shown_speed, verse_count }
import ./testing/saves { saved_text, store_text }

with test_tabs, Speaker = FakeSpeaker {}

shared type FakeSpeaker { is_ready: Bool = true, orders: List<(Moment, Order)> = [] }

FakeSpeaker is Speaker {
  fn switch_on(self) {}

  fn wait_until_on(self) -> Speaker.wait_until_on {
    if @is_ready { :on } else { :timed_out }
  }

  fn send(edit self, order: Order) { @orders.push((Clock.now(), order)) }
}

// Only the timing matters here, so a block is one frame, and lasts five milliseconds.
const rate = 200.0

// `heard` has each chord's notes, and when it began.
type Listener {
  synth: Synth = Synth(rate),
  time: Moment,
  obeyed: Int = 0,
  heard: List<(Moment, Text)> = [],
  told: Int = 0,
}

fn Listener.play_until(edit self, end: Moment) {
  var block = [F32(0.0); 2]
  while @time + 5ms <= end {
    @synth.fill(edit block)
    chord = @synth.chord.map(tone => Note.all[tone.pitch % 12].label).join("+")
    if chord != (@heard.last()?.1 else "") { @heard.push((@time, chord)) }
    @time += 5ms
  }
}

fn Listener.catch_up(edit self) {
  for (time, order) in Speaker.orders[@obeyed..] {
    @play_until(time)
    @synth.obey(order)
    @obeyed += 1
  }

  @play_until(Clock.now())
}

fn drawn_degrees(tab: BrowserTab) -> Int {
  tab.attribute(css(".roll"), "aria-valuenow")?.to_int() else panic("the roll has no place")
}

fn degrees_apart(a: F64, b: F64, verses: Int = 1) -> F64 {
  half = 180.0 * F64(verses)
  ((a - b + half).floor_mod(2.0 * half) - half).abs()
}

// Whether the synthesizer would sound just the panes that glow, if its beam were at this step.
fn sounds_as_drawn(tab: BrowserTab, take synth: Synth, step: Int) -> Bool {
  var probe = synth, block = [F32(0.0); 2]
  verse = marked_verse(tab) - 1
  probe.obey(:aim(Beam { ..probe.beam, turns: (F64(step) + 0.5) / 720.0, speed: 0.0, verse }))
  probe.fill(edit block)
  tab.count(css(".lit")) == probe.chord.size and probe.chord.all(tone => {
    note = Note.all[tone.pitch % 12].label
    tab.count(css(".lit[data-note='{note}'][data-width='{tone.width}']")) > 0
  })
}

// The two beams are within a tenth of a second in the whole piece, and a degree for the roll's
// rounding.
fn Listener.expect_in_step(edit self, tab: BrowserTab, degrees_a_second: F64) {
  @catch_up()
  drawn = drawn_degrees(tab)
  heard = 360.0 * (F64(@synth.beam.verse) + @synth.beam.turns)
  seen = F64(360 * (marked_verse(tab) - 1) + drawn)
  expect degrees_apart(heard, seen, verses: verse_count(tab)) <= 1.0 + 0.1 * degrees_a_second
  expect sounds_as_drawn(tab, @synth, 2 * drawn) or sounds_as_drawn(tab, @synth, 2 * drawn + 1)
}

type Change = recolor(Int) | lock | shuffle | retune | cut | undo | press(button: Text)
type Step = play_or_pause | set_speed(Int) | skip_ahead | hide_for_a_while | change(Change)

fn make(tab: BrowserTab, change: Change) {
  keys = match change {
    :recolor(key) => "{key} enter"
    :lock => "l enter"
    :cut => "o enter right right enter"
    :undo => "ctrl+z"
    :shuffle => return tab.click("Shuffle")
    :retune => return tab.click("Blues")
    :press(button) => return tab.press_in(button, "enter")
  }

  for key in keys.words() { tab.press_in(css(".surface"), key) }
}

fn expect_in_step_through(steps: [Step]) {
  var listener = Listener { time: Clock.now() }, is_playing = true, turns_a_minute = 3
  tab = open_five_stripes()
  tab.set_frame_rate(50)
  tab.click("Let the sun in")
  for step in steps {
    match step {
      :play_or_pause => {
        tab.click(if is_playing { "Pause" } else { "Let the sun in" })
        is_playing = not is_playing
      }
      :set_speed(speed) => {
        turns_a_minute = speed
        tab.type("Turns a minute", "{turns_a_minute}")
      }
      :skip_ahead => tab.press_in(css(".roll"), "right")
      :hide_for_a_while => {
        tab.hide()
        wait(7s)
        tab.show()
        wait(40ms)
      }
      :change(change) => {
        (place, sent) = (drawn_degrees(tab), Speaker.orders.size)
        make(tab, change)
        expect drawn_degrees(tab) == place

        // Undo may take back a speed, and then the synthesizer has to be told.
        is_new_speed = change == :undo and shown_speed(tab) != turns_a_minute
        if is_new_speed { turns_a_minute = shown_speed(tab) }
        expect Speaker.orders[sent..].all(((_, order)) => {
          order is :play(_) | :take_verse(_)
            or (order is :ring(_) and not is_playing)
            or (order is :aim(_) and is_new_speed)
        })
      }
    }

    // These looks fall between the reminders that the synthesizer gets each second.
    degrees_a_second = if is_playing { 6.0 * F64(turns_a_minute) } else { 0.0 }
    for _ in 0..2 {
      listener.expect_in_step(tab, degrees_a_second)
      due = F64(drawn_degrees(tab)) + 0.7 * degrees_a_second
      wait(700ms)
      expect degrees_apart(F64(drawn_degrees(tab)), due) <= 1.0 + 0.05 * degrees_a_second
    }

    listener.expect_in_step(tab, degrees_a_second)
    expect listener.synth.beam.is_lit == is_playing
  }
}

test "the sound keeps time with the drawn beam through every control and change, in any order" {
  set_time_limit(120s)
  changes: List<Change> = [
    :recolor(1), :recolor(3), :recolor(4), :lock, :shuffle, :retune, :cut, :undo,
  ]
  controls: List<Step> = [
    :set_speed(12), :set_speed(1), :skip_ahead, :hide_for_a_while, :play_or_pause,
  ]

  // In the order that's written here, each is done once while playing and once while paused.
  once = changes.map(it => Step.change(it)) + controls
  var steps = once + once
  seed = each(0..4)
  var rng = random.new(seed)
  if seed > 0 { rng.shuffle(edit steps) }
  expect_in_step_through(steps)
}

test "the sound stays in the showing verse however the verses are chosen and arranged" {
  set_time_limit(120s)
  buttons = [
    "Add verse", "Shuffle", "Add verse", "Vespers", "Move verse earlier", "Verse 1",
    "Move verse later", "Repeat this verse", "Remove verse",
  ]
  once = buttons.map(button => Step.change(:press(button)))
    + [:change(:undo), :change(:cut), :skip_ahead, :hide_for_a_while]
  var steps = once + once + [:play_or_pause, :play_or_pause]
  seed = each(0..4)
  var rng = random.new(seed)
  if seed > 0 { rng.shuffle(edit steps) }
  steps.insert(0, :set_speed(11))
  expect_in_step_through(steps)
}

test "sound that's slow to start joins in where the beam has got to" {
  Speaker.is_ready = false
  var listener = Listener { time: Clock.now() }
  tab = open_five_stripes()
  tab.click("Let the sun in")
  make(tab, :recolor(3))
  wait(2s)
  expect Speaker.orders.is_empty() and five_notes(tab) == "C G E D A"
  Speaker.is_ready = true
  wait(700ms)
  listener.expect_in_step(tab, 18.0)
}

test "a beam that's held sounds where it's held, and goes on from there" {
  var listener = Listener { time: Clock.now() }
  tab = open_five_stripes()
  tab.click("Let the sun in")
  tab.point_at(css(".roll"), tab.bounding_box(css(".roll")).width * 0.7, 20.0)
  tab.pointer_down()
  wait(700ms)
  listener.expect_in_step(tab, 0.0)
  expect 251 <= drawn_degrees(tab) <= 252 and listener.synth.chord.size == 3
  tab.pointer_up()
  wait(700ms)
  listener.expect_in_step(tab, 18.0)
  expect drawn_degrees(tab) > 260
}

fn glowing(tab: BrowserTab) -> Text {
  Note.all
    .map(note => note.label)
    .filter(note => tab.count(css(".lit[data-note='{note}']")) > 0)
    .join(" ")
}

test "Space sounds a paused beam's chord for as long as it's held, and the arrows move it" {
  var listener = Listener { time: Clock.now() }
  tab = open_five_stripes()
  tab.focus(css(".surface"))
  tab.press("tab")
  tab.key_down("space")
  for _ in 0..3 {
    wait(1s)
    listener.expect_in_step(tab, 0.0)
    expect drawn_degrees(tab) == 0 and glowing(tab) == "D" and listener.synth.chord.size == 1
    tab.key_repeat("space")
  }

  for _ in 0..6 { tab.press("right") }
  wait(100ms)
  listener.expect_in_step(tab, 0.0)
  expect drawn_degrees(tab) == 45 and glowing(tab) == "D E A" and listener.synth.chord.size == 3
  tab.key_up("space")
  wait(1s)
  listener.expect_in_step(tab, 0.0)
  expect drawn_degrees(tab) == 45 and glowing(tab) == "" and not listener.synth.beam.is_lit
}

type Release = key_up | key_up_with_shift | tab_key | hide

test "Space holds a moving beam until it's let go or the focus leaves, and the music goes on" {
  var listener = Listener { time: Clock.now() }
  tab = open_five_stripes()
  tab.set_frame_rate(50)
  tab.click("Let the sun in")
  wait(1s)
  tab.focus(css(".roll"))
  tab.key_down("space")
  held_at = drawn_degrees(tab)
  wait(2s)
  listener.expect_in_step(tab, 0.0)
  expect held_at > 15 and drawn_degrees(tab) == held_at and listener.synth.chord.size == 2
  match Release.all[each(0..4)] {
    :key_up => tab.key_up("space")
    :key_up_with_shift => {
      tab.key_down("shift")
      tab.key_up("space")
    }
    :tab_key => {
      tab.press("tab")
      wait(20ms)
      expect listener.has_moving_beam()
      tab.key_up("space")
    }
    :hide => {
      tab.hide()
      tab.show()
    }
  }

  wait(1s)
  listener.expect_in_step(tab, 18.0)
  expect 17 <= drawn_degrees(tab) - held_at <= 19
}

fn Listener.has_moving_beam(edit self) -> Bool {
  @catch_up()
  @synth.beam.speed > 0.0
}

// The chords since this was last asked, without the silences.
fn Listener.take_tune(edit self) -> Text {
  @catch_up()
  tune = @heard[@told..].map(((_, chord)) => chord).filter(chord => not chord.is_empty()).join(" ")
  @told = @heard.size
  tune
}

test "the verses follow each other on time, even while the tab is hidden" {
  set_time_limit(120s)
  var listener = Listener { time: Clock.now() }
  tab = open_tab("/#{code.encode(quarters_in_two_verses())}")

  // The fake's clock can be a frame behind the page's, so the frames have to be short.
  tab.set_frame_rate(200)
  set_speed(tab, 6)
  for button in ["Verse 1", "Let the sun in"] { tab.click(button) }
  (start, hides) = (Clock.now(), each(false, true))
  wait(5s)
  if hides { tab.hide() }
  wait(9s)
  if hides { tab.show() }
  wait(200ms)
  expect marked_verse(tab) == 2 and quarter_notes(tab) == "D C E G" and glowing(tab) == "C"
  expect 144 <= drawn_degrees(tab) <= 152
  wait(25s)
  expect listener.take_tune() == "C D E G D C E G C D E G D C E G"
  for i, (time, _) in listener.heard { expect (time - start - 2500ms * i).abs() <= 10ms }
}

test "nudging and Repeat this verse stay in a verse, and playing on from it is no Undo step" {
  set_time_limit(120s)
  var listener = Listener { time: Clock.now() }
  tab = open_two_verses()
  tab.set_frame_rate(10)
  tab.focus(css(".roll"))
  tab.key_down("space")
  for key in ["left", "right"] {
    tab.press(key)
    wait(200ms)
    expect marked_verse(tab) == 2
  }

  tab.key_up("space")
  wait(200ms)
  expect listener.take_tune() == "G D"
  for button in ["Repeat this verse", "Let the sun in"] { tab.click(button) }
  wait(27s)
  tab.click("Repeat this verse")
  wait(12s)
  expect listener.take_tune() == "D C E G D C E G" and marked_verse(tab) == 2
  wait(7s)
  expect listener.take_tune() == "C D" and marked_verse(tab) == 1
  place = drawn_degrees(tab)
  tab.click("Undo")
  expect marked_verse(tab) == 2 and quarter_notes(tab) == "C D E G" and drawn_degrees(tab) == place
}

test "dragging the beam off either end of the strip stays in the verse" {
  tab = open_five_stripes()
  for button in ["Add verse", "Add verse", "Verse 2", "Let the sun in"] { tab.click(button) }
  tab.point_at(css(".roll"), 200.0, 20.0)
  tab.pointer_down()
  for x in [tab.bounding_box(css(".roll")).width + 20.0, -20.0] {
    tab.point_at(css(".roll"), x, 20.0)
    wait(500ms)
    expect marked_verse(tab) == 2
  }
}

test "playing into a verse brings its palette and its strip, and drops a chain but not the focus" {
  tab = open_two_verses()
  tab.set_frame_rate(10)
  set_speed(tab, 12)
  for button in ["Vespers", "Verse 1", "Let the sun in"] { tab.click(button) }
  use_on_quarter(tab, "Lock", 2)
  use_on_quarter(tab, "Recolor with D", 1)
  tab.focus("Recolor with D")
  wait(4500ms)
  expect tab.count(css(".refused .member")) == 2 and tab.count(css(".blocker")) == 1
  wait(1s)
  expect tab.count(css(".refused, .blocker")) == 0 and tab.is_focused("Recolor with E♭")
  expect tab.texts(css(".swatch")).join(" ") == "C E♭ F G B♭"
  expect tab.count(css(".ribbon[fill='{Note.f.color}']")) == 1
}

test "a hidden tab plays on in its verse when another tab changes the verses and the speed" {
  var listener = Listener { time: Clock.now() }
  tab = open_two_verses()
  tab.set_frame_rate(50)
  for button in ["Add verse", "Vespers"] { tab.click(button) }
  set_speed(tab, 12)
  theirs = saved_text(tab) else panic("nothing was saved")
  for button in ["Undo", "Undo", "Undo", "Verse 1", "Let the sun in"] { tab.click(button) }
  tab.hide()
  wait(27s)
  store_text(tab, theirs)
  wait(6s)
  expect listener.take_tune() == "C D E G D C E G E♭ C F"
  tab.show()
  wait(100ms)
  listener.expect_in_step(tab, 72.0)
  expect listener.take_tune() == "" and marked_verse(tab) == 3
}
