// Plays a score. It moves its own beam, so the music stays steady while the page is busy or hidden.
import ../geometry/leadwork { radius }
import ../geometry/sweep { step_at }
import ../rules/score { Score, Tone, pitch_count }
import ./reverb { Reverb }
import ./voice { Voice }

const volume = 0.42
const chime_level = 0.2

// A beam that's within this many seconds of the page's is left alone, since a jump can be heard.
const tolerated_drift = 0.08

// `speed` is in turns a second. A beam that isn't lit makes no sound.
pub data Beam {
  turns: F64 = 0.0,
  speed: F64 = 0.0,
  is_lit: Bool = false,
  verse: Int = 0,
  repeats_verse: Bool = false,
}

// The verse that the beam is in once it has passed twelve o'clock that many times.
pub fn Beam.verse_after(self, laps: Int, verse_count: Int) -> Int {
  if laps == 0 or @repeats_verse { @verse } else { (@verse + laps).floor_mod(verse_count) }
}

// `take_verse` follows that beam into its verse, and unlike `aim` never moves the synthesizer's
// own.
pub type Order = play(Score) | aim(Beam) | take_verse(Beam) | ring(pitch: Int)

// There's a voice for each pitch and not for each pane, so two panes with one pitch can't cancel.
pub type Synth {
  rate: F64,
  voices: List<Voice>,
  reverb: Reverb,
  score: Score = Score {},
  pub readonly beam: Beam = Beam {},
  pub readonly chord: List<Tone> = [],
}
  // Each voice is held as loudly as all the chord's panes of its pitch are wide together.
  claim @voices.size == pitch_count and are_holding(@voices, @chord)

spec fn are_holding(voices: [Voice], chord: [Tone]) -> Bool {
  every pitch, voice in voices {
    total = chord.sum(tone => if tone.pitch == pitch { tone.width } else { 0 })
    Int.of(total) is some(width) and identical(voice.held, (F64(width) / radius).sqrt())
  }
}

pub fn Synth.new(rate: F64) -> Synth {
  prove identical((F64(0) / radius).sqrt(), 0.0)  // So silent voices hold an empty chord.
  Synth {
    rate,
    voices: List.filled_by(pitch_count, pitch => Voice(pitch, rate)),
    reverb: Reverb(rate),
  }
}

pub fn Synth.obey(edit self, order: Order) {
  // A new score is all that a recoloring sends. It doesn't move the beam or touch a voice.
  claim if order is :play(score) { identical(self, Synth { ..old self, score }) }
  claim if order is :ring(_) { identical(self, Synth { ..old self, voices: @voices }) }
  claim if order is :aim(beam) {
    identical(self, Synth { ..old self, beam }) or identical(self, Synth {
      ..old self,
      beam: Beam { ..beam, turns: old @beam.turns, verse: old @beam.verse },
    })
  }

  // Nor does choosing a verse.
  claim if order is :take_verse(Beam { repeats_verse, .. }) {
    identical(self, Synth {
      ..old self,
      beam: Beam { ..old @beam, verse: @beam.verse, repeats_verse },
    })
  }

  match order {
    :play(score) => @score = score
    :aim(beam) => @aim(beam)
    :take_verse(beam) => @beam = Beam {
      ..@beam,
      verse: @verse_beside(beam),
      repeats_verse: beam.repeats_verse,
    }
    :ring(pitch) => @voices[pitch].strike(2.0 * chime_level)
  }
}

fn Synth.aim(edit self, beam: Beam) {
  drift = ((beam.turns - @beam.turns + 0.5).floor_mod(1.0) - 0.5).abs()
  is_close = drift < tolerated_drift * beam.speed and @beam.verse == @verse_beside(beam)
  @beam = if is_close { Beam { ..beam, turns: @beam.turns, verse: @beam.verse } } else { beam }
}

// The verse that goes with the page's beam, which may be just the other side of twelve o'clock.
fn Synth.verse_beside(self, beam: Beam) -> Int {
  beam.verse_after((beam.turns - @beam.turns).round().to_int_clamped(), @score.tunes.size)
}

// Fills a short block of left and right samples.
pub fn Synth.fill(edit self, edit block: [F32]) {
  claim @chord == lit_chord(old @score, old @beam) and @score == old @score

  // Where the beam goes depends on its speed and the time, and on nothing in the score.
  spec due = old @beam.turns + old @beam.speed * F64(block.size / 2) / old @rate
  claim identical(@beam, Beam { ..old @beam, turns: due.floor_mod(1.0), verse: @beam.verse })

  // The next verse comes at twelve o'clock and at no other time, and the first follows the last.
  spec was = old @beam.verse
  claim if 0 <= was < @score.tunes.size {
    next = if was == @score.tunes.size - 1 { 0 } else { was + 1 }
    @beam.verse == if due >= 1.0 and not @beam.repeats_verse { next } else { was }
  }

  claim identical(@rate, old @rate)
  claim never uses Voice.strike except [Synth.follow_beam]

  @follow_beam()
  block.fill(0.0)
  for edit voice in @voices { voice.add_to(edit block) }
  @reverb.apply(edit block)
  for edit sample in block { sample = F32(limited(F64(sample) * volume)) }
  reached = @beam.turns + @beam.speed * F64(block.size / 2) / @rate
  if reached >= 1.0 { @beam.verse = @beam.verse_after(1, @score.tunes.size) }
  @beam.turns = reached.floor_mod(1.0)
}

spec fn lit_chord(score: Score, beam: Beam) -> [Tone] {
  step = step_at(beam.turns)
  if beam.is_lit and step < score.rhythm.size { score.chord_at(beam.verse, step) } else { [] }
}

// A voice chimes when the beam reaches a pane, and not when a pane under it gets another note,
// whether by a recoloring or in the next verse.
spec fn chime_on_arrival(before: [Voice], after: [Voice], held: [Tone], chord: [Tone]) -> Bool {
  after.size == before.size and every pitch, was in before {
    is_due = any tone in chord {
      tone.pitch == pitch and not held.any(it => it.pane == tone.pane)
    }

    identical(after[pitch].struck, if is_due { max(was.struck, chime_level) } else { was.struck })
  }
}

fn Synth.follow_beam(edit self) {
  claim @chord == lit_chord(@score, @beam)
  claim chime_on_arrival(old @voices, @voices, old @chord, @chord)
  claim identical(self, Synth { ..old self, voices: @voices, chord: @chord })

  step = step_at(@beam.turns)
  chord: List<Tone> = if @beam.is_lit and step < @score.rhythm.size {
    @score.chord_at(@beam.verse, step)
  } else {
    []
  }

  if chord == @chord { return }
  for at, tone in chord {
    invariant chime_on_arrival(old @voices, @voices, @chord, chord[..at])

    if not @chord.any(held => held.pane == tone.pane) { @voices[tone.pitch].strike(chime_level) }
  }

  for pitch, edit voice in @voices {
    voice.hold(loudness(chord.sum(tone => if tone.pitch == pitch { tone.width } else { 0 })))
  }

  @chord = chord
}

// A pane's share of the sound's power is its share of the beam, so every chord is about as loud.
pub fn loudness(width: Int) -> F64 { (F64(width) / radius).sqrt() }

// Leaves ordinary samples alone, and bends the rare loud ones so that they stay within 1.
fn limited(sample: F64) -> F64 {
  knee = 0.7
  if sample.abs() <= knee { return sample }
  (knee + (1.0 - knee) * ((sample.abs() - knee) / (1.0 - knee)).tanh()).copysign(sample)
}
