// Plays a score. It moves its own beam, so the music stays steady while the page is busy or hidden.
import ../geometry/leadwork { radius }
import ../geometry/sweep { step_at }
import ../rules/score { Score, Tone, pitch_count }
import ./reverb { Reverb }
import ./voice { Voice }

const volume = 0.42
const chime_level = 0.2

// A beam that's within this many seconds of the page's is left alone, since a jump can be heard.
const tolerated_drift = 0.08

// `speed` is in turns a second. A beam that isn't lit makes no sound.
pub data Beam { turns: F64 = 0.0, speed: F64 = 0.0, is_lit: Bool = false }

pub type Order = play(Score) | aim(Beam) | ring(pitch: Int)

// There's a voice for each pitch and not for each pane, so two panes with one pitch can't cancel.
pub type Synth {
  rate: F64,
  voices: List<Voice>,
  reverb: Reverb,
  score: Score = [],
  pub readonly beam: Beam = Beam {},
  pub readonly chord: List<Tone> = [],
}
  // Each voice is held as loudly as all the chord's panes of its pitch are wide together.
  claim @voices.size == pitch_count and are_holding(@voices, @chord)

spec fn are_holding(voices: [Voice], chord: [Tone]) -> Bool {
  every pitch, voice in voices {
    total = chord.sum(tone => if tone.pitch == pitch { tone.width } else { 0 })
    Int.of(total) is some(width) and identical(voice.held, (F64(width) / radius).sqrt())
  }
}

pub fn Synth.new(rate: F64) -> Synth {
  prove identical((F64(0) / radius).sqrt(), 0.0)  // So silent voices hold an empty chord.
  Synth {
    rate,
    voices: List.filled_by(pitch_count, pitch => Voice(pitch, rate)),
    reverb: Reverb(rate),
  }
}

pub fn Synth.obey(edit self, order: Order) {
  // A new score is all that a recoloring sends. It doesn't move the beam or touch a voice.
  claim if order is :play(score) { identical(self, Synth { ..old self, score }) }
  claim if order is :ring(_) { identical(self, Synth { ..old self, voices: @voices }) }
  claim if order is :aim(beam) {
    identical(self, Synth { ..old self, beam: Beam { ..beam, turns: @beam.turns } })
  }

  match order {
    :play(score) => @score = score
    :aim(beam) => @aim(beam)
    :ring(pitch) => @voices[pitch].strike(2.0 * chime_level)
  }
}

fn Synth.aim(edit self, beam: Beam) {
  drift = ((beam.turns - @beam.turns + 0.5).floor_mod(1.0) - 0.5).abs()
  is_close = drift < tolerated_drift * beam.speed
  @beam = Beam { ..beam, turns: if is_close { @beam.turns } else { beam.turns } }
}

// Fills a short block of left and right samples.
pub fn Synth.fill(edit self, edit block: [F32]) {
  claim @chord == lit_chord(old @score, old @beam) and @score == old @score

  // Where the beam goes depends on its speed and the time, and on nothing in the score.
  spec moved = old @beam.speed * F64(block.size / 2) / old @rate
  claim identical(@beam, Beam { ..old @beam, turns: (old @beam.turns + moved).floor_mod(1.0) })
  claim identical(@rate, old @rate)
  claim never uses Voice.strike except [Synth.follow_beam]

  @follow_beam()
  block.fill(0.0)
  for edit voice in @voices { voice.add_to(edit block) }
  @reverb.apply(edit block)
  for edit sample in block { sample = F32(limited(F64(sample) * volume)) }
  @beam.turns = (@beam.turns + @beam.speed * F64(block.size / 2) / @rate).floor_mod(1.0)
}

spec fn lit_chord(score: Score, beam: Beam) -> [Tone] {
  step = step_at(beam.turns)
  if beam.is_lit and step < score.size { score[step] } else { [] }
}

// A voice chimes when the beam reaches a pane, and not when a pane under it gets another note.
spec fn chime_on_arrival(before: [Voice], after: [Voice], held: [Tone], chord: [Tone]) -> Bool {
  after.size == before.size and every pitch, was in before {
    is_due = any tone in chord {
      tone.pitch == pitch and not held.any(it => it.pane == tone.pane)
    }

    identical(after[pitch].struck, if is_due { max(was.struck, chime_level) } else { was.struck })
  }
}

fn Synth.follow_beam(edit self) {
  claim @chord == lit_chord(@score, @beam)
  claim chime_on_arrival(old @voices, @voices, old @chord, @chord)
  claim identical(self, Synth { ..old self, voices: @voices, chord: @chord })

  step = step_at(@beam.turns)
  chord: List<Tone> = if @beam.is_lit and step < @score.size { @score[step] } else { [] }
  if chord == @chord { return }
  for at, tone in chord {
    invariant chime_on_arrival(old @voices, @voices, @chord, chord[..at])

    if not @chord.any(held => held.pane == tone.pane) { @voices[tone.pitch].strike(chime_level) }
  }

  for pitch, edit voice in @voices {
    voice.hold(loudness(chord.sum(tone => if tone.pitch == pitch { tone.width } else { 0 })))
  }

  @chord = chord
}

// A pane's share of the sound's power is its share of the beam, so every chord is about as loud.
pub fn loudness(width: Int) -> F64 { (F64(width) / radius).sqrt() }

// Leaves ordinary samples alone, and bends the rare loud ones so that they stay within 1.
fn limited(sample: F64) -> F64 {
  knee = 0.7
  if sample.abs() <= knee { return sample }
  (knee + (1.0 - knee) * ((sample.abs() - knee) / (1.0 - knee)).tanh()).copysign(sample)
}
