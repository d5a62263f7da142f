// The music that a window makes. Its lead decides when each pane sounds, how loudly and in which
// octave. Its colors decide only the notes.
import ../geometry/sweep { steps_per_turn }
import ./glass { Glass }

// Pitches count semitones from the C below middle C, for three octaves.
pub const pitch_count = 36

pub data Tone { pane: Int, width: Int, pitch: Int }

// The chord at each step of the beam.
pub type Score = List<List<Tone>>

// The middle of the window is low, and its edge is high.
fn octave_at(distance: Int) -> Int {
  claim 0 <= result <= 2

  if distance < 480 { 0 } else if distance < 790 { 1 } else { 2 }
}

pub fn pitch_of(glass: Glass, pane: Int) -> Int {
  claim 0 <= result < pitch_count and result % 12 == Int(glass.notes[pane])

  12 * octave_at(glass.layout.distances[pane]) + Int(glass.notes[pane])
}

// Every pane that the beam touches sounds its own note, and no other pane sounds.
pub fn chord_at(glass: Glass, step: Int) -> List<Tone> {
  require 0 <= step < steps_per_turn
  spec touches = glass.layout.sweep[step]
  claim result.size == touches.size
  claim every i, tone in result {
    tone.pane == touches[i].pane and tone.width == touches[i].width
  }

  claim every tone in result { tone.pitch % 12 == Int(glass.notes[tone.pane]) }

  glass.layout.sweep[step].map(touch => {
    Tone { pane: touch.pane, width: touch.width, pitch: pitch_of(glass, touch.pane) }
  })
}

pub fn score_of(glass: Glass) -> Score {
  claim result.size == steps_per_turn
    and every step, chord in result { chord == chord_at(glass, step) }

  List.filled_by(steps_per_turn, step => chord_at(glass, step))
}

// Windows with the same lead have the same panes sounding at each step, each as widely and in the
// same octave. A recoloring, a shuffle and a new palette all claim to leave the lead as it was.
pub proof fn same_lead_same_rhythm(before: Glass, after: Glass, step: Int) {
  require identical(before.layout, after.layout) and 0 <= step < steps_per_turn
  claim has_same_rhythm(chord_at(before, step), chord_at(after, step))
}

spec fn has_same_rhythm(a: [Tone], b: [Tone]) -> Bool {
  a.size == b.size and every i in 0..a.size {
    a[i].pane == b[i].pane and a[i].width == b[i].width and a[i].pitch / 12 == b[i].pitch / 12
  }
}
