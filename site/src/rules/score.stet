// The music that a window makes. Its lead decides when each pane sounds, how loudly and in which
// octave. Its colors decide only the notes.
import ../geometry/sweep { Touch, steps_per_turn }
import ./glass { Glass }
import ./piece { Piece }

// Pitches count semitones from the C below middle C, for three octaves.
pub const pitch_count = 36

pub data Tone { pane: Int, width: Int, pitch: Int }

// `rhythm` has the panes that sound at each step of the beam, in any verse. `tunes` has each
// verse's pitch for each pane.
pub data Score { rhythm: List<List<Touch>> = [], tunes: List<List<Int>> = [[]] }
  where tunes.size > 0 and every tune in tunes {
    every touches in rhythm { touches.all(touch => 0 <= touch.pane < tune.size) }
  }

// Every pane that the beam touches sounds its own note, and no other pane sounds. The synthesizer
// may be in a verse that has just been removed, and then the first follows the last.
pub fn Score.chord_at(self, verse: Int, step: Int) -> List<Tone> {
  require 0 <= step < @rhythm.size
  claim never panics
  claim result.size == @rhythm[step].size
  claim every i, tone in result {
    tone.pane == @rhythm[step][i].pane
      and tone.width == @rhythm[step][i].width
      and (if 0 <= verse < @tunes.size { tone.pitch == @tunes[verse][tone.pane] })
  }

  tune = @tunes[verse.floor_mod(@tunes.size)]
  @rhythm[step].map(touch => Tone { pane: touch.pane, width: touch.width, pitch: tune[touch.pane] })
}

// The middle of the window is low, and its edge is high.
fn octave_at(distance: Int) -> Int {
  claim 0 <= result <= 2

  if distance < 480 { 0 } else if distance < 790 { 1 } else { 2 }
}

pub fn pitch_of(glass: Glass, pane: Int) -> Int {
  claim 0 <= result < pitch_count and result % 12 == Int(glass.notes[pane])

  12 * octave_at(glass.layout.distances[pane]) + Int(glass.notes[pane])
}

pub fn score_of(piece: Piece) -> Score {
  claim result.rhythm.size == steps_per_turn and result.tunes.size == piece.verses.size
  claim every verse, glass in piece.verses {
    result.rhythm == glass.layout.sweep and is_tune_of(result.tunes[verse], glass)
  }

  Score {
    rhythm: piece.verses[0].layout.sweep,
    tunes: piece.verses.map(glass => List.filled_by(glass.size(), pane => pitch_of(glass, pane))),
  }
}

spec fn is_tune_of(tune: [Int], glass: Glass) -> Bool {
  tune.size == glass.size() and every pane, pitch in tune {
    pitch % 12 == Int(glass.notes[pane]) and pitch / 12 == octave_at(glass.layout.distances[pane])
  }
}

// Any two verses of one piece, or of pieces with the same lead, have the same panes sounding at
// each step, each as widely and in the same octave. A recoloring, a shuffle and a new palette all
// claim to leave the lead as it was.
pub proof fn same_lead_same_rhythm(before: Piece, after: Piece, a: Int, b: Int, step: Int) {
  require identical(before.verses[0].layout, after.verses[0].layout) and 0 <= step < steps_per_turn
  require 0 <= a < before.verses.size and 0 <= b < after.verses.size
  claim has_same_rhythm(score_of(before).chord_at(a, step), score_of(after).chord_at(b, step))
}

spec fn has_same_rhythm(a: [Tone], b: [Tone]) -> Bool {
  a.size == b.size and every i in 0..a.size {
    a[i].pane == b[i].pane and a[i].width == b[i].width and a[i].pitch / 12 == b[i].pitch / 12
  }
}
