import ../geometry/patterns { Pattern }
import ../geometry/sweep { Touch }
import ../rules/glazing { glaze }
import ../rules/notes { Note, Scale }
import ../rules/piece { Piece }
import ./listening { strength }

const rate = 16_000.0
const c4 = 12
const a4 = 21
const e5 = 28

// Plays for that long, and gives the left and right channels added together.
fn listen(edit synth: Synth, seconds: F64) -> List<F64> {
  var heard = List<F64>(), block = List.filled(256, F32(0.0))
  while F64(heard.size) < seconds * rate {
    synth.fill(edit block)
    expect block.all(sample => sample.abs() <= 1.0)
    for pair in block.chunks(2) { heard.push(F64(pair[0] + pair[1])) }
  }

  heard
}

// An A for the first half of the turn, and an E for the second.
fn playing(width: Int, speed: F64) -> Synth {
  var synth = Synth(rate)
  rhythm = List.filled_by(720, step => [Touch { pane: step / 360, width }].list())
  synth.obey(:play(Score { rhythm, tunes: [[a4, e5]] }))
  synth.obey(:aim(Beam { speed, is_lit: true }))
  synth
}

// The last half second of that much playing.
fn after(edit synth: Synth, seconds: F64) -> List<F64> {
  _ = listen(edit synth, seconds - 0.5)
  listen(edit synth, 0.5)
}

test "a pane is sustained at its pitch for as long as the beam is on it" {
  var synth = playing(1000, 1.0 / 8.0)
  first = after(edit synth, 3.9)
  expect strength(first, rate, 440.0) > 0.2
  expect strength(first, rate, 466.16) < 0.001 and strength(first, rate, 659.26) < 0.001
  second = after(edit synth, 4.0)
  expect strength(second, rate, 659.26) > 0.2 and strength(second, rate, 440.0) < 0.001
}

test "a pane four times as wide is twice as strong" {
  var narrow = playing(200, 0.0), wide = playing(800, 0.0)
  ratio =
    strength(after(edit wide, 4.0), rate, 440.0) / strength(after(edit narrow, 4.0), rate, 440.0)
  expect ratio.is_near(2.0, 0.01)
}

// The strengths of A and E, once a chord of these widths and pitches has settled.
fn settled(tones: [(Int, Int)]) -> (F64, F64) {
  var synth = Synth(rate)
  chord = List.filled_by(tones.size, i => Touch { pane: i, width: tones[i].0 })
  synth.obey(:play(Score { rhythm: [chord], tunes: [tones.map(tone => tone.1)] }))
  synth.obey(:aim(Beam { is_lit: true }))
  heard = after(edit synth, 4.0)
  (strength(heard, rate, 440.0), strength(heard, rate, 659.26))
}

test "two panes of one pitch are as strong as one that's as wide as both" {
  (a, e) = settled([(100, a4), (600, e5), (300, a4)])
  expect (a / settled([(400, a4)]).0).is_near(1.0, 0.01)
  expect (e / settled([(600, e5)]).1).is_near(1.0, 0.01)
}

test "being sent the same score again changes not one sample" {
  var steady = playing(1000, 1.0), reminded = playing(1000, 1.0)
  for _ in 0..8 {
    expect listen(edit reminded, 0.15) == listen(edit steady, 0.15)
    reminded.obey(:play(copy reminded.score))
  }
}

test "a pane that's recolored under the beam glides to its note, and the next pane comes on time" {
  var synth = playing(1000, 1.0 / 8.0)
  _ = listen(edit synth, 2.0)
  synth.obey(:play(Score { ..synth.score, tunes: [[c4, e5]] }))
  gliding = listen(edit synth, 0.2)
  held = after(edit synth, 1.78)
  expect strength(held, rate, 261.63) > 0.2 and strength(held, rate, 659.26) < 0.001

  // The chime alone has the fourth harmonic. E is due at four seconds.
  expect strength(gliding, rate, 4.0 * 261.63) < 0.001
  expect strength(listen(edit synth, 0.2), rate, 4.0 * 659.26) > 0.005
}

test "the beam goes round in the chosen time, whatever the sound card's rate" {
  (frames_a_second, turns_a_minute) = (each(16_000, 44_100, 96_000), each(1, 7, 12))
  var synth = Synth(F64(frames_a_second)), block = List.filled(200, F32(0.0))
  synth.obey(:aim(Beam { turns: 0.9, speed: F64(turns_a_minute) / 60.0 }))
  for _ in 0..frames_a_second / 100 { synth.fill(edit block) }
  expect synth.beam.turns.is_near((0.9 + F64(turns_a_minute) / 60.0) % 1.0, 1e-9)
}

// The frequencies are a piano's, from middle C up.
test "every note is in tune with its name, in all three octaves" {
  names = "C C♯ D E♭ E F F♯ G A♭ A B♭ B".words().list()
  piano = [
    261.63, 277.18, 293.66, 311.13, 329.63, 349.23, 369.99, 392.0, 415.3, 440.0, 466.16, 493.88,
  ]
  for note in Note.all {
    middle = piano[names.find(note.label) else panic("a piano has no {note.label}")]
    for octave, hertz in [middle / 2.0, middle, middle * 2.0] {
      var synth = Synth(rate)
      synth.obey(:ring(12 * octave + Int(note)))
      heard = listen(edit synth, 0.5)
      peak = strength(heard, rate, hertz)
      expect peak > 0.05 and [0.995, 1.005].all(off => strength(heard, rate, hertz * off) < peak)
    }
  }
}

test "the sound dies away when the beam goes out" {
  var synth = playing(1000, 0.0)
  _ = listen(edit synth, 1.0)
  synth.obey(:aim(Beam {}))
  expect after(edit synth, 4.0).all(sample => sample.abs() < 0.001)
}

test "a note can be tried while the beam is out" {
  var synth = Synth(rate)
  synth.obey(:ring(a4))
  expect strength(listen(edit synth, 0.3), rate, 440.0) > 0.05
}

test "the beam jumps to catch up with the page, but not for a little drift across twelve o'clock" {
  var synth = playing(1000, 0.1)
  synth.obey(:aim(Beam { turns: 0.999, speed: 0.1, is_lit: true }))
  expect synth.beam.turns == 0.0
  synth.obey(:aim(Beam { turns: 0.02, speed: 0.1, is_lit: true }))
  expect synth.beam.turns == 0.02
}

test "a real window is loud enough to hear, and seldom needs limiting" {
  var synth = Synth(rate)
  synth.obey(
    :play(score.score_of(Piece(glaze(Pattern.rose.leadwork(), Scale.morning.palette(), 1))))
  )
  synth.obey(:aim(Beam { speed: 1.0 / 6.0, is_lit: true }))
  heard = listen(edit synth, 6.0).map(sum => sum / 2.0)
  expect 0.1 < (heard.sum(sample => sample * sample) / F64(heard.size)).sqrt() < 0.3
  expect heard.count(sample => sample.abs() > 0.7) < heard.size / 200
}

// The room favors some pitches, and that mustn't drown the difference between wide and narrow.
test "every pitch is about as strong as the others" {
  strengths = List.filled_by(pitch_count, pitch => {
    var synth = Synth(rate)
    synth.obey(:play(Score { rhythm: [[Touch { pane: 0, width: 500 }]], tunes: [[pitch]] }))
    synth.obey(:aim(Beam { is_lit: true }))
    strength(after(edit synth, 2.0), rate, voice.frequency_of(pitch))
  })

  expect (strengths.max() else 0.0) < 1.5 * (strengths.min() else 0.0)
}

// One pane that goes all the way round, and is A, E and C in its three verses.
fn in_three_verses(beam: Beam) -> Synth {
  var synth = Synth(rate)
  rhythm = List.filled(720, [Touch { pane: 0, width: 1000 }].list())
  synth.obey(:play(Score { rhythm, tunes: [[a4], [e5], [c4]] }))
  synth.obey(:aim(Beam { ..beam, speed: 0.0 }))
  synth.obey(:aim(beam))
  synth
}

test "with no word from the page, each verse lasts a turn, unless it's to be repeated" {
  repeats_verse = each(false, true)
  var synth = in_three_verses(Beam { speed: 1.0, is_lit: true, verse: 1, repeats_verse })
  _ = listen(edit synth, 0.5)
  for pitch in [e5, c4, a4, e5] {
    expect synth.chord[0].pitch == if repeats_verse { e5 } else { pitch }
    _ = listen(edit synth, 1.0)
  }
}

test "a pane across twelve o'clock takes its next note there, with no gap and no chime" {
  var synth = in_three_verses(Beam { speed: 0.25, is_lit: true })
  before = after(edit synth, 3.98)
  expect strength(before, rate, 440.0) > 0.2 and strength(before, rate, 659.26) < 0.001
  changing = listen(edit synth, 0.2)
  expect strength(changing, rate, 659.26) > 0.1 and strength(changing, rate, 4.0 * 659.26) < 0.001
  expect changing.chunks(128).all(block => block.any(sample => sample.abs() > 0.15))
}

test "a page that's just the other side of twelve o'clock doesn't change the verse early or back" {
  for verse in 0..3 {
    before = Beam { turns: 0.999, speed: 0.1, verse }
    past = Beam { turns: 0.001, speed: 0.1, verse: (verse + 1) % 3 }
    for (own, pages) in [(before, past), (past, before)] {
      var synth = in_three_verses(own)
      for order in [Order.aim(pages), Order.take_verse(pages)] {
        synth.obey(order)
        expect synth.beam == own
      }
    }
  }
}

test "a beam that's nudged over twelve o'clock stays in its verse, however near it lands" {
  (from, to) = each((0.999, 0.001), (0.001, 0.999))
  var synth = in_three_verses(Beam { turns: from, speed: 0.1, verse: 1 })
  synth.obey(:aim(Beam { turns: to, speed: 0.1, verse: 1 }))
  expect synth.beam.verse == 1 and synth.beam.turns == to
}

test "a verse that a busy page has chosen is taken up where the beam has got to" {
  var synth = in_three_verses(Beam { turns: 0.1, speed: 0.1 })
  synth.obey(:take_verse(Beam { turns: 0.02, speed: 0.1, verse: 2 }))
  expect synth.beam.verse == 2 and synth.beam.turns == 0.1

  // This one was chosen before twelve o'clock, so its turn is over.
  synth.obey(:take_verse(Beam { turns: 0.95, speed: 0.1, verse: 0 }))
  expect synth.beam.verse == 1 and synth.beam.turns == 0.1
}

test "a new verse can be chosen before its score has come" {
  var synth = in_three_verses(Beam { is_lit: true })
  synth.obey(:take_verse(Beam { verse: 3 }))
  _ = listen(edit synth, 0.01)
  synth.obey(:play(Score { ..synth.score, tunes: [[a4], [c4], [c4], [e5]] }))
  _ = listen(edit synth, 0.01)
  expect synth.chord[0].pitch == e5
}
