// The twelve notes, each with its own color of glass, and the palettes that are picked from them.

// The hues go once round the color wheel in an octave. Notes a semitone apart differ in lightness
// too, since their hues are close.
pub table Note | label: Str | color: Literal {
  c            | "C"        | "#d4213d"
  c_sharp      | "C♯"       | "#ff9c94"
  d            | "D"        | "#f2761b"
  e_flat       | "E♭"       | "#f6e7c1"
  e            | "E"        | "#f8c92c"
  f            | "F"        | "#a3cf3f"
  f_sharp      | "F♯"       | "#9ff0d0"
  g            | "G"        | "#0e9c74"
  a_flat       | "A♭"       | "#45bdf0"
  a            | "A"        | "#2352d6"
  b_flat       | "B♭"       | "#b9a0ff"
  b            | "B"        | "#9a2fb5"
}

// Five notes are enough for any window, by the five color theorem.
pub const fewest_notes = 5
pub const most_notes = 6

// Five or six different notes, from the lowest to the highest.
pub type Palette = List<Note>
  where fewest_notes <= it.size <= most_notes
    and every i in 1..it.size { Int(it[i - 1]) < Int(it[i]) }

// Gives none unless there are five or six different notes.
pub fn palette_of(notes: [Note]) -> Palette? {
  claim if result is some(palette) {
    every note: Note { palette.has(note) == notes.has(note) }
  }

  Palette.of(Note.all.filter(note => notes.has(note)))
}

pub table Scale | label: Str | notes: [Note] {
  morning       | "Morning"  | [:c, :d, :e, :g, :a]
  vespers       | "Vespers"  | [:c, :e_flat, :f, :g, :b_flat]
  temple        | "Temple"   | [:c, :e, :f, :a, :b]
  aurora        | "Aurora"   | [:d, :e, :f_sharp, :g, :a, :b]
  blues         | "Blues"    | [:c, :d, :e_flat, :e, :g, :a]
  mist          | "Mist"     | [:c, :d, :e, :f_sharp, :a_flat, :b_flat]
}

pub fn Scale.palette(self) -> Palette {
  palette_of(@notes) else panic("every scale has five or six notes")
}
