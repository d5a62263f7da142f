test "a palette is put in order" {
  expect palette_of([:b, :c, :g, :e, :d]) == some([:c, :d, :e, :g, :b])
}

test "a palette has five or six different notes" {
  expect palette_of([:c, :d, :e, :g]) is none
  expect palette_of([:c, :d, :e, :g, :g]) is none
  expect palette_of([:c, :d, :e, :f, :g, :a]) is not none
  expect palette_of([:c, :d, :e, :f, :g, :a, :b]) is none
}

test "every scale is a palette" {
  for scale in Scale.all { expect scale.palette() == scale.notes }
}

test "no two notes have the same color" {
  expect Set.of(Note.all.map(note => "{note.color}")).size == 12
}
