// Save sound, and the WAV file that it makes.
import test_tabs { becomes_true }
import ./audio/listening { strength }
import ./testing/gestures { set_speed }
import ./testing/openings { open_five_stripes, open_two_verses }
import ./testing/questions { caption }

with test_tabs

// How strong a frequency is in the left channel, for a quarter of a second from this time.
fn heard(file: [u8], seconds: F64, frequency: F64) -> F64 {
  first = (seconds * 44100.0).to_int_clamped()
  samples = List.filled_by(11_025, i => {
    F64(i16.wrap(file.le16(44 + 4 * (first + i)) else panic("the file is short"))) / 32767.0
  })

  strength(samples, 44100.0, frequency)
}

test "the saved sound is one turn of the window that's on the page" {
  tab = open_five_stripes()
  tab.type("Turns a minute", "12")
  tab.click("Save sound")
  expect becomes_true(10s, () => tab.downloads().size == 1)
  file = tab.downloads()[0].body
  expect file.starts_with("RIFF") and file.size == 44 + (5 + 2) * 44_100 * 4
  expect file.le32(4) == u32(file.size - 8) and file.le32(40) == u32(file.size - 44)

  // E is at three o'clock, G is at nine, and D is always there.
  (d, e, g) = (293.66, 329.63, 392.0)
  expect heard(file, 1.2, e) > 0.05 and heard(file, 1.2, g) < 0.005
  expect heard(file, 3.7, g) > 0.05 and heard(file, 3.7, e) < 0.005
  expect heard(file, 1.2, d) > 0.05 and heard(file, 3.7, d) > 0.05
}

test "the saved sound is every verse once, from the first, and then one echo" {
  set_time_limit(120s)
  tab = open_two_verses()
  set_speed(tab, 6)
  tab.click(each("Verse 1", "Repeat this verse"))
  tab.click("Save sound")
  expect becomes_true(10s, () => tab.downloads().size == 1) and caption(tab) == "Recorded 2 verses."
  file = tab.downloads()[0].body
  expect file.size == 44 + 22 * 44_100 * 4 and file.le32(40) == u32(file.size - 44)
  (c, d, e, g) = (261.63, 293.66, 329.63, 392.0)
  for i, due in [c, d, e, g, d, c, e, g] {
    expect heard(file, 2.5 * F64(i), due) > 0.05
    expect [c, d, e, g].filter(note => heard(file, 2.5 * F64(i) + 2.25, note) > 0.005) == [due]
  }

  expect heard(file, 20.0, g) > 0.005 and heard(file, 20.0, c) < 0.001
}
