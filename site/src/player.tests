import test_tabs { BrowserTab, css, open_tab, wait }
import ./testing/gestures { set_speed }
import ./testing/openings { open_five_stripes }
import ./testing/questions { listed, listed_codes, shown_code, shown_speed }
import ./testing/saves { saved_code }

with test_tabs

fn beam_turns(tab: BrowserTab) -> F64 {
  style = tab.attribute(css(".beam"), "style") else ""
  style.replace("rotate:", "").replace("turn", "").replace(";", "").trim().to_float()
    else panic("the beam's style is {style}")
}

test "the beam turns at the chosen speed, and stays where it is paused" {
  tab = open_tab("/")
  tab.set_frame_rate(20)
  wait(1s)
  expect beam_turns(tab) == 0.0 and tab.count(css(".lit")) == 0
  tab.click("Let the sun in")
  wait(2s)
  expect beam_turns(tab).is_near(0.1, 0.005) and tab.count(css(".lit")) > 0
  tab.type("Turns a minute", "12")
  wait(1s)
  expect beam_turns(tab).is_near(0.3, 0.015)
  tab.click("Pause")
  paused_at = beam_turns(tab)
  wait(1s)
  expect beam_turns(tab) == paused_at and tab.count(css(".lit")) == 0
}

test "the beam keeps its place in the music while the tab is hidden" {
  tab = open_tab("/")
  tab.set_frame_rate(20)
  tab.click("Let the sun in")
  wait(1s)
  tab.hide()
  wait(28s)
  tab.show()
  wait(1s)
  expect beam_turns(tab).is_near(0.5, 0.01)
}

test "the speed belongs to the window: in the save, a link, another tab and an earlier window" {
  (tab, other) = (open_five_stripes(), open_tab("/"))
  expect shown_speed(tab) == 3
  set_speed(tab, 6)
  tab.reload()
  wait(100ms)
  expect shown_speed(tab) == 6 and shown_speed(other) == 6
  expect shown_speed(open_tab("/#{shown_code(tab)}", browser: "friend")) == 6
  tab.click("Bare")
  expect shown_speed(tab) == 6

  // A pattern with a new speed has had work, so it's kept.
  set_speed(tab, 9)
  tab.click("Nautilus")
  expect listed_codes(tab).size == 2
  tab.click(listed(1))
  expect shown_speed(tab) == 6
}

// The slider follows the drag at once, and is saved only afterward.
fn drag_speed(tab: BrowserTab, speeds: [Int], is_touch: Bool) {
  slider = "Turns a minute"
  (box, saved) = (tab.bounding_box(slider), saved_code(tab))
  for i, speed in speeds {
    (x, y) = (8.0 + (box.width - 16.0) * F64(speed - 1) / 11.0, box.height / 2.0)
    if not is_touch {
      tab.point_at(slider, x, y)
      if i == 0 { tab.pointer_down() }
    } else if i == 0 {
      tab.finger_down(slider, x, y)
    } else {
      tab.finger_move(slider, x, y)
    }

    expect tab.is_visible("{speed} turns a minute") and saved_code(tab) == saved
  }

  if is_touch { tab.finger_up() } else { tab.pointer_up() }
}

test "each drag of the speed is one Undo step, and so is each arrow" {
  tab = open_tab("/")
  is_touch = each(false, true)
  drag_speed(tab, [3, 5, 8, 12], is_touch)
  drag_speed(tab, [12, 9, 7], is_touch)
  tab.press_in("Turns a minute", "right")
  for speed in [8, 7, 12] {
    expect shown_speed(tab) == speed
    tab.click("Undo")
  }

  expect shown_speed(tab) == 3 and tab.is_disabled("Undo")
  tab.click("Redo")
  expect shown_speed(tab) == 12
}

test "a drag of the speed that ends where it began is no change" {
  (tab, other) = (open_five_stripes(), open_tab("/"))
  drag_speed(tab, [3, 10, 3], each(false, true))
  expect saved_code(tab) == ""
  set_speed(other, 5)
  wait(100ms)
  expect shown_speed(tab) == 5
}

test "a hidden tab's beam goes on from where it had got to when another tab sets the speed" {
  (tab, other) = (open_tab("/"), open_tab("/"))
  tab.set_frame_rate(20)
  tab.click("Let the sun in")
  wait(1s)
  tab.hide()
  wait(4s)
  set_speed(other, 12)
  wait(2s)
  tab.show()
  wait(500ms)
  expect beam_turns(tab).is_near(0.75, 0.015)
}
