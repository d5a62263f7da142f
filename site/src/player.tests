import test_tabs { BrowserTab, css, open_tab, wait }

with test_tabs

fn beam_turns(tab: BrowserTab) -> F64 {
  style = tab.attribute(css(".beam"), "style") else ""
  style.replace("rotate:", "").replace("turn", "").replace(";", "").trim().to_float()
    else panic("the beam's style is {style}")
}

test "the beam turns at the chosen speed, and stays where it is paused" {
  tab = open_tab("/")
  tab.set_frame_rate(20)
  wait(1s)
  expect beam_turns(tab) == 0.0 and tab.count(css(".lit")) == 0
  tab.click("Let the sun in")
  wait(2s)
  expect beam_turns(tab).is_near(0.1, 0.005) and tab.count(css(".lit")) > 0
  tab.type("Turns a minute", "12")
  wait(1s)
  expect beam_turns(tab).is_near(0.3, 0.015)
  tab.click("Pause")
  paused_at = beam_turns(tab)
  wait(1s)
  expect beam_turns(tab) == paused_at and tab.count(css(".lit")) == 0
}

test "the beam keeps its place in the music while the tab is hidden" {
  tab = open_tab("/")
  tab.set_frame_rate(20)
  tab.click("Let the sun in")
  wait(1s)
  tab.hide()
  wait(28s)
  tab.show()
  wait(1s)
  expect beam_turns(tab).is_near(0.5, 0.01)
}
