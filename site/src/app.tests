import random
import test_tabs { BrowserTab, css, open_tab, wait }
import ./rules/windows { striped_code }
import ./testing/openings { open_five_stripes, open_touch_screen, open_with_earlier }
import ./testing/questions { caption, expect_no_unisons, listed }

with test_tabs

test "the page opens on a rose window, and can start again from a bare one" {
  tab = open_tab("/")
  expect tab.count(css(".pane")) > 40
  tab.click("Bare")
  expect tab.count(css(".pane")) == 1
}

test "the page fits a phone, and the window is round and whole" {
  tab = open_tab("/")
  tab.click("Mist")
  tab.resize(360, 740)
  expect not tab.overflows_horizontally(css("html"))
  expect not tab.overflows_horizontally(css(".choices > button"))
  window = tab.bounding_box(css(".window"))
  expect window.width.is_near(window.height, 0.5) and window.width > 320.0
}

const phone = (390, 664)

test "on a phone, the whole window, the swatches and Let the sun in are in sight together" {
  tab = open_touch_screen(phone)
  (window, swatches) = (tab.bounding_box(css(".window")), tab.bounding_boxes(css(".swatch")))
  expect window.y >= 0.0 and window.width > 350.0 and swatches.size == 5
  for swatch in swatches {
    expect window.y + window.height < swatch.y and swatch.y + swatch.height <= 664.0
  }

  sun = tab.bounding_box("Let the sun in")
  expect swatches[0].y + swatches[0].height < sun.y and sun.y + sun.height <= 664.0
  expect not tab.is_visible(css(".nave > header p"))

  // A taller phone has room for the sentence under the title too.
  tab.resize(390, 740)
  lower = tab.bounding_box("Let the sun in")
  expect tab.is_visible(css(".nave > header p")) and lower.y + lower.height <= 740.0
}

test "after playing on a phone, the page and Help fit, and a refusal at the foot is in sight" {
  tab = open_touch_screen(phone)
  tab.set_frame_rate(4)
  tab.tap("Let the sun in")
  wait(2.5s)
  tab.tap("Pause")
  expect not tab.overflows_horizontally(css("html"))
  tab.scroll_by(css(".transport"), 0.0, 5000.0)
  tab.tap(css(".key", text: "C"))
  said = tab.bounding_box(css(".caption"))
  expect caption(tab).starts_with("A palette needs five notes") and said.y.is_near(0.0, 0.5)
  expect tab.bounding_box(css(".window")).y < -400.0
  tab.tap("Help")
  help = tab.bounding_box(css(".help"))
  expect help.x >= 0.0 and help.x + help.width <= 390.0
}

test "a small phone, a tablet and a narrow window never scroll sideways through a whole turn" {
  set_time_limit(120s)
  (width, height) = each((320, 568), (768, 1024), (800, 900))
  tab = open_five_stripes()
  tab.resize(width, height)
  tab.set_frame_rate(4)
  expect not tab.overflows_horizontally(css("html"))
  tab.click("Let the sun in")
  for _ in 0..16 {
    wait(1250ms)
    expect not tab.overflows_horizontally(css("html"))
  }
}

// The layout changes just below 385 and 897.
const widths = [320, 360, 385, 390, 480, 600, 768, 896, 897, 1024, 1280, 1920]

test "from 320 wide up, the fullest page and Help fit, wherever the beam is" {
  set_time_limit(120s)
  tab = open_with_earlier([striped_code, "AQHo"])
  tab.click(listed(1))
  tab.click("Mist")
  for _ in 0..7 { tab.click("Add verse") }
  tab.set_storage_full(true)
  tab.click("Shuffle")
  var rng = random.new(1)
  for width in widths {
    tab.resize(width, 500 + rng.below(1000))
    tab.focus(css(".roll"))
    tab.key_down("space")
    for _ in 0..4 {
      for _ in 0..1 + rng.below(6) { tab.press("right") }
      expect not tab.overflows_horizontally(css("html"))
    }

    tab.key_up("space")

    // The list of earlier windows is meant to stick out a little, to have room for a focus ring.
    rows = "section:not(:has(.gallery)), .gallery, .verses, .choices, .choices > *"
    expect not tab.overflows_horizontally(css(rows))
    tab.click("Help")
    help = tab.bounding_box(css(".help"))
    expect help.x >= 0.0 and help.x + help.width <= F64(width)
    expect not tab.overflows_horizontally(css(".help"))
    tab.click("Close")
  }
}

test "no run of clicks and keys breaks the page, or leaves a unison on it" {
  set_time_limit(240s)
  tab = open_five_stripes()
  tab.set_frame_rate(4)
  tab.run_random_steps(60)
  expect_no_unisons(tab)
}
