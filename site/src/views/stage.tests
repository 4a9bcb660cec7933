import math { tau }
import test_tabs { BrowserTab, css, wait }
import ../rules/sand { Pigment }
import ../visitor { arrive, caption, color, sand_near, start_from, wait_for_patterns }

with test_tabs

// How bright the stage looks at a point of the grid, from 0 to 255, through all its canvases.
fn brightness(tab: BrowserTab, x: F64, y: F64) -> Int {
  var seen = 0
  for number in 1..=tab.count(css(".stage canvas")) {
    paint = color(tab, ".stage canvas:nth-of-type({number})", x, y)
    seen += ((paint.r + paint.g + paint.b) / 3 - seen) * paint.a / 255
  }

  seen
}

// Whether there's a bright head here, with a much darker ring all round it.
fn stands_out(tab: BrowserTab, x: F64, y: F64) -> Bool {
  head = brightness(tab, x, y)
  List
    .filled_by(6, i => tau * F64(i) / 6.0)
    .all(angle => brightness(tab, x + 1.3 * angle.cos(), y + 1.3 * angle.sin()) < head - 100)
}

fn fill_and_settle(tab: BrowserTab) {
  while tab.is_enabled("Sprinkle all over") { tab.click("Sprinkle all over") }
  wait(4s)
}

const pin_tools: List<Text> = ["Pin", "Move", "Remove"]
const shield_pins = [(40.0, 24.0), (26.0, 48.0), (54.0, 48.0)]

test "on a phone, a pin that was moved can be seen once the sand has settled on it" {
  set_time_limit(240s)
  tab = arrive()
  tab.resize(360, 740)
  tab.click("Move")
  tab.finger_down(css("#hand"), 40.0, 40.0)
  tab.finger_move(css("#hand"), 50.0, 30.0)
  tab.finger_up()
  wait_for_patterns()
  tab.click("Pattern 11")
  wait(10s)
  expect caption(tab) == "No. 11 · 518 Hz" and not sand_near(tab, 50.0, 30.0).is_empty()
  expect stands_out(tab, 50.0, 30.0) and not stands_out(tab, 40.0, 40.0)

  fill_and_settle(tab)
  for tool in pin_tools {
    tab.click(tool)
    expect stands_out(tab, 50.0, 30.0)
  }

  start_from(tab, "Shield")
  fill_and_settle(tab)
  for (x, y) in shield_pins { expect stands_out(tab, x, y) }
}

test "with a tool that works on pins, every pin stands out from a heap of any color" {
  set_time_limit(240s)
  tab = arrive()
  start_from(tab, "Shield")
  for pigment in Pigment.all {
    tab.click("Tip it off")
    tab.click(pigment.label)
    for (x, y) in shield_pins {
      tab.point_at(css("#hand"), x, y)
      tab.pointer_down()
      wait(500ms)
      tab.pointer_up()
    }

    heaps = shield_pins.map(((x, y)) => sand_near(tab, x, y))
    expect heaps.all(heap => not heap.is_empty())
    for tool in pin_tools {
      tab.click(tool)
      for (x, y) in shield_pins { expect stands_out(tab, x, y) }
    }

    // No grain has moved for that, and with the other tools the sand is on top again.
    expect shield_pins.map(((x, y)) => sand_near(tab, x, y)) == heaps
    for tool in ["Punch", "Pour"] {
      tab.click(tool)
      expect not stands_out(tab, 26.0, 48.0)
    }
  }
}
