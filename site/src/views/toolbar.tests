import test_tabs { BrowserTab, css, wait }
import ../rules/grid
import ../rules/plate { Hole }
import ../visitor {
  arrive, click_plate, color, frequencies, has_plate_at, sand_near, saved_plate, start_from, tally,
  undo, wait_for_patterns,
}

with test_tabs

fn has_pin_at(tab: BrowserTab, x: F64, y: F64) -> Bool { color(tab, "#plate", x, y).r > 200 }

test "a punched hole drops the sand that lay there, and can be mended" {
  set_time_limit(120s)
  tab = arrive()
  start_from(tab, "Drum")
  tab.click("Tip it off")
  tab.click("Sprinkle all over")
  tab.click("Punch")
  tab.click("Large")
  click_plate(tab, 30.0, 50.0)
  expect not has_plate_at(tab, 37.0, 50.0) and has_plate_at(tab, 39.0, 50.0)

  // The hole is (8 / 37)² of the plate, which is 748 grains of 16,000.
  expect 660 < 16_000 - tally(tab).0 < 840

  tab.click("Remove")
  click_plate(tab, 33.0, 50.0)
  expect has_plate_at(tab, 30.0, 50.0) and tab.is_disabled("Remove them all")
}

test "pins go in all round, raise the pitch, and are undone together" {
  set_time_limit(120s)
  tab = arrive()
  start_from(tab, "Drum")
  tab.click("Pin")
  tab.click("All round")
  click_plate(tab, 50.0, 20.0)
  wait_for_patterns()
  places = [(50.0, 20.0), (60.0, 50.0), (30.0, 60.0), (20.0, 30.0)]
  for (x, y) in places { expect has_pin_at(tab, x, y) }
  expect frequencies(tab)[0] > 240
  tab.click("Undo")
  for (x, y) in places { expect not has_pin_at(tab, x, y) }
}

// A worker takes 10 ms in a test, so at this rate there are frames while the patterns are stale.
test "the sand waits for a new pin's own patterns, even if an older answer comes first" {
  set_time_limit(120s)
  tab = arrive()
  start_from(tab, "Drum")
  tab.click("Tip it off")
  tab.click("Pattern 1")
  wait(1s)
  tab.set_frame_rate(500)
  for _ in 0..3 { click_plate(tab, 40.0, 40.0) }
  tab.click("Pin")
  wait(60ms)

  click_plate(tab, 20.0, 40.0)
  click_plate(tab, 40.0, 40.0)
  heap = sand_near(tab, 40.0, 40.0)
  expect not heap.is_empty()
  wait(18ms)
  expect tab.is_visible("working them out…") and sand_near(tab, 40.0, 40.0) == heap
  wait(60ms)
  expect not tab.is_visible("working them out…") and sand_near(tab, 40.0, 40.0) != heap
}

test "a mark that doesn't fit is shown in red, explained, and leaves nothing to undo" {
  set_time_limit(120s)
  tab = arrive()
  tab.click("Punch")
  tab.point_at(css("#hand"), 25.0, 40.0)
  expect tab.count(css(".welcome")) == 1
  click_plate(tab, 5.0, 40.0)
  expect tab.count(css(".unwelcome")) == 1
  expect tab.is_visible("One didn't fit. Try farther from the edge.")
  click_plate(tab, 42.0, 40.0)
  expect tab.is_visible("One didn't fit. Try farther from the other holes and pins.")
  expect tab.is_disabled("Undo") and tally(tab).2 == 32_000
  wait(4s)
  expect tab.has_text(css(".advice"), "punch a hole")
}

test "a hole that the dials squeeze out is outlined, and comes back" {
  set_time_limit(120s)
  tab = arrive()
  tab.click("Punch")
  click_plate(tab, 23.0, 40.0)
  tab.type("Waist", "100")
  expect tab.count(css(".stranded")) == 1 and has_plate_at(tab, 25.0, 40.0)
  tab.type("Waist", "0")
  expect tab.count(css(".stranded")) == 0 and not has_plate_at(tab, 25.0, 40.0)
}

test "choosing a color goes back to pouring" {
  set_time_limit(120s)
  tab = arrive()
  tab.click("Pin")
  tab.click("Jade")
  click_plate(tab, 25.0, 40.0)
  expect tally(tab).2 == 32_300 and not has_pin_at(tab, 25.0, 40.0)
}

test "Remove them all takes every hole and pin, in one step" {
  set_time_limit(120s)
  tab = arrive()
  start_from(tab, "Shield")
  shield = saved_plate(tab)
  expect shield.holes.size == 1 and shield.pins.size == 3
  expect frequencies(tab)[..3] == [328, 438, 438]
  tab.click("Remove")
  tab.click("Remove them all")
  wait_for_patterns()
  expect saved_plate(tab).marks().is_empty() and frequencies(tab)[..3] == [261, 414, 414]
  undo(tab)
  expect saved_plate(tab) == shield and frequencies(tab)[..3] == [328, 438, 438]
}

test "a ring of pins stops at the sixteenth, says so, and is still one step" {
  set_time_limit(120s)
  tab = arrive()
  start_from(tab, "Drum")
  tab.type("Sides", "6")
  for button in ["Pin", "All round"] { tab.click(button) }
  for (right, count) in [(10.0, 6), (20.0, 12), (30.0, 16)] {
    click_plate(tab, 40.0 + right, 40.0)
    expect saved_plate(tab).pins.size == count
    expect (visitor.advice(tab) == "A plate takes 16 pins at most.") == (count == 16)
  }

  undo(tab)
  expect saved_plate(tab).pins.size == 12
}

test "a ring of holes that would crowd each other is one hole in the middle, with no complaint" {
  set_time_limit(120s)
  tab = arrive()
  start_from(tab, "Drum")
  tab.type("Sides", "8")
  for button in ["Punch", "Large", "All round"] { tab.click(button) }
  click_plate(tab, 62.0, 40.0)
  wait_for_patterns()
  expect saved_plate(tab).holes == [Hole { center: grid.center, size: :large }]
  expect visitor.advice(tab) == "Press on the plate to punch a hole. Sand falls through it."
  expect frequencies(tab)[..3] == [238, 321, 321]
}
