import test_tabs { css, wait }
import ../rules/grid { Node }
import ../visitor {
  arrive, click_plate, frequencies, sand_near, saved_plate, start_from, tally, wait_for_patterns,
}

with test_tabs

test "a click pours a pinch, and one beside the plate is all spilled" {
  set_time_limit(120s)
  tab = arrive()
  tab.click("Tip it off")
  click_plate(tab, 25.0, 50.0)
  click_plate(tab, 4.0, 4.0)
  expect tally(tab) == (300, 32_300, 32_600)
}

test "sand flows for as long as the button is held" {
  set_time_limit(120s)
  tab = arrive()
  tab.point_at(css("#hand"), 30.0, 30.0)
  tab.pointer_down()
  wait(1s)
  tab.point_at(css("#hand"), -10.0, 30.0)
  tab.pointer_up()
  poured = tally(tab).2
  expect 36_800 < poured <= 37_300
  wait(500ms)
  expect tally(tab).2 == poured
}

test "a second finger doesn't end a pour, but an interruption does" {
  set_time_limit(120s)
  tab = arrive()
  tab.finger_down(css("#hand"), 30.0, 30.0)
  tab.finger_down(css("#hand"), 50.0, 50.0, finger: 2)
  tab.finger_up(finger: 2)
  wait(300ms)
  tab.cancel_touch()
  poured = tally(tab).2
  expect poured > 33_000
  wait(300ms)
  expect tally(tab).2 == poured
}

test "the keyboard aims and pours" {
  set_time_limit(120s)
  tab = arrive()
  tab.click("Tip it off")
  tab.click("Pattern 2")
  wait(1s)
  for _ in 0..3 { tab.press_in(css("#hand"), "shift+left") }
  for _ in 0..4 { tab.press("enter") }
  wait(1s)
  expect tally(tab) == (1200, 32_000, 33_200)
  expect not sand_near(tab, 25.0, 40.0).is_empty() and sand_near(tab, 55.0, 40.0).is_empty()
}

test "the stream follows a drag" {
  set_time_limit(120s)
  tab = arrive()
  tab.click("Tip it off")
  tab.click("Pattern 2")
  wait(1s)
  tab.point_at(css("#hand"), 50.0, 38.0)
  tab.pointer_down()
  tab.point_at(css("#hand"), 65.0, 38.0)
  wait(1s)
  tab.pointer_up()
  expect sand_near(tab, 65.0, 40.0).size >= 8 and sand_near(tab, 35.0, 40.0).is_empty()
}

test "the space bar pins the middle if nothing is aimed at, and only a plain press adds a pin" {
  set_time_limit(120s)
  tab = arrive()
  start_from(tab, "Drum")
  tab.click("Pin")

  // A test can press the right button only in the middle, so it does that while there's room.
  tab.right_click(css("#hand"))
  expect saved_plate(tab).pins.is_empty()

  tab.hover("Pin")
  expect tab.count(css("#hand .dot")) == 0
  tab.press_in(css("#hand"), "space")
  wait_for_patterns()
  pinned = saved_plate(tab)
  expect pinned.pins == [Node { column: 40, row: 40 }] and frequencies(tab)[..3] == [251, 350, 350]

  tab.key_down("ctrl")
  click_plate(tab, 55.0, 40.0)
  tab.key_up("ctrl")
  expect saved_plate(tab) == pinned and tab.count(css("#hand .dot")) == 1
  click_plate(tab, 55.0, 40.0)
  expect saved_plate(tab).pins.size == 2
}
