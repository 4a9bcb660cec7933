import test_tabs { css, wait }
import ../visitor { arrive, click_plate, sand_near, tally }

with test_tabs

test "a click pours a pinch, and one beside the plate is all spilled" {
  set_time_limit(120s)
  tab = arrive()
  tab.click("Tip it off")
  click_plate(tab, 25.0, 50.0)
  click_plate(tab, 4.0, 4.0)
  expect tally(tab) == (300, 32_300, 32_600)
}

test "sand flows for as long as the button is held" {
  set_time_limit(120s)
  tab = arrive()
  tab.point_at(css("#hand"), 30.0, 30.0)
  tab.pointer_down()
  wait(1s)
  tab.point_at(css("#hand"), -10.0, 30.0)
  tab.pointer_up()
  poured = tally(tab).2
  expect 36_800 < poured <= 37_300
  wait(500ms)
  expect tally(tab).2 == poured
}

test "a second finger doesn't end a pour, but an interruption does" {
  set_time_limit(120s)
  tab = arrive()
  tab.finger_down(css("#hand"), 30.0, 30.0)
  tab.finger_down(css("#hand"), 50.0, 50.0, finger: 2)
  tab.finger_up(finger: 2)
  wait(300ms)
  tab.cancel_touch()
  poured = tally(tab).2
  expect poured > 33_000
  wait(300ms)
  expect tally(tab).2 == poured
}

test "the keyboard aims and pours" {
  set_time_limit(120s)
  tab = arrive()
  tab.click("Tip it off")
  tab.click("Pattern 2")
  wait(1s)
  for _ in 0..3 { tab.press_in(css("#hand"), "shift+left") }
  for _ in 0..4 { tab.press("enter") }
  wait(1s)
  expect tally(tab) == (1200, 32_000, 33_200)
  expect not sand_near(tab, 25.0, 40.0).is_empty() and sand_near(tab, 55.0, 40.0).is_empty()
}

test "the stream follows a drag" {
  set_time_limit(120s)
  tab = arrive()
  tab.click("Tip it off")
  tab.click("Pattern 2")
  wait(1s)
  tab.point_at(css("#hand"), 50.0, 38.0)
  tab.pointer_down()
  tab.point_at(css("#hand"), 65.0, 38.0)
  wait(1s)
  tab.pointer_up()
  expect sand_near(tab, 65.0, 40.0).size >= 8 and sand_near(tab, 35.0, 40.0).is_empty()
}
