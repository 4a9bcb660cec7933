import test_tabs { BrowserTab, css }
import ../visitor { arrive, frequencies, has_plate_at, start_from, tally, wait_for_patterns }

with test_tabs

test "turning a drum into a square gives a square's frequencies" {
  set_time_limit(120s)
  tab = arrive()
  start_from(tab, "Drum")
  expect frequencies(tab)[0] == 220 and not has_plate_at(tab, 6.0, 6.0)
  tab.type("Corners", "100")
  expect has_plate_at(tab, 6.0, 6.0) and tab.is_visible("working them out…")
  wait_for_patterns()

  // These are 143.7 Hz times the roots of 2, 5, 5, 8, 10 and 10.
  expect frequencies(tab)[..6] == [203, 321, 321, 406, 454, 454]
  expect not tab.is_visible("working them out…")

  // With a free rim, it's the roots of 1, 1, 2, 4, 4 and 5.
  tab.click("Free")
  wait_for_patterns()
  expect frequencies(tab)[..6] == [144, 144, 203, 287, 287, 321]
}

test "the patterns catch up with changes that come faster than they can be worked out" {
  set_time_limit(120s)
  tab = arrive()
  for preset in ["Square", "Fiddle", "Drum"] { tab.click(preset) }
  wait_for_patterns()
  expect frequencies(tab)[0] == 220
}

test "sand is spilled as soon as the plate shrinks from under it" {
  set_time_limit(120s)
  tab = arrive()
  start_from(tab, "Square")
  tab.click("Tip it off")
  tab.click("Sprinkle all over")
  tab.click("Drum")

  // A circle covers π/4 of its square, which is 12,566 of 16,000.
  (lying, spilled, poured) = tally(tab)
  expect 12_350 < lying < 12_750 and lying + spilled == poured == 48_000
}

test "a dial follows the pointer round to its stop, and the whole turn is one step to undo" {
  set_time_limit(120s)
  tab = arrive()
  knob = css("#knob-waist")
  tab.point_at(knob, -20.0, 0.0)
  expect tab.value("Waist") == "0" and tab.is_disabled("Undo")
  tab.pointer_down()
  tab.point_at(knob, 0.0, -50.0)
  expect tab.value("Waist") == "50"
  tab.point_at(knob, 20.0, 0.0)
  tab.point_at(knob, -5.0, 20.0)
  tab.pointer_up()
  tab.point_at(knob, 0.0, -20.0)
  expect tab.value("Waist") == "100"

  tab.click("Undo")
  expect tab.value("Waist") == "0" and tab.is_disabled("Undo")
  tab.press("ctrl+shift+z")
  expect tab.value("Waist") == "100" and tab.is_disabled("Redo")
}

test "a turn that's interrupted is a step of its own" {
  set_time_limit(120s)
  tab = arrive()
  tab.finger_down(css("#knob-twist"), 20.0, 0.0)
  tab.cancel_touch()
  tab.press_in("Twist", "right")
  expect tab.value("Twist") == "68"
  tab.press("ctrl+z")
  expect tab.value("Twist") == "67"
}

// The angle is in degrees clockwise from straight up. A needle swings 135 to each side.
fn press_dial(tab: BrowserTab, name: Str, angle: F64) {
  radians = angle.to_radians()
  tab.point_at(css("#knob-{name}"), 26.0 * radians.sin(), -26.0 * radians.cos())
  tab.pointer_down()
  tab.pointer_up()
}

test "a dial that turns both ways catches at zero, and one that turns one way doesn't" {
  set_time_limit(120s)
  tab = arrive()
  for (aimed, shown) in [(40.0, "40"), (5.0, "0"), (8.0, "8"), (-5.0, "0")] {
    press_dial(tab, "twist", 1.35 * aimed)
    expect tab.value("Twist") == shown
  }

  press_dial(tab, "waist", 2.7 * 4.0 - 135.0)
  expect tab.value("Waist") == "4"
}
