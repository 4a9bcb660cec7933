import test_tabs { BoundingBox, BrowserTab, css, open_tab, wait }
import ./visitor { arrive, caption, color, frequencies, is_off, is_on, start_from, tally }

with test_tabs

// The bounds of the layouts that app.css lists, in pixels.
const widest_phone = 42 * 16
const widest_medium = 68 * 16
const tallest_short = 26 * 16

// README.md promises that the page works in a window this small.
const least_width = 320
const least_height = 300

test "a dozen patterns are offered, and the caption names the one that's chosen" {
  set_time_limit(120s)
  tab = open_tab("/")
  wait(50ms)
  listed = frequencies(tab)
  expect listed.size == 12 and listed == listed.sorted()
  tab.click("Pattern 4")
  expect caption(tab) == "No. 4 · {listed[3]} Hz"
}

test "the sound is off until it's asked for" {
  set_time_limit(120s)
  tab = open_tab("/")
  expect is_off(tab, "Sound")
  tab.click("Sound")
  wait(100ms)
  expect is_on(tab, "Sound")
  tab.click("Sound")
  expect is_off(tab, "Sound")
}

test "the page fits a phone and a tablet, and the plate stays in sight" {
  set_time_limit(120s)
  tab = arrive()
  tab.click("Punch")
  for (width, height) in [(360, 740), (820, 600)] {
    tab.resize(width, height)
    tab.click("Sprinkle all over")
    stage = tab.bounding_box(css("#plate"))
    expect 0.0 <= stage.y and stage.y + stage.height <= F64(height)
    expect not tab.overflows_horizontally(css("html"))
  }
}

fn has_line(tab: BrowserTab, number: Int, x: F64, y: F64) -> Bool {
  color(tab, ".patterns li:nth-child({number}) canvas", x, y).g > 150
}

test "a drum's thumbnails show its two diameters and its ring" {
  set_time_limit(120s)
  tab = arrive()
  start_from(tab, "Drum")
  expect has_line(tab, 2, 40.0, 20.0) and not has_line(tab, 2, 20.0, 40.0)
  expect has_line(tab, 3, 20.0, 40.0) and not has_line(tab, 3, 40.0, 20.0)

  // The ring's radius is 2.405 / 5.520 of the drum's 37.
  expect has_line(tab, 6, 56.1, 40.0) and not has_line(tab, 6, 60.0, 40.0)
}

test "whatever is pressed, the page keeps going and the grains add up" {
  set_time_limit(180s)
  tab = arrive()
  tab.run_random_steps(60)
  (lying, spilled, poured) = tally(tab)
  expect lying + spilled == poured
}

// Whether all of a control is in the window, and clear of the plate. On a phone, the plate is on a
// band that runs right across.
fn is_in_sight(tab: BrowserTab, target: Str, width: Int, height: Int) -> Bool {
  box = tab.bounding_box(target)
  is_in_window = -1.0 < box.y and box.y + box.height < F64(height) + 1.0
  cover = tab.bounding_box(css(if width <= widest_phone { ".scene" } else { ".stage" }))
  is_in_window and (not box.overlaps(cover) or target == focused and is_focus_in_scene(tab))
}

// A dial's focus is on a slider that's out of sight, so it's the dial that has to be seen.
const focused = css(".knob:focus-within, :focus:not(.sr-only)")

fn is_focus_in_scene(tab: BrowserTab) -> Bool { tab.count(css(".scene :focus")) > 0 }

test "on a laptop at double zoom, tabbing back to a color doesn't leave it under the plate" {
  set_time_limit(120s)
  tab = arrive()
  tab.resize(640, 400)
  tab.focus("Keep a print")
  for _ in 0..3 { tab.press("shift+tab") }
  expect tab.is_focused("Jade") and is_in_sight(tab, focused, 640, 400)
}

fn tab_through(width: Int, height: Int) {
  tab = arrive()
  tab.click("Punch")
  tab.resize(width, height)
  for (from, key, to) in [("Flower", "tab", "Copy link"), ("Copy link", "shift+tab", "Flower")] {
    tab.focus(from)
    while not tab.is_focused(to) {
      tab.press(key)
      expect is_in_sight(tab, focused, width, height)
    }
  }
}

test "every control is in sight as the keyboard comes to it, from either side" {
  set_time_limit(480s)
  (width, height) = each((360, 740), (640, 400), (820, 600), (1280, 500))
  tab_through(width, height)
}

test "every control is in sight as the keyboard comes to it, in the shortest window of each layout" {
  set_time_limit(480s)
  tab_through(each(least_width, widest_phone, widest_phone + 1, widest_medium + 1), least_height)
}

const punch_choices: List<Text> = ["Small", "Medium", "Large", "Once", "Mirrored", "All round"]

test "on a phone on its side, Punch's choices are in sight with the tools, and as they're tabbed to" {
  set_time_limit(120s)
  tab = arrive()
  tab.click("Punch")
  for (width, height) in [(740, 360), (720, 360), (844, 300)] {
    tab.resize(width, height)
    tab.focus("Remove")
    for choice in punch_choices {
      tab.press("tab")
      expect tab.is_focused(choice) and is_in_sight(tab, choice, width, height)
    }

    for control in punch_choices + ["Punch"] { expect is_in_sight(tab, control, width, height) }
  }
}

fn bottom(box: BoundingBox) -> F64 { box.y + box.height }

// These are on both sides of each change of layout.
const widths = [
  least_width,
  widest_phone,
  widest_phone + 1,
  760,
  820,
  widest_medium,
  widest_medium + 1,
  1400,
]

const heights = [least_height, tallest_short, tallest_short + 1, 600]

test "the layouts change at the bounds that these tests use" {
  set_time_limit(120s)
  tab = arrive()
  tab.click("Punch")
  for width in widths {
    for height in heights {
      tab.resize(width, height)
      (plate, left) = (tab.bounding_box(css(".scene")), tab.bounding_box(css(".left")))
      (tools, choices) = (tab.bounding_box(css(".toolbar")), tab.bounding_box(css(".options")))
      expect (left.x < plate.x) == (width > widest_medium)
      expect (left.x == plate.x) == (width <= widest_phone)
      expect (choices.y < tools.y) == (width > widest_phone and height <= tallest_short)
    }
  }
}

test "in any window, by mouse or finger, a tool's choices are within half a window of the tools" {
  set_time_limit(480s)
  tab = test_tabs.open_blank_tab()
  if each(false, true) { tab.add_touch_screen() }
  tab.visit("/")
  for tool in ["Punch", "Pin", "Remove"] {
    tab.click(tool)
    for width in widths {
      for height in heights {
        tab.resize(width, height)
        tools = tab.bounding_box(css(".toolbar > .segmented"))
        choices = tab.bounding_boxes(css(".options button"))
        lowest = choices.map(bottom).max() else panic("there are choices")
        plate = tab.bounding_box(css(".stage"))
        expect plate.width > 120.0 and (plate.width - plate.height).abs() < 1.0
        if width <= widest_phone {
          // They scroll by, and have to fit between the plate and the window's foot.
          room = F64(height) - tab.bounding_box(css(".scene")).height
          expect lowest - tools.y <= F64(height) / 2.0 and lowest - choices[0].y <= room
        } else {
          // They stay put, so no scroll would bring them any nearer.
          for box in choices + [tools] {
            expect 0.0 <= box.y and bottom(box) <= F64(height) and not box.overlaps(plate)
          }
        }
      }
    }
  }
}
