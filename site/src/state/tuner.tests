import test_tabs { BrowserTab }
import ../visitor {
  arrive, blend_the_drum, blend_the_square, caption, copy_link, has_blended_square, is_on, path_of,
  press, square_link, start_from, undo, wait_for_patterns, warnings,
}

with test_tabs

fn work(tab: BrowserTab, control: Str) {
  if control == "Mix" { tab.type("Mix", "80") } else { tab.click(control) }
}

test "a link's figure outlasts a quick press on Flip, Mix or Blend with, but not on a thumbnail" {
  set_time_limit(120s)
  tab = arrive()
  for control in ["Flip", "Mix", "Blend with No. 3"] {
    blend_the_drum(tab)
    tab.visit(square_link)
    work(tab, control)
    wait_for_patterns()
    expect has_blended_square(tab)
  }

  tab.click("Flip")
  expect caption(tab) == "Nos. 10 + 11 · 431 Hz · 30% No. 11"
  blend_the_drum(tab)
  tab.visit(square_link)
  tab.click("Pattern 5")
  expect caption(tab) == "No. 5 · 470 Hz"
  wait_for_patterns()
  expect is_on(tab, "Square") and caption(tab) == "No. 5 · 287 Hz"
}

test "Flip just after Undo doesn't lose the figure that's coming back" {
  set_time_limit(120s)
  tab = arrive(address: square_link)
  blend_the_drum(tab)
  tab.click("Undo")
  tab.click("Flip")
  wait_for_patterns()
  expect has_blended_square(tab)
}

// The ways that a figure can come back.
type Way = link | link_that_changes_nothing | undo | redo | layer

// Leaves the Drum's blend showing, with the Square's on its way back. Returns the Square's caption.
fn start_comeback(tab: BrowserTab, way: Way) -> Text {
  if way == :link_that_changes_nothing {
    blend_the_drum(tab)
    start_from(tab, "Square")
  } else {
    blend_the_square(tab)
  }

  (wanted, address) = (caption(tab), path_of(copy_link(tab)))
  if way == :layer {
    press(tab, "Keep a print")
    press(tab, "Close")
  }

  blend_the_drum(tab)
  match way {
    :link => tab.visit(address)
    :link_that_changes_nothing => {
      tab.click("Square")
      tab.visit(address)
    }
    :undo => tab.click("Undo")
    :redo => {
      blend_the_square(tab)
      undo(tab)
      tab.click("Redo")
    }
    :layer => {
      press(tab, "Open print 1")
      tab.press_in("Use this figure again", "enter")
    }
  }

  wanted
}

// These are all the kinds of control that neither choose a pattern nor change the plate.
const bystanders: List<Text> = [
  "Flip", "Mix", "Blend with No. 3", "Sound", "Jade", "Sprinkle all over", "Tip it off", "Punch",
  "Large", "Mirrored",
]

test "however a figure comes back, it comes whole, whatever else is pressed meanwhile" {
  set_time_limit(300s)
  way = each(Way.all)
  tab = arrive()
  wanted = start_comeback(tab, way)
  for control in bystanders {
    work(tab, control)
    expect caption(tab) == "Nos. 2 + 3 · 350 Hz · 50% No. 3"
  }

  expect tab.value("Mix") == "50" and tab.is_visible("working them out…")
  wait_for_patterns()
  expect is_on(tab, "Square") and caption(tab) == wanted and warnings(tab).is_empty()
}

test "a link that changes nothing isn't judged by the patterns of a plate that was just left" {
  set_time_limit(120s)
  tab = arrive(address: square_link)
  for preset in ["Fiddle", "Square"] { tab.click(preset) }
  tab.visit(square_link)
  wait_for_patterns()
  expect has_blended_square(tab)
}

test "a blend can still be flipped while a dial's patterns are coming" {
  set_time_limit(120s)
  tab = arrive()
  blend_the_drum(tab)
  tab.type("Sides", "6")
  tab.click("Flip")
  wait_for_patterns()
  expect caption(tab) == "Nos. 2 − 3 · 350 Hz · 50% No. 3"
}
