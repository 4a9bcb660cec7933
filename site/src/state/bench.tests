import random
import test_tabs
import ../visitor {
  arrive, blend_the_drum, blend_the_square, caption, has_blended_square, has_plate_at,
  has_ringing_drum, is_off, is_on, open_with_saved, redo, reload, ring_the_drum, start_from, undo,
  wait_for_patterns, warnings,
}

with test_tabs

test "Undo brings back a blend that a dial ended, even before the dial's patterns have come" {
  set_time_limit(120s)
  tab = arrive()
  blend_the_drum(tab)
  tab.type("Stretch", "100")
  if each(true, false) {
    wait_for_patterns()
    expect caption(tab).starts_with("No. 2 ·")
  }

  undo(tab)
  expect is_on(tab, "Drum") and caption(tab) == "Nos. 2 + 3 · 350 Hz · 50% No. 3"
  expect warnings(tab).is_empty()
}

test "a choice is no step, and Undo and Redo each bring back the figure that was left" {
  set_time_limit(120s)
  tab = arrive()
  tab.click("Pattern 3")
  expect tab.is_disabled("Undo")
  ring_the_drum(tab)
  blend_the_square(tab)
  undo(tab)
  expect has_ringing_drum(tab)
  tab.click("Pattern 1")
  redo(tab)
  expect has_blended_square(tab)
  undo(tab)
  expect caption(tab) == "No. 1 · 220 Hz"
  undo(tab)
  expect is_on(tab, "Flower") and caption(tab).starts_with("No. 3 ·") and tab.is_disabled("Undo")
}

test "a figure that comes back isn't judged by the patterns of a plate that was passed on the way" {
  set_time_limit(120s)
  tab = arrive()
  blend_the_square(tab)
  ring_the_drum(tab)
  start_from(tab, "Shield")
  tab.click("Undo")
  tab.click("Undo")

  // The old caption stays until the Square's patterns have come.
  expect caption(tab).starts_with("No. 6 ·")
  wait_for_patterns()
  expect has_blended_square(tab) and warnings(tab).is_empty()
}

test "a figure that was left before its blend could end comes back alone, and the page says why" {
  set_time_limit(120s)
  tab = arrive()
  blend_the_drum(tab)
  tab.type("Stretch", "100")
  undo(tab)
  redo(tab)
  expect tab.value("Stretch") == "100" and caption(tab).starts_with("No. 2 ·")
  expect warnings(tab)
    == ["Nos. 2 and 3 don't match closely enough to blend, so No. 2 is shown alone."]
}

test "the plate outlasts a reload, and another tab's changes don't disturb it" {
  set_time_limit(120s)
  (tab, other) = (arrive(), arrive())
  tab.type("Twist", "30")
  wait_for_patterns()
  expect other.value("Twist") == "0"
  tab.reload()
  expect tab.value("Twist") == "30"
}

test "a reload brings back this tab's plate, though another tab changed its own since" {
  set_time_limit(120s)
  (tab, other) = (arrive(), arrive())
  tab.type("Twist", "30")
  start_from(other, "Drum")
  tab.reload()
  expect tab.value("Twist") == "30" and tab.value("Petals") == "45"
  expect is_on(arrive(), "Drum")
}

type Errand = turn | reload | reopen

test "a tab keeps its plate until it's closed, and a new one begins with the last that was changed" {
  set_time_limit(240s)
  var rng = random.new(each(1, 2))
  var tabs = [arrive(), arrive()], twists = [0, 0], last_changed = 0
  for step in 1..=15 {
    i = rng.below(2)
    match Errand.all[rng.below(3)] {
      :turn => {
        tabs[i].type("Twist", "{step}")
        twists[i] = step
        last_changed = step
      }
      :reload => tabs[i].reload()
      :reopen => {
        tabs[i].close()
        tabs[i] = arrive()
        twists[i] = last_changed
      }
    }

    for j, tab in tabs { expect tab.value("Twist") == "{twists[j]}" }
  }
}

test "each tab keeps its whole figure, and a new visit begins with the one that was changed last" {
  set_time_limit(120s)
  (tab, other) = (arrive(), arrive())
  ring_the_drum(other)
  blend_the_square(tab)
  reload(other)
  expect has_ringing_drum(other) and has_blended_square(arrive())

  // A choice is a change too, and a second reload before the patterns have come loses nothing.
  other.click("Pattern 1")
  tab.reload()
  reload(tab)
  expect has_blended_square(tab) and caption(arrive()) == "No. 1 · 220 Hz"
}

const old_drum = `{"shape":{"sides":4,"corners":0,"petals":0,"twist":0,"waist":0,"stretch":0},`
  + `"rim":"clamped","holes":[],"pins":[]}`

test "a plate that was saved before figures were opens on No. 11" {
  set_time_limit(120s)
  is_reload = each(false, true)
  tab = open_with_saved(old_drum, is_reload: is_reload)
  wait_for_patterns()
  expect is_on(tab, "Drum") and caption(tab).starts_with("No. 11 ·")

  // Reading it isn't a change, which a new visit would begin with.
  expect tab.stored(:local, "plate") == if is_reload { none } else { some(old_drum) }
}

test "a saved blend that isn't on offer comes back alone, and the page says why" {
  set_time_limit(120s)
  tab = open_with_saved(`{"stet_version":2,"plate":{},"choice":{"chosen":5,"blend":{"partner":0}}}`)
  wait_for_patterns()
  expect has_ringing_drum(tab)
  expect warnings(tab)
    == ["Nos. 6 and 1 don't match closely enough to blend, so No. 6 is shown alone."]
  reload(tab)
  expect has_ringing_drum(tab) and warnings(tab).is_empty()
}

test "a saved plate that makes no sense is passed over" {
  set_time_limit(120s)
  tab = open_with_saved(`{"shape":{"sides":0}}`, is_reload: each(false, true))
  expect is_on(tab, "Flower")
}

fn with_holes_at(columns: [Int]) -> Text {
  holes = columns.map(x => `{"center":{"x":` + "{x}" + `,"y":40},"size":"large"}`)
  `{"holes":[` + holes.join(",") + "]}"
}

test "a saved plate whose holes overlap is passed over, and one whose holes don't is used" {
  set_time_limit(120s)
  is_reload = each(false, true)
  var tab = open_with_saved(with_holes_at([30, 50]), is_reload: is_reload)
  expect is_off(tab, "Flower") and not has_plate_at(tab, 30.0, 40.0)
  tab = open_with_saved(with_holes_at([30, 44]), is_reload: is_reload)
  expect is_on(tab, "Flower") and has_plate_at(tab, 30.0, 40.0)
}
