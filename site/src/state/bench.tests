import test_tabs { BrowserTab }
import ../visitor {
  arrive, blend_the_square, caption, has_blended_square, has_ringing_drum, is_on, redo,
  ring_the_drum, start_from, undo, wait_for_patterns, warnings,
}

with test_tabs

fn blend_the_drum(tab: BrowserTab) {
  start_from(tab, "Drum")
  tab.click("Pattern 2")
  tab.click("Blend with No. 3")
}

test "Undo brings back a blend that a dial ended, even before the dial's patterns have come" {
  set_time_limit(120s)
  tab = arrive()
  blend_the_drum(tab)
  tab.type("Stretch", "100")
  if each(true, false) {
    wait_for_patterns()
    expect caption(tab).starts_with("No. 2 ·")
  }

  undo(tab)
  expect is_on(tab, "Drum") and caption(tab) == "Nos. 2 + 3 · 350 Hz · 50% No. 3"
  expect warnings(tab).is_empty()
}

test "a choice is no step, and Undo and Redo each bring back the figure that was left" {
  set_time_limit(120s)
  tab = arrive()
  tab.click("Pattern 3")
  expect tab.is_disabled("Undo")
  ring_the_drum(tab)
  blend_the_square(tab)
  undo(tab)
  expect has_ringing_drum(tab)
  tab.click("Pattern 1")
  redo(tab)
  expect has_blended_square(tab)
  undo(tab)
  expect caption(tab) == "No. 1 · 220 Hz"
  undo(tab)
  expect is_on(tab, "Flower") and caption(tab).starts_with("No. 3 ·") and tab.is_disabled("Undo")
}

test "a figure that comes back isn't judged by the patterns of a plate that was passed on the way" {
  set_time_limit(120s)
  tab = arrive()
  blend_the_square(tab)
  ring_the_drum(tab)
  start_from(tab, "Shield")
  tab.click("Undo")
  tab.click("Undo")

  // The old caption stays until the Square's patterns have come.
  expect caption(tab).starts_with("No. 6 ·")
  wait_for_patterns()
  expect has_blended_square(tab) and warnings(tab).is_empty()
}

test "a figure that was left before its blend could end comes back alone, and the page says why" {
  set_time_limit(120s)
  tab = arrive()
  blend_the_drum(tab)
  tab.type("Stretch", "100")
  undo(tab)
  redo(tab)
  expect tab.value("Stretch") == "100" and caption(tab).starts_with("No. 2 ·")
  expect warnings(tab)
    == ["Nos. 2 and 3 don't match closely enough to blend, so No. 2 is shown alone."]
}
