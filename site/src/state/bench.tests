import test_tabs { BrowserTab, open_blank_tab }
import ../visitor {
  arrive, blend_the_drum, blend_the_square, caption, has_blended_square, has_ringing_drum, is_on,
  redo, ring_the_drum, start_from, undo, wait_for_patterns, warnings,
}

with test_tabs

test "Undo brings back a blend that a dial ended, even before the dial's patterns have come" {
  set_time_limit(120s)
  tab = arrive()
  blend_the_drum(tab)
  tab.type("Stretch", "100")
  if each(true, false) {
    wait_for_patterns()
    expect caption(tab).starts_with("No. 2 ·")
  }

  undo(tab)
  expect is_on(tab, "Drum") and caption(tab) == "Nos. 2 + 3 · 350 Hz · 50% No. 3"
  expect warnings(tab).is_empty()
}

test "a choice is no step, and Undo and Redo each bring back the figure that was left" {
  set_time_limit(120s)
  tab = arrive()
  tab.click("Pattern 3")
  expect tab.is_disabled("Undo")
  ring_the_drum(tab)
  blend_the_square(tab)
  undo(tab)
  expect has_ringing_drum(tab)
  tab.click("Pattern 1")
  redo(tab)
  expect has_blended_square(tab)
  undo(tab)
  expect caption(tab) == "No. 1 · 220 Hz"
  undo(tab)
  expect is_on(tab, "Flower") and caption(tab).starts_with("No. 3 ·") and tab.is_disabled("Undo")
}

test "a figure that comes back isn't judged by the patterns of a plate that was passed on the way" {
  set_time_limit(120s)
  tab = arrive()
  blend_the_square(tab)
  ring_the_drum(tab)
  start_from(tab, "Shield")
  tab.click("Undo")
  tab.click("Undo")

  // The old caption stays until the Square's patterns have come.
  expect caption(tab).starts_with("No. 6 ·")
  wait_for_patterns()
  expect has_blended_square(tab) and warnings(tab).is_empty()
}

test "a figure that was left before its blend could end comes back alone, and the page says why" {
  set_time_limit(120s)
  tab = arrive()
  blend_the_drum(tab)
  tab.type("Stretch", "100")
  undo(tab)
  redo(tab)
  expect tab.value("Stretch") == "100" and caption(tab).starts_with("No. 2 ·")
  expect warnings(tab)
    == ["Nos. 2 and 3 don't match closely enough to blend, so No. 2 is shown alone."]
}

fn reload(tab: BrowserTab) {
  tab.reload()
  wait_for_patterns()
}

test "each tab keeps its whole figure, and a new visit begins with the one that was changed last" {
  set_time_limit(120s)
  (tab, other) = (arrive(), arrive())
  ring_the_drum(other)
  blend_the_square(tab)
  reload(other)
  expect has_ringing_drum(other) and has_blended_square(arrive())

  // A choice is a change too, and a second reload before the patterns have come loses nothing.
  other.click("Pattern 1")
  tab.reload()
  reload(tab)
  expect has_blended_square(tab) and caption(arrive()) == "No. 1 · 220 Hz"
}

const old_drum = `{"shape":{"sides":4,"corners":0,"petals":0,"twist":0,"waist":0,"stretch":0},`
  + `"rim":"clamped","holes":[],"pins":[]}`

test "a plate that was saved before figures were opens on No. 11" {
  set_time_limit(120s)
  tab = open_blank_tab()
  is_reload = each(false, true)
  if is_reload {
    tab.store(:session, "tab-plate", old_drum)
  } else {
    tab.store(:local, "plate", old_drum)
  }

  tab.visit("/")
  wait_for_patterns()
  expect is_on(tab, "Drum") and caption(tab).starts_with("No. 11 ·")

  // Reading it isn't a change, which a new visit would begin with.
  expect tab.stored(:local, "plate") == if is_reload { none } else { some(old_drum) }
}

test "a saved blend that isn't on offer comes back alone, and the page says why" {
  set_time_limit(120s)
  tab = open_blank_tab()
  tab.store(
    :local,
    "plate",
    `{"stet_version":2,"plate":{},"choice":{"chosen":5,"blend":{"partner":0}}}`,
  )

  tab.visit("/")
  wait_for_patterns()
  expect has_ringing_drum(tab)
  expect warnings(tab)
    == ["Nos. 6 and 1 don't match closely enough to blend, so No. 6 is shown alone."]
  reload(tab)
  expect has_ringing_drum(tab) and warnings(tab).is_empty()
}
