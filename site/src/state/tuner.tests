import test_tabs { BrowserTab }
import ../visitor { arrive, blend_the_drum, caption, has_blended_square, is_on, wait_for_patterns }

with test_tabs

// The Square at "Nos. 10 − 11 · 431 Hz · 30% No. 11".
const square_link = "/#figure=BGQAZABkAQkCCh4CAQABAigo1b8e8384"

fn work(tab: BrowserTab, control: Str) {
  if control == "Mix" { tab.type("Mix", "80") } else { tab.click(control) }
}

test "a link's figure outlasts a quick press on Flip, Mix or Blend with, but not on a thumbnail" {
  set_time_limit(120s)
  tab = arrive()
  for control in ["Flip", "Mix", "Blend with No. 3"] {
    blend_the_drum(tab)
    tab.visit(square_link)
    work(tab, control)
    wait_for_patterns()
    expect has_blended_square(tab)
  }

  tab.click("Flip")
  expect caption(tab) == "Nos. 10 + 11 · 431 Hz · 30% No. 11"
  blend_the_drum(tab)
  tab.visit(square_link)
  tab.click("Pattern 5")
  wait_for_patterns()
  expect is_on(tab, "Square") and caption(tab) == "No. 5 · 287 Hz"
}

test "Flip just after Undo doesn't lose the figure that's coming back" {
  set_time_limit(120s)
  tab = arrive(address: square_link)
  blend_the_drum(tab)
  tab.click("Undo")
  tab.click("Flip")
  wait_for_patterns()
  expect has_blended_square(tab)
}
