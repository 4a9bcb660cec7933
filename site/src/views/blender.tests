import test_tabs { BrowserTab, css }
import ../visitor { arrive, caption, color, frequencies, start_from, wait_for_patterns }

with test_tabs

fn offers(tab: BrowserTab) -> List<Text> { tab.texts(css(".offers button")) }

// The plate is bare slate where it's still, and tinted where it swings.
fn is_still(tab: BrowserTab, x: F64, y: F64) -> Bool {
  tint = color(tab, "#plate", x, y)
  (tint.r - 0x27).abs() <= 2 and (tint.b - 0x31).abs() <= 2
}

test "a drum's twin patterns are offered for blending, and its lone ones aren't" {
  set_time_limit(120s)
  tab = arrive()
  start_from(tab, "Drum")
  tab.click("Pattern 5")
  expect offers(tab) == ["No. 4"]
  tab.click("Pattern 6")
  expect offers(tab).is_empty() and tab.has_text(css(".blender"), "No. 6 stands alone.")
}

test "each pattern is offered just the partners whose shown frequencies are within 3%" {
  set_time_limit(120s)
  tab = arrive()
  start_from(tab, "Drum")
  tab.click("Free")
  wait_for_patterns()
  hertz = frequencies(tab)
  for chosen, own in hertz {
    tab.click("Pattern {chosen + 1}")
    near = List
      .filled_by(12, rank => rank)
      .filter(rank => rank != chosen and 100 * max(own, hertz[rank]) <= 103 * min(own, hertz[rank]))
    expect offers(tab) == near.map(rank => "No. {rank + 1}")
  }

  // A free circle's wave numbers 5.318 and 5.331 each come twice.
  tab.click("Pattern 9")
  expect offers(tab) == ["No. 8", "No. 10", "No. 11"]
}

test "a blend can be mixed, flipped and switched off" {
  set_time_limit(120s)
  tab = arrive()
  start_from(tab, "Drum")
  tab.click("Pattern 2")
  expect is_still(tab, 40.0, 25.0) and not is_still(tab, 55.0, 25.0)
  tab.click("Blend with No. 3")
  expect caption(tab) == "Nos. 2 + 3 · 350 Hz · 50% No. 3" and is_still(tab, 55.0, 25.0)
  tab.click("Flip")
  expect caption(tab) == "Nos. 2 − 3 · 350 Hz · 50% No. 3" and is_still(tab, 25.0, 25.0)
  tab.type("Mix", "100")
  expect tab.is_visible("100% No. 3") and is_still(tab, 25.0, 40.0)
  expect caption(tab) == "Nos. 2 − 3 · 350 Hz · 100% No. 3"
  tab.click("Blend with No. 3")
  expect caption(tab) == "No. 2 · 350 Hz" and not tab.is_visible("Mix")
}

test "stretching the plate parts the frequencies, and ends the blend" {
  set_time_limit(120s)
  tab = arrive()
  start_from(tab, "Drum")
  tab.click("Pattern 2")
  tab.click("Blend with No. 3")
  tab.type("Stretch", "50")
  wait_for_patterns()
  expect caption(tab).starts_with("No. 2 ·") and offers(tab).is_empty()
}

test "on a phone, a blend's long caption doesn't push the plate down" {
  set_time_limit(120s)
  tab = arrive()
  tab.resize(320, 640)
  start_from(tab, "Fiddle")
  tab.click("Pattern 6")
  height = tab.bounding_box(css(".scene")).height
  tab.click("Blend with No. 7")
  tab.type("Mix", "100")
  expect caption(tab) == "Nos. 6 + 7 · 426 and 431 Hz · 100% No. 7"
  expect tab.bounding_box(css(".scene")).height == height
}
