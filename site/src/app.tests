import test_tabs { css, open_tab, wait }
import ./visitor { arrive }

with test_tabs

test "a dozen patterns are offered, and the caption names the one that's chosen" {
  tab = open_tab("/")
  wait(50ms)
  frequencies = tab.texts(css(".hertz"))
  expect frequencies.size == 12
  tab.click("Pattern 4")
  expect tab.texts(css(".caption")) == ["No. 4 · {frequencies[3]}"]
}

test "the sound is off until it's asked for" {
  tab = open_tab("/")
  expect tab.attribute("Sound", "aria-pressed") == "false"
  tab.click("Sound")
  wait(100ms)
  expect tab.attribute("Sound", "aria-pressed") == "true"
  tab.click("Sound")
  expect tab.attribute("Sound", "aria-pressed") == "false"
}

test "the page fits a phone and a tablet, and the plate stays in sight" {
  set_time_limit(120s)
  tab = arrive()
  tab.click("Punch")
  for (width, height) in [(360, 740), (820, 600)] {
    tab.resize(width, height)
    tab.click("Sprinkle all over")
    stage = tab.bounding_box(css("#plate"))
    expect 0.0 <= stage.y and stage.y + stage.height <= F64(height)
    expect not tab.overflows_horizontally(css("html"))
  }
}
