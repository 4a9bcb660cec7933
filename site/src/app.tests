import test_tabs { css, open_tab, wait }

with test_tabs

test "a dozen patterns are offered, and the caption names the one that's chosen" {
  tab = open_tab("/")
  wait(50ms)
  frequencies = tab.texts(css(".hertz"))
  expect frequencies.size == 12
  tab.click("Pattern 4")
  expect tab.texts(css(".caption")) == ["No. 4 · {frequencies[3]}"]
}

test "the sound is off until it's asked for" {
  tab = open_tab("/")
  expect tab.attribute("Sound", "aria-pressed") == "false"
  tab.click("Sound")
  wait(100ms)
  expect tab.attribute("Sound", "aria-pressed") == "true"
  tab.click("Sound")
  expect tab.attribute("Sound", "aria-pressed") == "false"
}
