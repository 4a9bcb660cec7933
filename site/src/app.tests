import test_tabs { css, open_tab, wait }

with test_tabs

test "a dozen patterns are offered, and the caption names the one that's chosen" {
  tab = open_tab("/")
  wait(50ms)
  frequencies = tab.texts(css(".hertz"))
  expect frequencies.size == 12
  tab.click("Pattern 4")
  expect tab.texts(css(".caption")) == ["No. 4 · {frequencies[3]}"]
}
