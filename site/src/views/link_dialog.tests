import test_tabs { css, wait }
import ../state/post { Copier }
import ../visitor { arrive, blend_the_square, has_blended_square, open_elsewhere }

data Refusing {}

Refusing is Copier {
  fn write(self, _text: Text) -> Copier.write { :refused }
}

with test_tabs, Copier = Refusing {}

test "a link that the browser won't copy is shown, ready to be copied by hand" {
  set_time_limit(120s)
  tab = arrive()
  tab.resize(320, 640)
  blend_the_square(tab)
  tab.press_in("Copy link", "enter")
  wait(100ms)
  expect tab.is_focused("Link") and not tab.is_visible("Link copied")
  expect not tab.overflows_horizontally(css("dialog"))
  address = tab.value("Link")
  tab.press("escape")
  expect not tab.is_visible("Link") and tab.is_focused("Copy link")
  expect has_blended_square(open_elsewhere(address))
}

test "a layer's link is shown over its print, which stays open" {
  set_time_limit(120s)
  tab = arrive()
  tab.click("Keep a print")
  wait(500ms)
  tab.click(css(".layers button", text: "Copy link"))
  wait(500ms)
  expect tab.is_focused("Link") and tab.value("Link").contains("/#figure=")
  tab.click("Done")
  expect not tab.is_visible("Link") and tab.is_visible("Print 1")
}
