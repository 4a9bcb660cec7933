import test_tabs { BrowserTab, css, wait }
import ../visitor { arrive_with_a_pinch, press, print_patterns, reload, shelf_of }

with test_tabs

// A test's step waits for the disk, so two tabs would never cross. With the disk full, each goes on
// without hearing of the other, and they then save in this order. A removal gets through a full
// disk, but the other tab only learns of it at a reload.
fn at_once(tabs: [BrowserTab], steps: fn()) {
  for tab in tabs { tab.set_storage_full(true) }
  steps()
  wait(500ms)
  for tab in tabs { tab.set_storage_full(false) }
  for tab in tabs { save_again(tab) }
}

// What couldn't be saved goes with the next change, so this makes some that leave nothing behind.
fn save_again(tab: BrowserTab) {
  if tab.is_visible("Close") { press(tab, "Close") }
  for button in ["Keep a print", "Cream", "Delete"] { press(tab, button) }
}

// What a tab shows, which the other has to show too after a reload.
fn lasting_shelf(tab: BrowserTab, other: BrowserTab) -> List<List<Int>> {
  reload(other)
  expect shelf_of(other) == shelf_of(tab)
  shelf_of(tab)
}

test "two tabs that overprint together both keep their layers" {
  set_time_limit(240s)
  (first, second) = (arrive_with_a_pinch(), arrive_with_a_pinch())
  print_patterns(first, [11, 11])
  first.click("Pattern 4")
  second.click("Pattern 2")
  at_once([first, second], () => {
    first.click("Overprint")
    second.click("Overprint")
  })

  expect shelf_of(first) == shelf_of(second)
  shown = lasting_shelf(first, second)
  expect shown == [[11, 11, 4, 2]] or shown == [[11, 11, 2, 4]]
}

test "if there's room for only one of them, the other gets a sheet of its own" {
  set_time_limit(240s)
  (first, second) = (arrive_with_a_pinch(), arrive_with_a_pinch())
  print_patterns(first, [11, 11, 11])
  first.click("Pattern 4")
  second.click("Pattern 2")
  at_once([second, first], () => {
    press(first, "Overprint")
    second.click("Overprint")
  })

  expect second.has_text(css("body"), "Its print is full or gone, so that layer is now Print 2.")
  expect not first.has_text(css("body"), "Its print is full or gone")
  expect shelf_of(first) == shelf_of(second)
  expect lasting_shelf(first, second) == [[2], [11, 11, 11, 4]]
}

// All that can be done to a print of Nos. 11 and 5, and the layers that it should leave of those.
table Revision   | buttons: List<Text>                     | left: List<Int> {
  choose_paper   | ["Indigo"]                              | [11, 5]
  remove_layer   | ["Remove the top layer"]                | [11]
  put_layer_back | ["Remove the top layer", "Put it back"] | [11, 5]
  delete         | ["Delete"]                              | []
  put_print_back | ["Delete", "Put it back"]               | [11, 5]
}

test "whatever another tab does to a print meanwhile, only the layers that it removed are gone" {
  set_time_limit(600s)
  revision = each(Revision.all)
  (first, second) = (arrive_with_a_pinch(), arrive_with_a_pinch())
  print_patterns(first, [11, 5])
  first.click("Pattern 4")
  press(second, "Open print 1")
  at_once([first, second], () => {
    first.click("Overprint")
    for button in revision.buttons { press(second, button) }
  })

  shown = lasting_shelf(second, first)
  expect shown.map(numbers => numbers.sorted()) == [(revision.left + [4]).sorted()]
}

test "choosing a paper doesn't bring back what another tab has just removed" {
  set_time_limit(240s)
  button = each("Remove the top layer", "Delete")
  (first, second) = (arrive_with_a_pinch(), arrive_with_a_pinch())
  print_patterns(first, [11, 5])
  for tab in [first, second] { press(tab, "Open print 1") }
  at_once([first, second], () => {
    press(first, button)
    press(second, "Indigo")
  })

  left: List<List<Int>> = if button == "Delete" { [] } else { [[11]] }
  expect lasting_shelf(first, second) == left
}
