import test_tabs { BrowserTab, TestColor, css, wait }
import ../rules/link { Link }
import ../visitor {
  arrive, arrive_with_a_pinch, caption, click_plate, has_ringing_drum, is_on, layers,
  open_elsewhere, patterns, press, print_patterns, reload, ring_the_drum, shelf_of, start_from,
  tally, undo, wait_for_patterns,
}

with test_tabs

// The grid's corner is 10 hundredths of the sheet's width from its top and its left.
fn print_color(tab: BrowserTab, x: F64, y: F64) -> TestColor {
  scale = tab.bounding_box(css("#print")).width / 100.0
  tab.color_at(css("#print"), (x + 10.0) * scale, (y + 10.0) * scale)
}

fn has_saffron_near(tab: BrowserTab, x: F64, y: F64) -> Bool {
  [-0.2, -0.1, 0.0, 0.1, 0.2].any(step => print_color(tab, x + step, y + step).r > 150)
}

test "README's first print has a ring of sand and its caption" {
  set_time_limit(120s)
  tab = arrive()
  ring_the_drum(tab)
  tab.click("Sprinkle all over")
  wait(5s)
  press(tab, "Keep a print")
  expect tab.is_visible("Print 1") and tab.name_of(css("#print")) == "No. 6 · 505 Hz"

  // The ring's radius is 16.1 cells, and the paper is charcoal.
  expect print_color(tab, 56.1, 40.0).g > 100 and print_color(tab, 47.0, 40.0).g < 50
}

test "a print shows the sand where it lay, and leaves it on the plate" {
  set_time_limit(120s)
  tab = arrive()
  tab.click("Pattern 2")
  wait(9s)
  before = tally(tab)
  tab.click("Keep a print")
  wait(500ms)
  expect layers(tab) == ["No. 2 · 178 Hz {before.0.with_commas()} grains"]
  expect has_saffron_near(tab, 25.0, 40.0) and not has_saffron_near(tab, 40.0, 25.0)
  tab.click("Close")
  expect tally(tab) == before
}

test "a print and its paper outlast a reload, and it downloads as a large PNG" {
  set_time_limit(120s)
  tab = arrive()
  tab.click("Keep a print")
  tab.click("Cream")
  wait(500ms)
  reload(tab)
  tab.click("Open print 1")
  expect print_color(tab, -8.0, -8.0) == TestColor { r: 0xf3, g: 0xea, b: 0xd6, a: 255 }
  tab.click("Download")
  wait(500ms)
  [file] = tab.downloads() else panic("there should be one download")
  expect file.name == "sand-print-1.png" and file.body[1..4] == "PNG".bytes
  expect file.body.be32(16) == 2000 and file.body.be32(20) == 2400
}

test "there's no printing a bare plate, or one whose patterns aren't ready" {
  set_time_limit(120s)
  tab = arrive()
  tab.click("Square")
  expect tab.is_disabled("Keep a print")
  wait_for_patterns()
  expect tab.is_enabled("Keep a print")
  tab.click("Tip it off")
  expect tab.is_disabled("Keep a print")
}

fn pour_afresh(tab: BrowserTab) {
  tab.click("Tip it off")
  tab.click("Sprinkle all over")
}

test "an overprint goes on the newest print, and can be taken off again" {
  set_time_limit(120s)
  tab = arrive()
  expect tab.is_disabled("Overprint")
  for _ in 0..2 {
    pour_afresh(tab)
    press(tab, "Keep a print")
    tab.click("Close")
  }

  start_from(tab, "Drum")
  tab.click("Pattern 1")
  pour_afresh(tab)
  press(tab, "Overprint")
  expect tab.is_visible("Print 2")
  expect layers(tab) == ["No. 11 · 518 Hz 16,000 grains", "No. 1 · 220 Hz 16,000 grains"]
  press(tab, "Remove the top layer")
  expect layers(tab).size == 1 and not tab.is_visible("Remove the top layer")
  press(tab, "Put it back")
  expect layers(tab).size == 2
  press(tab, "Close")
  press(tab, "Open print 1")
  press(tab, "Use this figure again")
  expect is_on(tab, "Flower")
}

test "a deleted print can be put back, even after another has taken its number" {
  set_time_limit(120s)
  tab = arrive()
  press(tab, "Keep a print")
  press(tab, "Delete")
  expect not tab.is_visible("Open print 1")
  tab.press_in("Keep a print", "enter")
  press(tab, "Close")
  press(tab, "Put it back")
  expect tab.is_visible("Open print 1") and tab.is_visible("Open print 2")
}

test "two tabs share the shelf, and a print that one deletes closes in the other" {
  set_time_limit(120s)
  (first, second) = (arrive(), arrive())
  press(first, "Keep a print")
  press(second, "Open print 1")
  expect first.is_visible("Print 1")
  press(second, "Delete")
  expect not first.is_visible("Print 1")
}

test "a print that's put back in one tab doesn't spring open in another" {
  set_time_limit(120s)
  (first, second) = (arrive(), arrive())
  press(first, "Keep a print")
  for button in ["Open print 1", "Delete", "Put it back"] { press(second, button) }
  expect not first.is_visible("Print 1") and first.is_enabled("Open print 1")
}

test "an overprint shows both patterns' lines" {
  set_time_limit(120s)
  tab = arrive()
  tab.click("Pattern 2")
  wait(6s)
  press(tab, "Keep a print")
  press(tab, "Close")
  tab.click("Pattern 3")
  wait(6s)
  press(tab, "Overprint")
  expect has_saffron_near(tab, 25.0, 40.0) and has_saffron_near(tab, 40.0, 25.0)
  expect not has_saffron_near(tab, 25.0, 25.0)
}

test "a new print is on the paper of the newest, and not on the last that was chosen" {
  set_time_limit(120s)
  tab = arrive_with_a_pinch()
  for button in ["Keep a print", "Cream", "Close", "Keep a print"] { press(tab, button) }
  expect tab.is_visible("Print 2") and is_on(tab, "Cream")
  for button in ["Indigo", "Close", "Open print 1", "Charcoal"] { press(tab, button) }
  expect is_on(tab, "Charcoal")
  reload(tab)
  press(tab, "Keep a print")
  expect tab.is_visible("Print 3") and is_on(tab, "Indigo")
}

fn overprint_pattern(tab: BrowserTab, number: Int) {
  tab.click("Pattern {number}")
  press(tab, "Overprint")
}

test "a layer that's put back after its print has filled up gets a sheet of its own" {
  set_time_limit(120s)
  tab = arrive_with_a_pinch()
  print_patterns(tab, [1, 2, 3, 4])
  press(tab, "Open print 1")
  press(tab, "Indigo")
  press(tab, "Remove the top layer")
  tab.click("Close")
  overprint_pattern(tab, 5)
  press(tab, "Put it back")
  expect patterns(tab) == [1, 2, 3, 5]
  expect tab.is_visible("Its print is full or gone, so that layer is now Print 2.")
  tab.click("Close")
  press(tab, "Open print 2")
  expect patterns(tab) == [4] and is_on(tab, "Indigo")
}

type Meanwhile = overprint | keep | remove_another | delete

test "whatever is done meanwhile, taking up every offer to put back loses no layer" {
  set_time_limit(240s)
  tab = arrive_with_a_pinch()
  print_patterns(tab, [1, 2, 3, 4])
  press(tab, "Open print 1")
  var made: List<Int> = [1, 2, 3, 4]
  press(tab, "Remove the top layer")
  match each(Meanwhile.all) {
    :overprint => {
      tab.click("Close")
      overprint_pattern(tab, 5)
      made.push(5)
    }
    :keep => {
      tab.click("Close")
      press(tab, "Keep a print")
      made.push(4)
    }
    :remove_another => press(tab, "Remove the top layer")
    :delete => press(tab, "Delete")
  }

  // The offers are taken from the newest to the oldest, or the other way round.
  position = each("nth-child", "nth-last-child")
  offer = css(":{position}(1 of [data-kind]:has(button ~ button)) button", text: "Put it back")
  while tab.count(css("button", text: "Put it back")) > 0 { press(tab, offer) }
  reload(tab)
  kept = shelf_of(tab)
  expect kept.flat_map(numbers => copy numbers).sorted() == made
  for i, numbers in kept {
    press(tab, "Open print {kept.size - i}")
    expect patterns(tab) == numbers
    press(tab, "Close")
  }
}

fn in_layer(number: Int, button: Str) -> Text {
  css(".layers li:nth-child({number}) button", text: button)
}

const fiddle_blend = "Nos. 6 + 7 · 426 and 431 Hz · 80% No. 7"

// The Fiddle's blend in a pinch of jade, under the Drum's No. 6 in a pinch of rose.
fn print_fiddle_and_drum(tab: BrowserTab) {
  start_from(tab, "Fiddle")
  for button in ["Tip it off", "Pattern 6", "Blend with No. 7", "Jade"] { tab.click(button) }
  tab.type("Mix", "80")
  click_plate(tab, 40.0, 20.0)
  press(tab, "Keep a print")
  tab.click("Close")
  ring_the_drum(tab)
  for button in ["Tip it off", "Rose"] { tab.click(button) }
  click_plate(tab, 40.0, 20.0)
  press(tab, "Overprint")
  reload(tab)
}

test "each layer brings back its own figure, as one step if that changes anything" {
  set_time_limit(120s)
  tab = arrive()
  print_fiddle_and_drum(tab)
  press(tab, "Open print 1")
  expect layers(tab) == ["{fiddle_blend} 300 grains", "No. 6 · 505 Hz 300 grains"]
  expect not tab.is_visible("Use this plate again")
  press(tab, in_layer(2, "Use this figure again"))
  expect has_ringing_drum(tab) and tab.is_disabled("Undo")

  press(tab, "Open print 1")
  tab.press_in(in_layer(1, "Use this figure again"), "enter")
  wait_for_patterns()
  expect is_on(tab, "Fiddle") and caption(tab) == fiddle_blend and not tab.is_visible("Print 1")
  (lying, spilled, poured) = tally(tab)
  expect lying > 0 and spilled > 0 and poured == 32_000
  undo(tab)
  expect has_ringing_drum(tab) and tab.is_disabled("Undo")
}

test "each layer's link has that layer's figure and colors" {
  set_time_limit(120s)
  tab = arrive()
  print_fiddle_and_drum(tab)
  press(tab, "Open print 1")
  links = [1, 2].map(number => visitor.copy_link(tab, button: in_layer(number, "Copy link")))
  expect tab.is_visible("Print 1")
  expect links.map(it => Link.read(it.cut('#').1 else "")?.colors else []) == [[:jade], [:rose]]
  friend = open_elsewhere(links[0])
  expect is_on(friend, "Fiddle") and caption(friend) == fiddle_blend
  expect has_ringing_drum(open_elsewhere(links[1], browser: "another"))
}

// A layer of one grain on the Drum, as the page has saved it. At first, layers kept no choice.
fn saved_layer(shown: Str, chosen: Int? = none) -> Text {
  choice = if chosen is some(rank) { `"choice":{"chosen":` + "{rank}" + "}," } else { "" }
  `{"plate":{"shape":{"sides":4,"corners":0,"petals":0,"twist":0,"waist":0,"stretch":0},`
    + `"rim":"clamped","holes":[],"pins":[]},`
    + choice
    + `"caption":"`
    + shown
    + `","packed":"KAAoAAUH"}`
}

// Older versions saved all of a print as one record.
fn arrive_with_old_print(paper: Str, saved_layers: [Text]) -> BrowserTab {
  tab = arrive()
  record = `{"number":1,"paper":"` + paper + `","layers":[` + saved_layers.join(",") + "]}"
  tab.store_file("prints/old", record.bytes)
  reload(tab)
  tab
}

test "an older layer keeps its caption, downloads, and offers only its plate" {
  set_time_limit(120s)
  tab = arrive_with_old_print("cream", [saved_layer("Nos. 2 + 3 · 350 Hz")])
  tab.click("Tip it off")
  click_plate(tab, 40.0, 20.0)
  tab.click("Pattern 1")
  press(tab, "Overprint")
  expect layers(tab)[0] == "Nos. 2 + 3 · 350 Hz 1 grain"
  expect tab.texts(css(".layers li:nth-child(1) button")) == ["Use this plate again"]
  expect tab.is_visible(in_layer(2, "Use this figure again"))
  press(tab, "Download")
  expect tab.downloads().size == 1
  press(tab, "Use this plate again")
  expect is_on(tab, "Drum") and caption(tab) == "No. 1 · 220 Hz"
}

test "a print that was saved as one record takes an overprint, and gives up its own layers" {
  set_time_limit(120s)
  tab = arrive_with_old_print("indigo", [
    saved_layer("No. 1 · 220 Hz", chosen: 0),
    saved_layer("No. 2 · 350 Hz", chosen: 1),
    saved_layer("No. 4 · 470 Hz", chosen: 3),
  ])

  start_from(tab, "Drum")
  overprint_pattern(tab, 6)
  expect patterns(tab) == [1, 2, 4, 6] and is_on(tab, "Indigo")
  press(tab, "Close")
  expect tab.is_enabled("Keep a print") and tab.is_disabled("Overprint")
  for button in ["Open print 1", "Remove the top layer", "Remove the top layer", "Cream"] {
    press(tab, button)
  }

  reload(tab)
  expect shelf_of(tab) == [[1, 2]]
  press(tab, "Open print 1")
  expect is_on(tab, "Cream")
}
