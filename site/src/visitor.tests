// What the page tests share: ways to use the page, and to read it back.
import json
import test_tabs { BrowserTab, css, open_blank_tab, wait }
import ./rules/figure { Figure }
import ./rules/link { square_fragment }
import ./rules/plate { Plate }

// The sand moves as far at this frame rate as at a faster one, for a third of the work.
fn new_tab(browser: Str = "tab") -> BrowserTab {
  tab = open_blank_tab(browser: browser)
  tab.set_frame_rate(20)
  tab
}

pub fn arrive(address: Str = "/", browser: Str = "tab") -> BrowserTab {
  tab = new_tab(browser: browser)
  tab.visit(address)
  wait_for_patterns()
  tab
}

// The text may have been saved for a new visit, or by this tab for a reload. Its patterns have yet
// to come.
pub fn open_with_saved(text: Str, is_reload: Bool = false) -> BrowserTab {
  tab = new_tab()
  if is_reload { tab.store(:session, "tab-plate", text) } else { tab.store(:local, "plate", text) }
  tab.visit("/")
  tab
}

pub fn reload(tab: BrowserTab) {
  tab.reload()
  wait_for_patterns()
}

// A worker takes 10 ms in a test.
pub fn wait_for_patterns() { wait(30ms) }

// The grains on the plate, those spilled and those poured.
pub fn tally(tab: BrowserTab) -> (Int, Int, Int) {
  figures =
    tab.texts(css(".tally dd")).map(text => text.replace(",", "").to_int() else panic("{text}"))
  (figures[0], figures[1], figures[2])
}

// Where a point of the grid is on a canvas, in the screen's pixels.
pub fn pixel(tab: BrowserTab, canvas: Str, x: F64, y: F64) -> (F64, F64) {
  scale = tab.bounding_box(css(canvas)).width / 80.0
  (x * scale, y * scale)
}

pub fn color(tab: BrowserTab, canvas: Str, x: F64, y: F64) -> test_tabs.TestColor {
  (left, top) = pixel(tab, canvas, x, y)
  tab.color_at(css(canvas), left, top)
}

// The colors of any sand among the 16 pixels around a point of the grid.
pub fn sand_near(tab: BrowserTab, x: F64, y: F64) -> List<test_tabs.TestColor> {
  (left, top) = pixel(tab, "#sand", x, y)
  List
    .filled_by(16, i => tab.color_at(css("#sand"), left - 1.5 + F64(i % 4), top - 1.5 + F64(i / 4)))
    .filter(it => it.a > 0)
}

pub fn frequencies(tab: BrowserTab) -> List<Int> {
  tab.texts(css(".hertz")).map(text => text.replace(" Hz", "").to_int() else panic("{text}"))
}

pub fn start_from(tab: BrowserTab, preset: Str) {
  tab.click(preset)
  wait_for_patterns()
}

pub fn has_plate_at(tab: BrowserTab, x: F64, y: F64) -> Bool { color(tab, "#plate", x, y).a == 255 }

pub fn caption(tab: BrowserTab) -> Text { tab.texts(css(".caption"))[0] }

// The line under the tools.
pub fn advice(tab: BrowserTab) -> Text { tab.texts(css(".advice"))[0] }

pub fn saved_plate(tab: BrowserTab) -> Plate {
  json.decode_saved<Figure>(tab.stored(:local, "plate") else panic("it's saved")).plate
}

pub fn click_plate(tab: BrowserTab, x: F64, y: F64) {
  tab.point_at(css("#hand"), x, y)
  tab.pointer_down()
  tab.pointer_up()
}

// The Square at "Nos. 10 − 11 · 431 Hz · 30% No. 11".
pub fn blend_the_square(tab: BrowserTab) {
  start_from(tab, "Square")
  tab.click("Pattern 10")
  tab.click("Blend with No. 11")
  tab.type("Mix", "30")
  tab.click("Flip")
}

// A link to the same figure.
pub const square_link = "/#" + square_fragment

pub fn has_blended_square(tab: BrowserTab) -> Bool {
  is_on(tab, "Square")
    and caption(tab) == "Nos. 10 − 11 · 431 Hz · 30% No. 11"
    and tab.value("Mix") == "30"
    and is_on(tab, "Flip")
}

// The Drum at "Nos. 2 + 3 · 350 Hz · 50% No. 3".
pub fn blend_the_drum(tab: BrowserTab) {
  start_from(tab, "Drum")
  tab.click("Pattern 2")
  tab.click("Blend with No. 3")
}

// The Drum at "No. 6 · 505 Hz".
pub fn ring_the_drum(tab: BrowserTab) {
  start_from(tab, "Drum")
  tab.click("Pattern 6")
}

pub fn has_ringing_drum(tab: BrowserTab) -> Bool {
  is_on(tab, "Drum") and caption(tab) == "No. 6 · 505 Hz"
}

pub fn is_on(tab: BrowserTab, button: Str) -> Bool {
  tab.attribute(button, "aria-pressed") == "true"
}

// A button that can't be switched on is neither on nor off.
pub fn is_off(tab: BrowserTab, button: Str) -> Bool {
  tab.attribute(button, "aria-pressed") == "false"
}

pub fn undo(tab: BrowserTab) {
  tab.click("Undo")
  wait_for_patterns()
}

pub fn redo(tab: BrowserTab) {
  tab.click("Redo")
  wait_for_patterns()
}

// Each toast ends with the button that dismisses it.
pub fn warnings(tab: BrowserTab) -> List<Text> {
  tab.texts(css("[data-kind=warning]")).map(text => text.replace(" ×", ""))
}

// A test gives each browser a host of its own, so a link is opened by the rest of it.
pub fn path_of(link: Str) -> Text {
  ["http:" | "https:", "", _, path] = link.split('/').list() else panic("{link} isn't a whole link")
  "/{path}"
}

// Opens a link in a browser that has never seen the page.
pub fn open_elsewhere(link: Str, browser: Str = "friend") -> BrowserTab {
  arrive(address: path_of(link), browser: browser)
}

pub fn copy_link(tab: BrowserTab, button: Str = "Copy link") -> Text {
  tab.click(button)
  wait(10ms)
  tab.copied() else panic("nothing was copied")
}

// This waits out a double click's half second, in which the page would drop the next press.
pub fn press(tab: BrowserTab, button: Str) {
  tab.click(button)
  wait(500ms)
}

pub fn layers(tab: BrowserTab) -> List<Text> { tab.texts(css(".layers p")) }

// The numbers of the patterns that the open print's layers were made with.
pub fn patterns(tab: BrowserTab) -> List<Int> { layers(tab).map(layer => pattern_in(layer)) }

// The same for each print on the shelf, from the newest to the oldest.
pub fn shelf_of(tab: BrowserTab) -> List<List<Int>> {
  List.filled_by(tab.count(css(".shelf li")), i => {
    captions = tab.name_of(css(".shelf li:nth-child({i + 1}) canvas")).split_text(", under ").list()
    captions.map(it => pattern_in(it))
  })
}

fn pattern_in(text: Str) -> Int {
  text.cut_text(" ·").0.strip_prefix("No. ")?.to_int() else panic("{text}")
}

// The Drum with a pinch of sand, which is much quicker to print than a plateful.
pub fn arrive_with_a_pinch() -> BrowserTab {
  tab = arrive()
  start_from(tab, "Drum")
  tab.click("Tip it off")
  click_plate(tab, 40.0, 20.0)
  tab
}

// Starts a print with the first of these patterns, overprints it with the rest, and closes it.
pub fn print_patterns(tab: BrowserTab, numbers: [Int]) {
  for i, number in numbers {
    tab.click("Pattern {number}")
    press(tab, if i == 0 { "Keep a print" } else { "Overprint" })
    press(tab, "Close")
  }
}
