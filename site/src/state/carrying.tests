import json
import test_tabs { BrowserTab, css, wait }
import ../rules/outline { Shape }
import ../rules/plate { Hole }
import ../rules/spot { Spot }
import ../visitor {
  advice, arrive, caption, click_plate, copy_link, frequencies, has_plate_at, is_on, open_elsewhere,
  open_with_saved, redo, reload, saved_plate, start_from, tally, undo, wait_for_patterns,
}

with test_tabs

// Places here are in cells from the middle of the plate.
type Place = (F64, F64)

fn point_at(tab: BrowserTab, place: Place) {
  tab.point_at(css("#hand"), 40.0 + place.0, 40.0 + place.1)
}

// The Drum with no sand, with marks made by the tool and its options, and with Move in hand.
fn drum_with(buttons: [Str], places: [Place]) -> BrowserTab {
  tab = arrive()
  start_from(tab, "Drum")
  tab.click("Tip it off")
  for button in buttons { tab.click(button) }
  for (right, down) in places { click_plate(tab, 40.0 + right, 40.0 + down) }
  wait_for_patterns()
  tab.click("Move")
  tab
}

fn pinned_drum() -> BrowserTab { drum_with(["Pin"], [(0.0, 0.0)]) }

fn carry_to(tab: BrowserTab, from: Place, to: Place) {
  point_at(tab, from)
  tab.pointer_down()
  point_at(tab, to)
}

fn let_go(tab: BrowserTab) {
  tab.pointer_up()
  wait_for_patterns()
}

fn drag(tab: BrowserTab, from: Place, to: Place) {
  carry_to(tab, from, to)
  let_go(tab)
}

// The holes' places, and then the pins'.
fn places(tab: BrowserTab) -> List<Place> {
  saved_plate(tab).marks().map(mark => (mark.center().x - 40.0, mark.center().y - 40.0))
}

// The place and the radius of the one ring of a class.
fn ring(tab: BrowserTab, target: Str) -> (F64, F64, F64)? {
  if tab.count(css(target)) == 0 { return none }
  sizes =
    ["cx", "cy", "r"].map(name => tab.attribute(css(target), name)?.to_float() else panic("{name}"))
  (sizes[0] - 40.0, sizes[1] - 40.0, sizes[2])
}

const usual_advice = "Drag a hole or a pin to move it. Escape calls it off."

// Whether the last step to undo is still the one that made the plate's only mark.
fn is_one_step_from_bare(tab: BrowserTab) -> Bool {
  undo(tab)
  is_on(tab, "Drum")
}

test "a pin is dragged, and the patterns change only when it's let go" {
  set_time_limit(120s)
  tab = pinned_drum()
  expect tab.texts(css("[aria-label=Tool] button")) == ["Pour", "Punch", "Pin", "Move", "Remove"]
  expect advice(tab) == usual_advice and frequencies(tab)[..3] == [251, 350, 350]
  carry_to(tab, (0.0, 0.0), (15.0, 0.0))
  wait_for_patterns()
  expect ring(tab, ".welcome") == some((15.0, 0.0, 0.9)) and places(tab) == [(0.0, 0.0)]
  expect frequencies(tab)[..3] == [251, 350, 350]
  let_go(tab)
  expect frequencies(tab)[..3] == [237, 350, 374] and places(tab) == [(15.0, 0.0)]
}

test "a hole that's taken by its edge goes as far as the hand does, and is saved there" {
  set_time_limit(120s)
  tab = drum_with(["Punch", "Medium"], [(-10.0, 0.0)])
  carry_to(tab, (-7.0, 0.0), (13.3, 4.7))
  expect ring(tab, ".welcome") == some((10.0, 5.0, 4.5))
  let_go(tab)
  expect saved_plate(tab).holes == [Hole { center: Point { x: 50.0, y: 45.0 }, size: :medium }]
  expect has_plate_at(tab, 30.0, 40.0) and not has_plate_at(tab, 50.0, 45.0)
  expect frequencies(tab)[..3] == [223, 340, 353]
  reload(tab)
  expect frequencies(tab)[..3] == [223, 340, 353]
}

test "a move is one step to undo, and letting go where it began is none" {
  set_time_limit(120s)
  tab = pinned_drum()
  tab.click("Pattern 6")
  expect caption(tab) == "No. 6 · 542 Hz"
  carry_to(tab, (0.0, 0.0), (0.5, 0.0))
  for step in 2..=30 { point_at(tab, (F64(step) / 2.0, 0.0)) }
  let_go(tab)
  expect caption(tab) == "No. 6 · 505 Hz"
  undo(tab)
  expect caption(tab) == "No. 6 · 542 Hz" and places(tab) == [(0.0, 0.0)]
  redo(tab)
  expect caption(tab) == "No. 6 · 505 Hz"

  carry_to(tab, (15.0, 0.0), (20.0, 9.0))
  point_at(tab, (15.3, 0.0))
  let_go(tab)
  undo(tab)
  expect caption(tab) == "No. 6 · 542 Hz" and is_one_step_from_bare(tab)
}

test "a hole that's dragged too near the edge stays where it was, and the page says why" {
  set_time_limit(120s)
  tab = drum_with(["Punch", "Medium"], [(-10.0, 0.0)])
  carry_to(tab, (-10.0, 0.0), (33.0, 0.0))
  expect ring(tab, ".unwelcome") == some((33.0, 0.0, 4.5)) and ring(tab, ".welcome") is none
  let_go(tab)
  expect advice(tab) == "That's too near the edge, so it stays put."
  expect places(tab) == [(-10.0, 0.0)] and frequencies(tab)[0] == 223
  expect is_one_step_from_bare(tab)
  redo(tab)
  drag(tab, (-10.0, 0.0), (30.0, 0.0))
  expect places(tab) == [(30.0, 0.0)] and frequencies(tab)[0] == 217
  expect advice(tab) == usual_advice
}

test "a pin can't land by another or off the table, and a press on no mark does nothing" {
  set_time_limit(120s)
  tab = drum_with(["Pin", "Mirrored"], [(-10.0, 0.0)])
  drag(tab, (0.0, 0.0), (10.0, 0.0))
  expect advice(tab) == usual_advice
  drag(tab, (-10.0, 0.0), (7.0, 0.0))
  expect advice(tab) == "That's too near another hole or pin, so it stays put."
  drag(tab, (10.0, 0.0), (55.0, 0.0))
  expect advice(tab) == "That's too near the edge, so it stays put."
  expect places(tab) == [(-10.0, 0.0), (10.0, 0.0)]

  // Its mirror image doesn't follow.
  drag(tab, (-10.0, 0.0), (6.0, 0.0))
  expect places(tab) == [(6.0, 0.0), (10.0, 0.0)]
}

test "a dashed hole can be dragged to where it fits" {
  set_time_limit(120s)
  tab = drum_with(["Punch", "Small"], [(30.0, 0.0)])
  tab.type("Waist", "100")
  wait_for_patterns()
  expect tab.count(css(".stranded")) == 1 and frequencies(tab)[1] == 365
  carry_to(tab, (30.0, 0.0), (30.2, 0.0))
  expect ring(tab, ".unwelcome") == some((30.0, 0.0, 2.5))
  let_go(tab)
  expect advice(tab) == usual_advice
  drag(tab, (30.0, 0.0), (8.0, 0.0))
  expect tab.count(css(".stranded")) == 0 and frequencies(tab)[1] == 362
}

test "one of sixteen pins moves, and the others stay" {
  set_time_limit(120s)
  lines = [-15.0, -5.0, 5.0, 15.0]
  var pins = List.filled_by(16, i => (lines[i % 4], lines[i / 4]))
  tab = drum_with(["Pin"], pins)
  expect frequencies(tab)[0] == 456
  drag(tab, (-15.0, -15.0), (0.0, -25.0))
  pins[0] = (0.0, -25.0)
  expect places(tab) == pins and frequencies(tab)[0] == 444
}

test "the sand falls through a hole where it lands, and not on its way there" {
  set_time_limit(120s)
  tab = drum_with(["Punch", "Large"], [(-15.0, 0.0)])
  tab.click("Sprinkle all over")
  carry_to(tab, (-15.0, 0.0), (15.0, 0.0))
  expect tally(tab).0 == 16_000
  tab.pointer_up()

  // The hole is 8² / (37² - 8²) of the plate, which is 785 grains of 16,000.
  expect 695 < 16_000 - tally(tab).0 < 875
}

test "holes that were repeated all round move by whole cells, and a link still holds them" {
  set_time_limit(120s)
  tab = drum_with(["Punch", "Small", "All round"], [])
  tab.type("Sides", "5")
  tab.click("Punch")
  click_plate(tab, 40.0, 20.0)
  tab.click("Move")
  before = places(tab)
  (x, y) = before[1]
  drag(tab, (x, y), (x + 10.0, y + 2.0))
  drag(tab, (x + 10.0, y + 2.0), (x - 20.0, y + 5.0))
  after = places(tab)
  expect after[1].0.is_near(x - 20.0, 1e-12) and after[1].1.is_near(y + 5.0, 1e-12)
  expect after.size == 5 and after[0] == before[0] and after[2..] == before[2..]

  friend = open_elsewhere(copy_link(tab))
  expect saved_plate(friend) == saved_plate(tab) and frequencies(friend) == frequencies(tab)
}

type Interruption = escape | other_tool | cancel | undo_and_redo

test "a move that's called off changes nothing, even when the finger goes on" {
  set_time_limit(120s)
  tab = pinned_drum()
  tab.finger_down(css("#hand"), 40.0, 40.0)
  tab.finger_move(css("#hand"), 50.0, 40.0)
  expect ring(tab, ".welcome") == some((10.0, 0.0, 0.9))
  interruption = each(Interruption.all)
  match interruption {
    :escape => tab.press("escape")
    :other_tool => for tool in ["Remove", "Move"] { tab.press_in(tool, "enter") }
    :cancel => tab.cancel_touch()
    :undo_and_redo => for keys in ["ctrl+z", "ctrl+shift+z"] { tab.press(keys) }
  }

  expect ring(tab, ".welcome") is none
  if interruption != :cancel {
    tab.finger_move(css("#hand"), 55.0, 40.0)
    tab.finger_up()
  }

  expect places(tab) == [(0.0, 0.0)] and advice(tab) == usual_advice and is_one_step_from_bare(tab)
}

test "leaving the window calls a move off, though the button is let go later" {
  set_time_limit(120s)
  tab = pinned_drum()
  carry_to(tab, (0.0, 0.0), (15.0, 0.0))
  expect ring(tab, ".welcome") == some((15.0, 0.0, 0.9))

  // This takes the focus from the window.
  tab.hide()
  tab.show()
  let_go(tab)
  expect places(tab) == [(0.0, 0.0)] and frequencies(tab)[..3] == [251, 350, 350]
}

test "a dial's turn calls a move off and is kept, but a new pattern doesn't" {
  set_time_limit(120s)
  tab = pinned_drum()
  carry_to(tab, (0.0, 0.0), (10.0, 0.0))
  tab.press_in("Pattern 6", "enter")
  let_go(tab)
  expect places(tab) == [(10.0, 0.0)]
  carry_to(tab, (10.0, 0.0), (-10.0, 0.0))
  tab.press_in("Corners", "right")
  let_go(tab)
  expect places(tab) == [(10.0, 0.0)] and saved_plate(tab).shape.corners == 1
}

test "a second finger neither takes a mark nor moves the first finger's" {
  set_time_limit(120s)
  tab = drum_with(["Pin"], [(0.0, 0.0), (0.0, 20.0)])
  tab.finger_down(css("#hand"), 40.0, 40.0)
  tab.finger_move(css("#hand"), 50.0, 40.0)
  tab.finger_down(css("#hand"), 40.0, 60.0, finger: 2)
  tab.finger_move(css("#hand"), 30.0, 60.0, finger: 2)
  tab.finger_up(finger: 2)
  expect ring(tab, ".welcome") == some((10.0, 0.0, 0.9))
  expect places(tab) == [(0.0, 0.0), (0.0, 20.0)]
  tab.finger_up()
  expect places(tab) == [(10.0, 0.0), (0.0, 20.0)]
}

fn press_keys(tab: BrowserTab, keys: [Str]) {
  for key in keys { tab.press(key) }
  wait_for_patterns()
}

// Goes back from Move, past Pin, Punch and Pour.
fn tab_to_plate(tab: BrowserTab) {
  for _ in 0..4 { tab.press("shift+tab") }
  expect tab.is_focused(css("#hand"))
}

test "the keyboard picks a pin up, carries it and puts it down" {
  set_time_limit(120s)
  tab = pinned_drum()
  tab_to_plate(tab)
  press_keys(tab, ["enter", "right", "right", "shift+down"])
  expect ring(tab, ".welcome") == some((2.0, 5.0, 0.9)) and places(tab) == [(0.0, 0.0)]
  press_keys(tab, ["enter"])
  expect places(tab) == [(2.0, 5.0)] and frequencies(tab)[..3] == [249, 350, 356]
}

test "Escape or leaving the plate calls off the keyboard's move" {
  set_time_limit(120s)
  tab = pinned_drum()
  tab_to_plate(tab)
  press_keys(tab, ["enter", "right", "right", "shift+down"])
  expect ring(tab, ".welcome") is not none
  if each(true, false) {
    press_keys(tab, ["escape"])
  } else {
    press_keys(tab, ["tab", "shift+tab"])
  }

  expect ring(tab, ".welcome") is none

  // Nothing is left in hand for this to put down.
  press_keys(tab, ["enter"])
  expect places(tab) == [(0.0, 0.0)] and frequencies(tab)[..3] == [251, 350, 350]
  expect is_one_step_from_bare(tab)
}

test "a passing mouse and a held Enter don't upset the keyboard's move, and a press takes over" {
  set_time_limit(120s)
  tab = pinned_drum()
  tab_to_plate(tab)
  point_at(tab, (1.5, -0.5))
  tab.key_down("enter")
  tab.key_repeat("enter")
  tab.key_up("enter")
  tab.press("shift+left")
  point_at(tab, (20.0, 20.0))
  tab.hover("Pour")
  press_keys(tab, ["up", "enter"])
  expect places(tab) == [(-5.0, -1.0)]

  press_keys(tab, ["enter", "shift+up"])
  expect ring(tab, ".welcome") == some((-5.0, -6.0, 0.9))
  click_plate(tab, 60.0, 60.0)
  expect ring(tab, ".welcome") is none and places(tab) == [(-5.0, -1.0)]
}

test "the keys don't steer or put down what a pointer is carrying" {
  set_time_limit(120s)
  tab = pinned_drum()
  carry_to(tab, (0.0, 0.0), (10.0, 0.0))
  for key in ["shift+down", "enter"] { tab.press_in(css("#hand"), key) }
  expect ring(tab, ".welcome") == some((10.0, 0.0, 0.9)) and places(tab) == [(0.0, 0.0)]
  let_go(tab)
  expect places(tab) == [(10.0, 0.0)]
}

test "all five tools fit on a phone and a tablet, and a finger drags a pin there" {
  set_time_limit(120s)
  (width, height) = each((360, 740), (700, 900))
  tab = test_tabs.open_blank_tab()
  tab.add_touch_screen()
  tab.resize(width, height)
  tab.set_frame_rate(20)
  tab.visit("/")
  tab.tap("Move")
  row = tab.bounding_box(css(".toolbar"))
  expect row.x + row.width <= F64(width) and not tab.overflows_horizontally(css("html"))
  for name in ["Pour", "Punch", "Pin", "Move", "Remove"] {
    box = tab.bounding_box(name)
    expect row.x <= box.x and box.x + box.width <= row.x + row.width
    expect box.width >= 44.0 and box.height >= 44.0 and not tab.overflows_horizontally(name)
  }

  // The Flower has a pin in the middle.
  tab.finger_down(css("#hand"), 42.0, 41.0)
  tab.finger_move(css("#hand"), 47.0, 26.0)
  tab.finger_up()
  expect places(tab) == [(5.0, -15.0)]
}

// Each hole went six sevenths of the way round and was then moved, so it's slow to find for a link.
fn fullest_plate() -> Plate {
  var made = Plate(shape: Shape { corners: 100 })
  for i in 0..16 {
    punched = Spot { pressed: Node { column: 40 + i, row: 66 }, turns: 6, sides: 7 }.point()
    goal = Point { x: F64(12 + 15 * (i % 4)), y: F64(10 + 15 * (i / 4)) }
    center = punched.shifted(Shift.between(punched, goal))
    expect made.add(:hole(Hole { center, size: :small })) is none
    expect made.add(:pin(Node { column: 5 + 4 * i, row: 70 })) is none
  }

  made
}

test "a hole moves on a plate that's full of moved holes, and its link still fits" {
  set_time_limit(120s)
  var expected = fullest_plate()
  tab = open_with_saved(json.encode(expected))
  tab.click("Move")
  drag(tab, (17.0, 15.0), (30.0, 20.0))
  wait_for_patterns()
  expect expected.move(expected.marks()[15], Shift { right: 13, down: 5 }) is none
  address = copy_link(tab)
  expect address.size - address.cut('#').0.size <= 300
  expect saved_plate(tab) == expected and saved_plate(open_elsewhere(address)) == expected
}
