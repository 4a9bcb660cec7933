import json
import test_tabs { BrowserTab, css, wait }
import ../rules/figure { Figure }
import ../rules/link { forged }
import ../rules/presets { Preset }
import ../rules/sand { Pigment }
import ../rules/tuning { Blend, Choice }
import ../visitor {
  arrive, blend_the_square, caption, click_plate, frequencies, has_blended_square, has_ringing_drum,
  is_on, open_elsewhere, open_with_saved, path_of, redo, reload, ring_the_drum, square_link,
  start_from, tally, undo, wait_for_patterns, warnings,
}

with test_tabs

fn link_to(preset: Preset, choice: Choice, colors: List<Pigment> = []) -> Text {
  fragment = Link { figure: Figure { plate: preset.plate(), choice }, colors }.fragment()
  "/#{fragment else panic("it's a preset")}"
}

// A link is pasted into the address bar of a tab that has the page open, or else it loads the page.
type Entry = pasted | loaded

fn follow(tab: BrowserTab, address: Str, entry: Entry = :pasted) {
  if entry == :loaded { tab.visit("/?elsewhere") }
  tab.visit(address)
  wait_for_patterns()
}

test "a link is one step to undo, and then leaves the address bar" {
  set_time_limit(120s)
  tab = arrive()
  ring_the_drum(tab)
  tab.click("Sprinkle all over")
  follow(tab, square_link, each(Entry.all))
  expect has_blended_square(tab) and tally(tab).2 == 32_000 and tab.address() == "/"
  expect warnings(tab).is_empty()
  undo(tab)
  expect has_ringing_drum(tab)
  redo(tab)
  expect has_blended_square(tab)
  tab.click("Pattern 4")
  reload(tab)
  expect is_on(tab, "Square") and caption(tab) == "No. 4 · 203 Hz"
}

test "a link to the figure that's there is no step, but its sand starts afresh each time" {
  set_time_limit(120s)
  tab = arrive()
  for _ in 0..2 {
    tab.click("Tip it off")
    tab.visit(link_to(:flower, Choice { chosen: 10 }))
    expect tally(tab) == (32_000, 0, 32_000) and tab.is_disabled("Undo")
  }
}

test "a damaged link is refused, and the page goes on as it would have without it" {
  set_time_limit(240s)
  tab = arrive()
  ring_the_drum(tab)
  tab.reload()
  tab.click("Tip it off")
  whole = square_link
  for i, damaged in [
    whole[..whole.size - 1],
    whole[..5],
    "{whole[..20]}%{whole[21..]}",
    "/#F{whole[3..]}",
    "/#{forged([40, 40, 41, 40])}",
  ] {
    follow(tab, damaged)
    expect warnings(tab) == List.filled(i + 1, Text("That link is damaged, so it wasn't opened."))
    expect has_ringing_drum(tab) and tab.is_disabled("Undo") and tab.address() == "/"
    expect tally(tab) == (0, 32_000, 32_000)
  }

  follow(tab, whole[..whole.size - 1], :loaded)
  expect warnings(tab).size == 1 and has_ringing_drum(tab) and tally(tab).2 == 32_000
}

test "an address that isn't a link is left alone, and a link leaves the rest of it" {
  set_time_limit(120s)
  tab = arrive()
  follow(tab, "/?from=ada#top")
  expect warnings(tab).is_empty() and tab.address() == "/?from=ada#top"
  follow(tab, "/?from=ada{square_link[1..]}")
  expect has_blended_square(tab) and tab.address() == "/?from=ada"
}

fn link_with_lost_blend() -> Text {
  link_to(:square, Choice { chosen: 3, blend: Blend { partner: 4 } })
}

test "a link's blend that isn't on offer is left out, and is no step if nothing else differs" {
  set_time_limit(120s)
  tab = arrive()
  address = link_with_lost_blend()
  reason = "Nos. 4 and 5 don't match closely enough to blend, so No. 4 is shown alone."
  follow(tab, address)
  expect caption(tab) == "No. 4 · 203 Hz" and warnings(tab) == [reason] and tab.is_enabled("Undo")
  reload(tab)
  follow(tab, address, each(Entry.all))
  expect caption(tab) == "No. 4 · 203 Hz" and warnings(tab) == [reason] and tab.is_disabled("Undo")
}

test "a link that proves to be no step keeps Redo, even if it's opened twice in quick succession" {
  set_time_limit(120s)
  tab = arrive()
  start_from(tab, "Square")
  tab.click("Pattern 4")
  start_from(tab, "Drum")
  tab.click("Undo")
  for _ in 0..2 { tab.visit(link_with_lost_blend()) }
  expect tab.is_disabled("Redo")
  wait_for_patterns()
  expect caption(tab) == "No. 4 · 203 Hz" and warnings(tab).size == 1 and tab.is_enabled("Redo")
  undo(tab)
  expect is_on(tab, "Flower")
}

test "a link that loses its blend doesn't take back the steps that were made meanwhile" {
  set_time_limit(120s)
  tab = arrive()
  start_from(tab, "Square")
  tab.click("Pattern 4")
  tab.visit(link_with_lost_blend())
  for preset in ["Fiddle", "Square"] { tab.click(preset) }
  wait_for_patterns()
  undo(tab)
  expect is_on(tab, "Fiddle")
}

test "a link can't blend a pattern with itself" {
  set_time_limit(120s)
  tab = arrive()
  follow(tab, link_to(:drum, Choice { chosen: 5, blend: Blend { partner: 5 } }))
  expect has_ringing_drum(tab)
  expect warnings(tab) == ["A pattern can't blend with itself, so No. 6 is shown alone."]
}

test "a link closes the print that's open, and leaves it on the shelf" {
  set_time_limit(120s)
  tab = arrive()
  tab.click("Keep a print")
  wait(500ms)
  expect tab.is_visible("Print 1")
  follow(tab, square_link)
  expect has_blended_square(tab)
    and not tab.is_visible("Print 1")
    and tab.is_enabled("Open print 1")
}

fn held_by(address: Str) -> Link {
  Link.read(address.cut('#').1 else panic("{address}")) else panic("{address}")
}

test "a copied link shows the same figure in a browser that has never seen the page" {
  set_time_limit(120s)
  tab = arrive()
  tab.click("Drum")
  expect tab.is_disabled("Copy link")
  blend_the_square(tab)
  address = visitor.copy_link(tab)
  expect tab.is_visible("Link copied") and tab.address() == "/"
  friend = open_elsewhere(address)
  expect has_blended_square(friend) and friend.address() == "/"
}

test "a link has the colors on the plate, and opens with them in that order" {
  set_time_limit(120s)
  tab = arrive()
  start_from(tab, "Drum")
  tab.click("Tip it off")
  bare = visitor.copy_link(tab)
  for jar in ["Jade", "Rose", "Jade", "Ivory"] {
    tab.click(jar)
    tab.click("Sprinkle all over")
  }

  wait(500ms)
  colorful = visitor.copy_link(tab)
  expect held_by(bare).colors.is_empty() and held_by(colorful).colors == [:jade, :rose, :ivory]
  friend = open_elsewhere(colorful)
  expect tally(friend).2 == 32_000 and held_by(visitor.copy_link(friend)) == held_by(colorful)
  follow(friend, path_of(bare))
  wait(500ms)
  expect held_by(visitor.copy_link(friend)).colors == [:saffron, :coral]
}

// Sixteen holes of mixed sizes, fifteen of them repeated round five sides, and sixteen pins.
fn fill_the_drum(tab: BrowserTab) {
  start_from(tab, "Drum")
  for button in ["Tip it off", "Punch", "All round", "Small"] { tab.click(button) }
  tab.type("Sides", "5")
  for y in [28.0, 10.0] { click_plate(tab, 40.0, y) }
  tab.click("Medium")
  for y in [61.0, 40.0] { click_plate(tab, 40.0, y) }
  tab.type("Sides", "8")
  tab.click("Pin")
  for (x, y) in [(40.0, 4.0), (54.0, 7.0)] { click_plate(tab, x, y) }
}

test "a full plate's link has every mark where it was, dashed or not" {
  set_time_limit(240s)
  tab = arrive()
  fill_the_drum(tab)
  wait_for_patterns()
  unpinched = frequencies(tab)
  tab.type("Waist", "60")
  for pigment in Pigment.all {
    tab.click(pigment.label)
    click_plate(tab, 40.0, 34.0)
  }

  wait_for_patterns()
  address = visitor.copy_link(tab)
  Link { figure, colors } = held_by(address)
  expect figure.plate.holes.size == 16 and figure.plate.pins.size == 16 and colors == Pigment.all
  expect address.size - address.cut('#').0.size <= 300

  // The browser and this test have to agree on each hole's place, to the last bit.
  saved = tab.stored(:local, "plate") else panic("it's saved")
  expect json.decode_saved<Figure>(saved) == figure

  friend = open_elsewhere(address)
  dashed = tab.count(css(".stranded"))
  expect friend.stored(:local, "plate") == saved and frequencies(friend) == frequencies(tab)
  expect dashed > 0 and friend.count(css(".stranded")) == dashed
  friend.type("Waist", "0")
  wait_for_patterns()
  expect friend.count(css(".stranded")) == 0 and frequencies(friend) == unpinched
}

test "a plate that was edited by hand gets no link that would open as another" {
  set_time_limit(120s)
  tab = open_with_saved(`{"holes":[{"center":{"x":47.5,"y":40},"size":"large"}]}`)
  wait_for_patterns()
  tab.click("Copy link")
  expect tab.copied() is none and warnings(tab) == ["This plate has a hole that no link can hold."]
}
