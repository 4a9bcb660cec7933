// The prints that have been kept in this browser.
import page
import storage
import ../rules/figure { Figure }
import ../rules/print { Layer, Paper, Print }
import ./tray
import ./tuner

live saved = storage.records<Print>("prints", on.outside_change: close_if_gone())

pub live prints = @saved.all

// The prints' ids, newest first.
pub live ids = @prints.keys().sorted_by(id => (-@prints[id].number, copy id))

// The print that's being looked at.
pub var open_id: Text? = none
tested claim if @open_id is some(id) { @prints.has(id) }

live newest = @ids.first().map(id => @prints[id])
live next_number = (@newest?.number else 0) + 1

// A changed plate has no caption until its patterns have been worked out.
pub live can_print = tuner.is_current and not tray.pile.grains.is_empty() and not @saved.is_loading
pub live can_overprint = @can_print and (@newest?.has_room() else false)

fn impression() -> Layer? {
  if not @can_print { return none }
  tuning = try tuner.latest
  Layer.of(Figure.of(tuning), tuning.caption(), tray.pile.grains)
}

// A new print is on the same paper as the last.
pub fn keep() {
  layer = impression() else return
  open(start_print(layer, @newest?.paper else :charcoal))
}

pub fn overprint_newest() {
  layer = impression() else return
  id = @ids.first() else return
  open(add_layer(id, layer, @prints[id].paper))
}

// Returns the id of the print that got the layer. If this one is full or gone, that's a new print
// on the given paper.
pub fn add_layer(id: Str, layer: Layer, paper: Paper) -> Text {
  var sheet = @prints.get(id) else return start_print(layer, paper)
  if not sheet.has_room() { return start_print(layer, paper) }
  sheet.overprint(layer)
  @saved.set(id, sheet)
  id
}

fn start_print(layer: Layer, paper: Paper) -> Text {
  id = page.uuid()
  @saved.set(id, Print { number: @next_number, paper, layers: [layer] })
  id
}

pub fn open(id: Str) { @open_id = id }
pub fn close() { @open_id = none }

fn close_if_gone() {
  if @open_id is some(id) and not @prints.has(id) { close() }
}

pub fn choose_paper(id: Str, paper: Paper) { @saved.change(id, sheet => sheet.paper = paper) }
pub fn lift_top_layer(id: Str) { @saved.change(id, sheet => sheet.lift_top_layer()) }

pub fn delete(id: Str) {
  close()
  @saved.remove(id)
}

// Another print may have been given its number since it was deleted.
pub fn restore(id: Str, sheet: Print) {
  is_taken = @prints.any((_, other) => other.number == sheet.number)
  @saved.set(id, Print { ..sheet, number: if is_taken { @next_number } else { sheet.number } })
}
