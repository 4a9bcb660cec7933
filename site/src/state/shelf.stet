// The prints that have been kept in this browser.
import page
import storage
import ../rules/print { Layer, Paper, Print }
import ./bench
import ./tray
import ./tuner

live saved = storage.records<Print>("prints")

pub live prints = @saved.all

// The prints' ids, newest first.
pub live ids = @prints.keys().sorted_by(id => (-@prints[id].number, copy id))

// The print that's being looked at.
pub var open_id: Text? = none

// A changed plate has no caption until its patterns have been worked out.
pub live can_print = tuner.is_current and not tray.pile.grains.is_empty()

fn impression() -> Layer? {
  if not @can_print { return none }
  Layer.of(bench.plate, try tuner.latest?.caption(), tray.pile.grains)
}

// A new print is on the same paper as the last.
pub fn keep() {
  var sheet = Print { number: 1, paper: :charcoal, layers: [impression() else return] }
  if @ids.first() is some(newest) {
    sheet.number = @prints[newest].number + 1
    sheet.paper = @prints[newest].paper
  }

  id = page.uuid()
  @saved.set(id, sheet)
  open(id)
}

pub fn open(id: Str) { @open_id = id }
pub fn close() { @open_id = none }

pub fn choose_paper(id: Str, paper: Paper) { @saved.change(id, sheet => sheet.paper = paper) }
