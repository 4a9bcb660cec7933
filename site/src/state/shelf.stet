// The prints that have been kept in this browser.
import page
import storage
import widgets/toasts
import ../rules/archive { Archive, Change, DeletedPrint }
import ../rules/figure { Figure }
import ../rules/print { Layer, Paper }
import ../rules/record { Record }
import ./tray
import ./tuner

live records = storage.records<Record>("prints", on.outside_change: follow_other_tab())

// A choice of paper is saved apart, so that it can't bring back what another tab has removed.
live papers = storage.records<Paper>("papers")
live kept = Archive.of(@records.all, @papers.all)
live is_loading = @records.is_loading or @papers.is_loading

pub live prints = @kept.prints

// The prints' ids, newest first.
pub live ids = @prints.keys().sorted_by(id => (-@prints[id].number, copy id))

// The print that's being looked at.
pub var open_id: Text? = none
tested claim if @open_id is some(id) { @prints.has(id) }

// The keys of the overprints that this tab has saved, and that haven't strayed.
var added: List<Text> = []

live newest = @ids.first().map(id => @prints[id])

// A changed plate has no caption until its patterns have been worked out.
pub live can_print = tuner.is_current and not tray.pile.grains.is_empty() and not @is_loading
pub live can_overprint = @can_print and (@newest?.has_room() else false)

fn impression() -> Layer? {
  if not @can_print { return none }
  tuning = try tuner.latest
  Layer.of(Figure.of(tuning), tuning.caption(), tray.pile.grains)
}

fn save(changes: [Change]) {
  for change in @kept.settle_strays() + changes {
    match change.record {
      some(record) => @records.set(change.key, record)
      none => @records.remove(change.key)
    }
  }
}

// A new print is on the same paper as the last.
pub fn keep() {
  layer = impression() else return
  id = page.uuid()
  save([@kept.start_print(id, layer, @newest?.paper else :charcoal)])
  open(id)
}

pub fn overprint_newest() {
  layer = impression() else return
  id = @ids.first() else return
  add_layer(id, layer, @prints[id].paper)
  open(id)
}

// If the print is full or gone, or turns out to be, the layer gets a sheet of the given paper.
pub fn add_layer(id: Str, layer: Layer, paper: Paper) {
  key = page.uuid()
  save([@kept.add_layer(key, layer, paper, id, Clock.now().ms())])
  @added.push(key)
  report_strays()
}

// An overprint has strayed if its key is now the id of a print.
fn report_strays() {
  for key in @added {
    if @prints.get(key) is some(sheet) {
      toasts.show("Its print is full or gone, so that layer is now Print {sheet.number}.")
    }
  }

  @added.retain(key => not @prints.has(key))
}

pub fn open(id: Str) { @open_id = id }
pub fn close() { @open_id = none }

fn follow_other_tab() {
  if @open_id is some(id) and not @prints.has(id) { close() }
  report_strays()
}

pub fn choose_paper(id: Str, paper: Paper) { @papers.set(id, paper) }
pub fn remove_top_layer(id: Str) { save(@kept.remove_top_layer(id)) }

pub fn delete(id: Str) -> DeletedPrint {
  close()
  deleted = @kept.as_deleted(id)
  save(@kept.delete(id))
  @papers.remove(id)
  deleted
}

pub fn restore(deleted: DeletedPrint) { save(@kept.restore(deleted)) }
