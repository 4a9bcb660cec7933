// The prints that have been kept in this browser.
import page
import storage
import widgets/toasts
import ../rules/archive { Archive, Change }
import ../rules/figure { Figure }
import ../rules/print { Layer, Paper, Print }
import ./tray
import ./tuner

live saved = storage.records<Print>("prints", on.outside_change: follow_other_tab())

// A choice of paper is saved apart, so that it can't bring back what another tab has removed.
live papers = storage.records<Paper>("papers")
live kept = Archive.of(@saved.all, @papers.all)
live is_loading = @saved.is_loading or @papers.is_loading

pub live prints = @kept.prints

// The prints' ids, newest first.
pub live ids = @prints.keys().sorted_by(id => (-@prints[id].number, copy id))

// The print that's being looked at.
pub var open_id: Text? = none
tested claim if @open_id is some(id) { @prints.has(id) }

// The keys of the layers that this tab has added, and that haven't strayed from their prints.
var added: List<Text> = []

live newest = @ids.first().map(id => @prints[id])

// A changed plate has no caption until its patterns have been worked out.
pub live can_print = tuner.is_current and not tray.pile.grains.is_empty() and not @is_loading
pub live can_overprint = @can_print and (@newest?.has_room() else false)

fn impression() -> Layer? {
  if not @can_print { return none }
  tuning = try tuner.latest
  Layer.of(Figure.of(tuning), tuning.caption(), tray.pile.grains)
}

fn save(changes: [Change]) {
  for Change { key, record } in @kept.settle_strays() + changes {
    if record is some(sheet) { @saved.set(key, sheet) } else { @saved.remove(key) }
  }
}

// A new print is on the same paper as the last.
pub fn keep() {
  layer = impression() else return
  id = page.uuid()
  save([@kept.start_print(id, layer, @newest?.paper else :charcoal)])
  open(id)
}

pub fn overprint_newest() {
  layer = impression() else return
  id = @ids.first() else return
  add_layer(id, layer, @prints[id].paper)
  open(id)
}

// If the print is full or gone, or turns out to be, the layer gets a sheet of the given paper.
pub fn add_layer(id: Str, layer: Layer, paper: Paper) {
  key = page.uuid()
  save([@kept.add_layer(key, layer, paper, id, Clock.now().ms())])
  @added.push(key)
  report_strays()
}

fn report_strays() {
  for key in @added {
    if @prints.get(key) is some(sheet) {
      toasts.show("Its print is full or gone, so that layer is now Print {sheet.number}.")
    }
  }

  @added.retain(key => not @prints.has(key))
}

pub fn open(id: Str) { @open_id = id }
pub fn close() { @open_id = none }

fn follow_other_tab() {
  if @open_id is some(id) and not @prints.has(id) { close() }
  report_strays()
}

pub fn choose_paper(id: Str, paper: Paper) { @papers.set(id, paper) }
pub fn lift_top_layer(id: Str) { save(@kept.lift_top_layer(id)) }

// Returns what `restore` needs.
pub fn delete(id: Str) -> List<(Text, Print)> {
  close()
  records = @kept.records_of(id)
  save(@kept.delete(id))
  @papers.remove(id)
  records
}

pub fn restore(records: [(Text, Print)]) { save(@kept.restore(records)) }
