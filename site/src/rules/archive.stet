// Puts the prints together from the saved records, and says which records each step has to save.
// record.stet explains bases, overprints and strays.
//
// Tabs can't take turns at the storage, and of two saves of one record, the later wins. So a new
// layer always gets a record of its own, and no tab can lose another's.
import ./print { Layer, Paper, Print }
import ./record { Onto, Record }

// A record to save, or with none, to remove.
pub data Change { key: Text, record: Record? }

// What it takes to put a print back: its records by their keys, from the bottom up.
pub type DeletedPrint { records: List<(Text, Record)> }

pub type Archive {
  // What's saved, by key.
  records: Map<Text, Record>,

  // What's shown, by id. A print's id is the key of the base or the stray that begins it.
  pub readonly prints: Map<Text, Print>,

  // The id of the print that each record is part of, from the bottom up.
  homes: Map<Text, Text>,
}
  // Each record's layers are on the print that it's part of.
  claim every key, id in @homes {
    @records.has(key) and @prints.has(id) and holds(@prints[id], @records[key])
  }
  claim every id, _ in @prints { @homes.has(id) }

// A print has the paper that it began on, unless `papers` gives another.
pub fn Archive.of(take records: Map<Text, Record>, papers: Map<Text, Paper>) -> Archive {
  // Every layer that's saved is on some print, whatever it was meant for.
  claim every _, record in records {
    any _, sheet in result.prints { holds(sheet, record) }
  }

  // The overprints come last, in the order that they were made.
  keys = records.keys().sorted_by(key => (records[key].time(), copy key))
  var archive = Archive { records, prints: Map(), homes: Map() }
  for done, key in keys {
    invariant every other: Text { archive.homes.has(other) == keys[..done].has(other) }

    archive.place(key, papers.get(key))
  }

  archive
}

// Lays an overprint on its print, or begins a print with a base or a stray.
fn Archive.place(edit self, key: Text, paper: Paper?) {
  proved require @records.has(key) and not @homes.has(key)
  claim identical(@records, old @records)
  claim every other: Text {
    @homes.has(other) == (other == key or (old @homes).has(other))
  }

  record = @records[key]
  if record.onto is some(onto)
      and record.layers is [layer]
      and edit @prints.get(onto.print) is some(sheet)
      and sheet.has_room() {
    sheet.overprint(layer)
    @homes[key] = onto.print
  } else {
    number = if record.is_base() { record.number } else { number_after(@prints) }
    @prints[key] = Print { number, paper: paper else record.paper, layers: record.layers }
    @homes[key] = key
  }
}

spec fn holds(sheet: Print, record: Record) -> Bool {
  every layer in record.layers {
    any found in sheet.layers { identical(found, layer) }
  }
}

fn number_after(prints: Map<Text, Print>) -> Int {
  (prints.map((_, sheet) => sheet.number).max() else 0) + 1
}

// Saves each stray as a base. This goes before every step. Otherwise a stray would change its
// number as prints came and went, and would leave its sheet as soon as its first print had room.
pub fn Archive.settle_strays(self) -> List<Change> {
  @prints.keys()
    .filter(id => not @records[id].is_base())
    .map(id => Change { key: id, record: @base_of(id) })
}

// The record that begins a print, as a base with the number and the paper that are shown.
fn Archive.base_of(self, id: Str) -> Record {
  Record { number: @prints[id].number, paper: @prints[id].paper, layers: @records[id].layers }
}

fn Archive.keys_of(self, id: Str) -> List<Text> { @homes.filter((_, home) => home == id).keys() }

// Here and in add_layer, the key has to be one that's never been used.
pub fn Archive.start_print(self, key: Str, layer: Layer, paper: Paper) -> Change {
  Change { key, record: Record { number: number_after(@prints), paper, layers: [layer] } }
}

// The layer goes on top, even if the clock has been put back. The paper is for if it strays.
pub fn Archive.add_layer(self, key: Str, layer: Layer, paper: Paper, id: Str, now: Int) -> Change {
  latest = @records.map((_, record) => record.time()).max() else 0
  onto = Onto { print: id, time: max(now, latest + 1) }
  Change { key, record: Record { number: number_after(@prints), paper, layers: [layer], onto } }
}

// The first layer stays.
pub fn Archive.remove_top_layer(self, id: Str) -> List<Change> {
  top = @keys_of(id).last() else return []
  if top != id { return [Change { key: top, record: none }] }

  // It has no overprints, but a base that an older version saved may have several layers.
  var sheet = @prints[id]
  sheet.remove_top_layer()
  [Change { key: id, record: Record.base(sheet) }]
}

// A layer that this tab hasn't heard of yet stays, as a stray.
pub fn Archive.delete(self, id: Str) -> List<Change> {
  @keys_of(id).map(key => Change { key, record: none })
}

// This has to be taken before the print is deleted.
pub fn Archive.as_deleted(self, id: Str) -> DeletedPrint {
  records = @keys_of(id).map(key => (key, if key == id { @base_of(id) } else { @records[key] }))
  DeletedPrint { records }
}

// Another print may have been given its number since it was deleted.
pub fn Archive.restore(self, deleted: DeletedPrint) -> List<Change> {
  deleted.records.map(((key, record)) => {
    is_taken = @prints.any((_, sheet) => sheet.number == record.number)
    number = if is_taken { number_after(@prints) } else { record.number }
    Change { key, record: Record { ..record, number } }
  })
}
