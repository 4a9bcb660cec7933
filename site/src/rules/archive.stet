// How the prints are saved, so that no tab can lose another's layer.
//
// Tabs can't take turns at the storage, and of two saves of one record, the later wins. So a new
// layer always gets a record of its own, and each tab puts the same prints together from those.
import ./print { Layer, Onto, Paper, Print }

// A record to save, or with none, to remove.
pub data Change { key: Text, record: Print? }

pub type Archive {
  records: Map<Text, Print>,

  // A print's id is the key of its first record.
  pub readonly prints: Map<Text, Print>,

  // The id of the print that each record is part of, from the bottom up.
  homes: Map<Text, Text>,
}
  // Each record's layers are on the print that it's part of.
  claim every key, id in @homes {
    @records.has(key) and @prints.has(id) and holds(@prints[id], @records[key])
  }
  claim every id, _ in @prints { @homes.has(id) }

// A print has the paper that it began on, unless `papers` gives another.
pub fn Archive.of(take records: Map<Text, Print>, papers: Map<Text, Paper>) -> Archive {
  // Every layer that's saved is on some print, whatever it was meant for.
  claim every _, record in records {
    any _, sheet in result.prints { holds(sheet, record) }
  }

  // The overprints come last, in the order that they were made.
  keys = records.keys().sorted_by(key => (time_of(records[key]), copy key))
  var archive = Archive { records, prints: Map(), homes: Map() }
  for done, key in keys {
    invariant every other: Text { archive.homes.has(other) == keys[..done].has(other) }

    archive.place(key, papers.get(key))
  }

  archive
}

fn Archive.place(edit self, key: Text, paper: Paper?) {
  proved require @records.has(key) and not @homes.has(key)
  claim identical(@records, old @records)
  claim every other: Text {
    @homes.has(other) == (other == key or (old @homes).has(other))
  }

  record = @records[key]
  if record.onto is some(onto)
      and record.layers is [layer]
      and edit @prints.get(onto.print) is some(sheet)
      and sheet.has_room() {
    sheet.overprint(layer)
    @homes[key] = onto.print
  } else {
    // This may be a stray: an overprint that found its print full or gone.
    number = if record.onto is none { record.number } else { number_after(@prints) }
    @prints[key] = Print { ..record, number, paper: paper else record.paper, onto: none }
    @homes[key] = key
  }
}

spec fn holds(sheet: Print, record: Print) -> Bool {
  every layer in record.layers {
    any found in sheet.layers { identical(found, layer) }
  }
}

fn time_of(record: Print) -> Int { record.onto?.time else 0 }

fn number_after(prints: Map<Text, Print>) -> Int {
  (prints.map((_, sheet) => sheet.number).max() else 0) + 1
}

// This goes before every step. Otherwise a stray would change its number as prints came and went,
// and would leave its sheet as soon as its first print had room.
pub fn Archive.settle_strays(self) -> List<Change> {
  @prints.keys()
    .filter(id => @records[id].onto is not none)
    .map(id => Change { key: id, record: @first_record(id) })
}

// A print's first record, with the number and the paper that it's shown with.
fn Archive.first_record(self, id: Str) -> Print {
  Print { ..@prints[id], layers: @records[id].layers }
}

fn Archive.keys_of(self, id: Str) -> List<Text> { @homes.filter((_, home) => home == id).keys() }

// Here and in add_layer, the key has to be one that's never been used.
pub fn Archive.start_print(self, key: Str, layer: Layer, paper: Paper) -> Change {
  Change { key, record: Print { number: number_after(@prints), paper, layers: [layer] } }
}

// The layer goes on top, even if the clock has been put back. The paper is for if it strays.
pub fn Archive.add_layer(self, key: Str, layer: Layer, paper: Paper, id: Str, now: Int) -> Change {
  latest = @records.map((_, record) => time_of(record)).max() else 0
  onto = Onto { print: id, time: max(now, latest + 1) }
  Change { key, record: Print { number: number_after(@prints), paper, layers: [layer], onto } }
}

// The first layer stays. A print that an older version saved has all its layers in one record.
pub fn Archive.lift_top_layer(self, id: Str) -> List<Change> {
  top = @keys_of(id).last() else return []
  if top != id { return [Change { key: top, record: none }] }
  var record = @first_record(id)
  record.lift_top_layer()
  [Change { key: id, record }]
}

// A layer that this tab hasn't heard of yet stays, as a stray.
pub fn Archive.delete(self, id: Str) -> List<Change> {
  @keys_of(id).map(key => Change { key, record: none })
}

// What it would take to put a print back, from the bottom up.
pub fn Archive.records_of(self, id: Str) -> List<(Text, Print)> {
  @keys_of(id).map(key => (key, if key == id { @first_record(id) } else { @records[key] }))
}

// Another print may have been given its number since it was deleted.
pub fn Archive.restore(self, records: [(Text, Print)]) -> List<Change> {
  records.map(((key, record)) => {
    is_taken = @prints.any((_, other) => other.number == record.number)
    number = if is_taken { number_after(@prints) } else { record.number }
    Change { key, record: Print { ..record, number } }
  })
}
