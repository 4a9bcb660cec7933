import ./plate { Plate }

fn layer(name: Str) -> Layer { Layer { plate: Plate(), caption: name, packed: [] } }

// One tab's copy of the records. Each layer's key is its caption.
data Tab { records: Map<Text, Record> = Map() }

fn Tab.archive(self) -> Archive { Archive.of(@records, Map()) }

fn Tab.hear(edit self, changes: [Change]) {
  for Change { key, record } in changes {
    if record is some(saved) { @records[key] = saved } else { @records.swap_remove(key) }
  }
}

// Returns all that has to be saved.
fn Tab.step(edit self, changes: [Change]) -> List<Change> {
  all = @archive().settle_strays() + changes
  @hear(all)
  all
}

fn Tab.add(edit self, name: Str, id: Str, now: Int = 0) -> List<Change> {
  @step([@archive().add_layer(name, layer(name), :indigo, id, now)])
}

// As in ["1: a b", "2: c"].
fn Tab.shelf(self) -> List<Text> {
  @archive().prints
    .map((_, sheet) => "{sheet.number}: {sheet.layers.map(it => it.caption).join(" ")}")
    .sorted()
}

// An older version saved these as one record.
fn with_print(names: [Str]) -> Tab {
  var tab = Tab {}
  tab.records[names[0]] = Record { number: 1, paper: :cream, layers: names.map(it => layer(it)) }
  tab
}

test "of three layers that are meant for the last place, the first gets it" {
  var tab = with_print(["a", "b", "c"]), second = copy tab, third = copy tab
  _ = tab.add("x", "a", now: 30)
  tab.hear(second.add("y", "a", now: 20) + third.add("z", "a", now: 10))
  expect tab.shelf() == ["1: a b c z", "2: y", "3: x"]
}

test "a stray keeps its sheet, its number and its paper, whatever becomes of its first print" {
  var tab = with_print(["a", "b", "c", "d"])
  _ = tab.add("x", "a")
  _ = tab.step(tab.archive().remove_top_layer("a"))
  expect tab.shelf() == ["1: a b c", "2: x"]
  _ = tab.step(tab.archive().delete("a"))
  _ = tab.add("y", "x")
  expect tab.shelf() == ["2: x y"] and tab.archive().prints["x"].paper == :indigo
}

test "a layer goes on top, even if the clock has been put back" {
  var tab = with_print(["a"])
  for (name, now) in [("z", 9_000_000_000_000), ("y", 5), ("x", -5)] {
    _ = tab.add(name, "a", now: now)
  }

  expect tab.shelf() == ["1: a z y x"]
}

test "a print that's put back has its layers in order, and the paper that was chosen" {
  var tab = with_print(["a", "b"])
  _ = tab.add("c", "a")
  deleted = Archive.of(tab.records, Map.of_pairs([(Text("a"), Paper.charcoal)])).as_deleted("a")
  _ = tab.step(tab.archive().delete("a"))
  expect tab.records.is_empty()
  _ = tab.step(tab.archive().restore(deleted))
  expect tab.shelf() == ["1: a b c"] and tab.archive().prints["a"].paper == :charcoal
}

type Deed = keep | overprint | remove_layer | delete | delete_and_put_back | save | listen
type Which = Int where 0 <= it <= 2
data Turn { tab: Which, deed: Deed, print: Which, now: u8 }

fn captions(sheet: Print) -> List<Text> { sheet.layers.map(it => it.caption) }

test "however three tabs' steps and saves cross, each layer that nobody removed is on one sheet" (
  turns: List<Turn>,
) {
  var disk = with_print(["a", "b", "c"])
  var tabs = List.filled(3, disk), unsaved = List.filled(3, List<Change>())
  var owed: List<Text> = ["a", "b", "c"]
  for i, turn in turns {
    edit tab = tabs[turn.tab]
    archive = tab.archive()
    name = "new {i}"
    ids = archive.prints.keys()
    id = ids.get(turn.print % max(ids.size, 1)) else "gone"
    shown = archive.prints.get(id)?.layers.map(it => it.caption) else []
    match turn.deed {
      :keep => {
        unsaved[turn.tab] += tab.step([archive.start_print(name, layer(name), :cream)])
        owed.push(name)
      }
      :overprint => {
        unsaved[turn.tab] += tab.add(name, id, now: turn.now)
        owed.push(name)
      }
      :remove_layer => {
        unsaved[turn.tab] += tab.step(archive.remove_top_layer(id))
        if shown is [_, .., top] { owed.retain(it => it != top) }
      }
      :delete => {
        unsaved[turn.tab] += tab.step(archive.delete(id))
        owed.retain(it => not shown.has(it))
      }
      :delete_and_put_back => {
        unsaved[turn.tab] += tab.step(archive.delete(id))
        unsaved[turn.tab] += tab.step(tab.archive().restore(archive.as_deleted(id)))
      }
      :save => disk.hear(replace(edit unsaved[turn.tab], []))
      :listen => {
        tab.records = disk.records
        tab.hear(unsaved[turn.tab])
      }
    }
  }

  for changes in unsaved { disk.hear(changes) }
  kept = disk.archive().prints.values().flat_map(captions)
  for name in owed { expect kept.count(it => it == name) == 1 }

  // Another tab may have read the records in another order.
  other = Tab { records: Map.of_pairs(disk.records.into_list().reversed()) }
  expect other.shelf() == disk.shelf()
}
