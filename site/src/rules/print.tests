import ./grid

fn drum() -> Figure { Figure.first_on(Plate()) }

fn layer(count: Size) -> Layer {
  Layer.of(drum(), "No. {count}", List.filled(count, Grain {
    x: 1,
    y: 2,
    pigment: :rose,
    weight: 3,
  }))
}

test "every grain comes back from a saved print as it lay" (grains: List<Grain>) {
  saved = json.encode(Print { number: 1, paper: :cream, layers: [Layer.of(drum(), "", grains)] })
  expect json.decode<Print>(saved).top_layer().grains() == grains
}

test "a damaged layer gives what it can" (packed: List<u8>) {
  damaged = Layer { plate: Plate(), caption: "", packed }
  expect damaged.grains().size <= damaged.grain_count()
}

test "a sheet holds from one layer to four" {
  var sheet = Print { number: 1, paper: :cream, layers: [layer(1)] }
  for count in 2..=5 {
    if sheet.has_room() { sheet.overprint(layer(count)) }
  }

  expect sheet.grain_count() == 1 + 2 + 3 + 4 and sheet.top_layer().caption == "No. 4"
  for _ in 0..9 { sheet.lift_top_layer() }
  expect sheet.layers == [layer(1)]
}

test "a saved print isn't read if its plate's pins crowd each other" {
  pins: List<grid.Node> = [grid.Node { column: 30, row: 40 }, grid.Node { column: 50, row: 40 }]
  layers: List<Layer> = [Layer.of(Figure.first_on(Plate(pins: pins)), "", [])]
  saved = json.encode(Print { number: 1, paper: :cream, layers })
  expect json.try_decode<Print>(saved.replace(`"column":50`, `"column":34`)) is not none
  expect json.try_decode<Print>(saved.replace(`"column":50`, `"column":31`)) is none
}

test "a layer's choice comes back from a saved print" (choice: Choice) {
  made = Figure { plate: Plate(), choice }
  saved = json.encode(Print { number: 1, paper: :cream, layers: [Layer.of(made, "", [])] })
  expect json.decode<Print>(saved).top_layer().figure() == made
}
