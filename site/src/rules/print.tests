fn drum() -> Figure { Figure.first_on(Plate()) }

fn layer(count: Size) -> Layer {
  Layer.of(drum(), "No. {count}", List.filled(count, Grain {
    x: 1,
    y: 2,
    pigment: :rose,
    weight: 3,
  }))
}

test "a damaged layer gives what it can" (packed: List<u8>) {
  damaged = Layer { plate: Plate(), caption: "", packed }
  expect damaged.grains().size <= damaged.grain_count()
}

test "a sheet holds from one layer to four" {
  var sheet = Print { number: 1, paper: :cream, layers: [layer(1)] }
  for count in 2..=5 {
    if sheet.has_room() { sheet.overprint(layer(count)) }
  }

  expect sheet.grain_count() == 1 + 2 + 3 + 4 and sheet.top_layer().caption == "No. 4"
  for _ in 0..9 { sheet.remove_top_layer() }
  expect sheet.layers == [layer(1)]
}
