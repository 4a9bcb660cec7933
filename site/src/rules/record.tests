import ./figure { Figure }
import ./grid
import ./plate { Plate }
import ./sand { Grain }
import ./tuning { Choice }

test "every grain comes back from a saved print as it lay" (grains: List<Grain>) {
  layers: List<Layer> = [Layer.of(Figure.first_on(Plate()), "", grains)]
  saved = json.encode(Record { number: 1, paper: :cream, layers })
  expect json.decode<Record>(saved).layers[0].grains() == grains
}

test "a saved print isn't read if its plate's pins crowd each other" {
  pins: List<grid.Node> = [grid.Node { column: 30, row: 40 }, grid.Node { column: 50, row: 40 }]
  layers: List<Layer> = [Layer.of(Figure.first_on(Plate(pins: pins)), "", [])]
  saved = json.encode(Record { number: 1, paper: :cream, layers })
  expect json.try_decode<Record>(saved.replace(`"column":50`, `"column":34`)) is not none
  expect json.try_decode<Record>(saved.replace(`"column":50`, `"column":31`)) is none
}

test "a layer's choice comes back from a saved print" (choice: Choice) {
  made = Figure { plate: Plate(), choice }
  saved = json.encode(Record { number: 1, paper: :cream, layers: [Layer.of(made, "", [])] })
  expect json.decode<Record>(saved).layers[0].figure() == made
}

test "an overprint that has been saved goes on meaning the same" {
  saved = `{"number":2,"paper":"indigo","layers":[{"plate":{"shape":{"sides":4,"corners":0,`
    + `"petals":0,"twist":0,"waist":0,"stretch":0},"rim":"clamped","holes":[],"pins":[]},`
    + `"choice":{"chosen":10},"caption":"No. 11","packed":""}],"onto":{"print":"a","time":7}}`
  layers: List<Layer> = [Layer.of(Figure.first_on(Plate()), "No. 11", [])]
  overprint = Record { number: 2, paper: :indigo, layers, onto: Onto { print: "a", time: 7 } }
  expect json.decode<Record>(saved) == overprint and json.encode(overprint) == saved
}
