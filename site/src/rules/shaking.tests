import ./presets { Preset }
import ./spectrum { Spectrum }

fn disc() -> Field { Field.from(point => 37.0 - point.distance_to(grid.center)) }

// This is still only along the line where x is 40.
fn seesaw() -> Field { Field.from(point => ((point.x - 40.0) / 8.0).tanh()) }

fn sprinkle_and_settle(edit pile: Sand, count: Size, pigment: sand.Pigment) {
  var dice = Dice(7)
  (surface, heights) = (disc(), seesaw())
  pile.pour(sand.sprinkling(surface, count, pigment, edit dice), surface)
  for _ in 0..450 {
    _ = shake(edit pile, Tremor { heights, strength: 1.0, seconds: 0.016 }, surface, edit dice)
  }
}

// How far from the still line the middle grain of this color lies.
fn median_distance(pile: Sand, pigment: sand.Pigment) -> F64 {
  var distances =
    pile.grains.filter(it => it.pigment == pigment).map(it => (it.at().x - 40.0).abs())
  distances.sort_with((a, b) => a < b)
  distances[distances.size / 2]
}

test "sand gathers along the still line, and some hops off the edge" {
  var pile = Sand()
  sprinkle_and_settle(edit pile, 500, :ivory)
  expect median_distance(pile, :ivory) < 0.2
  expect 0 < pile.spilled < 250 and pile.grains.size + pile.spilled == 500
}

test "more sand makes a wider line, with the later color outside" {
  var pile = Sand()
  sprinkle_and_settle(edit pile, 16_000, :ivory)
  sprinkle_and_settle(edit pile, 16_000, :coral)
  expect 0.2 < median_distance(pile, :ivory) < 0.8 * median_distance(pile, :coral)
}

test "a lone grain on still ground stays where it is" {
  var pile = Sand(), dice = Dice(7)
  grain = Grain(grid.center, :sky, 0)
  pile.pour([grain], disc())
  heights = seesaw()
  expect shake(edit pile, Tremor { heights, strength: 1.0, seconds: 0.05 }, disc(), edit dice)
    .is_empty()
  expect pile.grains == [grain]
}

test "a knock spreads a heap out, and none of it leaves the plate" {
  var pile = Sand(), dice = Dice(7)
  surface = disc()
  heap = Point { x: 70.0, y: 40.0 }
  pile.pour(List.filled(1000, Grain(heap, :sky, 0)), surface)
  for _ in 0..30 { rattle(edit pile, 0.016, surface, edit dice) }
  expect pile.grains.count(it => it.at().distance_to(heap) > 8.0) > 500
  expect pile.spill(surface).is_empty()
}

test "a grain on a pin stays there in every pattern, while one elsewhere is moved" {
  plate = Preset.shield.plate()
  surface = plate.surface()
  on_pins = plate.pins.map(pin => Grain(pin.point(), :sky, 0))
  loose = Grain(Point { x: 47.0, y: 29.0 }, :sky, 0)
  patterns = Frozen.of(Spectrum.of(plate))
  for rank in 0..12 {
    tuning = Tuning(patterns, rank)
    var pile = Sand(), dice = Dice(7)
    pile.pour(on_pins + [loose], surface)
    tremor = Tremor.of(plate, tuning, 1.0, 0.05) else panic("they're this plate's patterns")
    _ = shake(edit pile, tremor, surface, edit dice)
    expect pile.grains[..3] == on_pins and pile.grains[3] != loose
  }
}

test "a knock beside a hole and a free rim drops no grain, and mixes up no colors" {
  surface = Preset.fiddle.plate().surface()
  var pile = Sand(), dice = Dice(7)
  for pigment in sand.Pigment.all {
    pile.pour(sand.sprinkling(surface, 200, pigment, edit dice), surface)
  }

  before = copy pile.grains
  for _ in 0..10 { rattle(edit pile, 0.05, surface, edit dice) }
  expect pile.spill(surface).is_empty()
  for i, grain in pile.grains {
    expect grain != before[i] and grain.moved_to(before[i].at()) == before[i]
  }
}
