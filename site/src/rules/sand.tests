// A plate that covers the grid to the left of this line.
fn left_of(edge: F64) -> Field { Field.from(point => edge - point.x) }

fn grain(x: F64) -> Grain { Grain(Point { x, y: 40.0 }, :jade, 0) }
fn tally(sand: Sand) -> (Int, Int, Int) { (sand.grains.size, sand.spilled, sand.poured) }

test "grains are counted as they're poured, spilled and tipped off" {
  var sand = Sand()
  sand.pour([grain(5.0), grain(10.0), grain(30.0), grain(50.0), grain(900.0)], left_of(40.0))
  expect tally(sand) == (3, 2, 5)
  expect sand.spill(left_of(20.0)) == [grain(30.0)]
  expect tally(sand) == (2, 3, 5)
  expect sand.tip_off() == [grain(5.0), grain(10.0)]
  expect tally(sand) == (0, 5, 5)
}

test "sand that a full plate has no room for isn't poured" {
  var sand = Sand()
  sand.pour(List.filled(capacity - 1, grain(5.0)), left_of(40.0))
  sand.pour([grain(50.0), grain(6.0), grain(7.0)], left_of(40.0))
  expect tally(sand) == (80_000, 1, 80_001)
}

test "a sprinkling covers the plate evenly, and misses with none" {
  var dice = Dice(1)
  grains = sprinkling(left_of(40.0), 4000, :rose, edit dice)
  expect grains.size == 4000 and grains.all(it => it.at().x <= 40.0 and it.pigment == :rose)
  expect 900 < grains.count(it => it.at().x < 20.0 and it.at().y < 40.0) < 1100
}

test "a stream lands along the spout's path" {
  var dice = Dice(1)
  grains = stream(Point { x: 10.0, y: 30.0 }, Point { x: 70.0, y: 30.0 }, 1000, :sky, edit dice)
  expect grains.all(it => (it.at().y - 30.0).abs() <= 5.0)
  expect 450 < grains.count(it => it.at().x < 40.0) < 550
}

// Each run of one color, with its length.
fn runs(grains: [Grain]) -> List<(Pigment, Int)> {
  var found = List<(Pigment, Int)>()
  for it in grains {
    if found.last()?.0 != it.pigment { found.push((it.pigment, 0)) }
    found[found.size - 1].1 += 1
  }

  found
}

fn opening_runs(colors: [Pigment]) -> List<(Pigment, Int)> {
  var dice = Dice(1)
  runs(opening(left_of(40.0), colors, edit dice))
}

test "the opening sand is shared out in order, and the first color gets any remainder" {
  expect opening_runs([:jade, :rose, :ivory])
    == [(:jade, 10_668), (:rose, 10_666), (:ivory, 10_666)]
  expect opening_runs([]) == [(:saffron, 16_000), (:coral, 16_000)]
  expect opening_runs([:sky]) == [(:sky, 32_000)]
  expect opening_runs(Pigment.all).map(run => run.1) == [5335, 5333, 5333, 5333, 5333, 5333]
}

test "colors go by their oldest grain that's still on the plate" {
  var sand = Sand()
  poured: List<(F64, Pigment)> = [(30.0, :jade), (5.0, :rose), (5.0, :jade), (30.0, :ivory)]
  sand.pour(poured.map(((x, color)) => Grain(Point { x, y: 40.0 }, color, 0)), left_of(40.0))
  expect colors_of(sand.grains) == [:jade, :rose, :ivory]
  _ = sand.spill(left_of(20.0))
  expect colors_of(sand.grains) == [:rose, :jade] and colors_of([]).is_empty()
}
