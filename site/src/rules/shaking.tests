fn disc() -> Field { Field.from(point => 37.0 - point.distance_to(grid.center)) }

// This is still only along the line where x is 40.
fn seesaw() -> Field { Field.from(point => ((point.x - 40.0) / 8.0).tanh()) }

fn sprinkle_and_settle(edit pile: Sand, count: Size, pigment: sand.Pigment) {
  var dice = Dice(7)
  (surface, heights) = (disc(), seesaw())
  pile.pour(sand.sprinkling(surface, count, pigment, edit dice), surface)
  for _ in 0..900 { _ = shake(edit pile, heights, surface, 1.0, edit dice) }
}

// How far from the still line the middle grain of this color lies.
fn median_distance(pile: Sand, pigment: sand.Pigment) -> F64 {
  var distances = pile.grains.filter(it => it.pigment == pigment).map(it => (it.at.x - 40.0).abs())
  distances.sort_with((a, b) => a < b)
  distances[distances.size / 2]
}

test "sand gathers along the still line, and some hops off the edge" {
  var pile = Sand()
  sprinkle_and_settle(edit pile, 500, :ivory)
  expect median_distance(pile, :ivory) < 0.2
  expect 0 < pile.spilled < 250 and pile.grains.size + pile.spilled == 500
}

test "more sand makes a wider line, with the later color outside" {
  var pile = Sand()
  sprinkle_and_settle(edit pile, 3000, :ivory)
  sprinkle_and_settle(edit pile, 3000, :coral)
  expect 0.2 < median_distance(pile, :ivory) < 0.8 * median_distance(pile, :coral)
}

test "a lone grain on still ground stays where it is" {
  var pile = Sand(), dice = Dice(7)
  grain = Grain { at: grid.center, pigment: :sky }
  pile.pour([grain], disc())
  expect shake(edit pile, seesaw(), disc(), 1.0, edit dice).is_empty()
  expect pile.grains == [grain]
}
