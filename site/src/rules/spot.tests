import ./plate { Mark }
import ./repeat { Repeat }

test "every place where the punch can put a hole is a spot" {
  set_time_limit(120s)
  (repetition, sides, size) = (each(Repeat.all), each(3..=8), each(plate.HoleSize.all))
  for index in 0..grid.node_count {
    pressed = Mark.hole(plate.Hole { center: Node.at_index(index).point(), size })
    for hole in repetition.copies(pressed, sides) {
      expect Spot.of(hole.center())?.point() == hole.center()
    }
  }
}

test "every place that a punched hole can be moved to is a spot" (
  pressed: Node,
  sides: Sides,
  stops: List<Node>,
) {
  set_time_limit(120s)
  for punched in Repeat.all_round.places(pressed.point(), sides) {
    var point = punched
    for stop in stops { point = point.shifted(Shift.between(point, stop.point())) }
    expect Spot.of(point)?.point() == point
  }
}

test "a hole that's moved and moved back is a spot, for every turn of every plate" {
  sides = each(3..=8)
  for punched in Repeat.all_round.places(Point { x: 47.0, y: 11.0 }, sides) {
    point = punched.shifted(Shift { right: 40 }).shifted(Shift { right: -40 })
    expect Spot.of(point)?.point() == point
  }
}

expect Spot.of(Point { x: 47.5, y: 40.0 }) is none
expect Spot.of(Point { x: 1.7e308, y: -1e160 }) is none
