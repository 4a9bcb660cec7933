expect Node.nearest(Point { x: 3.6, y: 7.4 }) == Node { column: 4, row: 7 }
expect Node.nearest(Point { x: -9.0, y: 900.0 }) == Node { column: 0, row: 80 }

test "a field gives its value and its slope between the nodes" {
  saddle = Field.from(point => point.x * point.y)
  sample = saddle.sample(Point { x: 2.25, y: 10.5 })
  expect sample == Sample { value: 23.625, slope: Point { x: 10.5, y: 2.25 } }
}

test "a field reaches the grid's far corner" {
  expect Field.from(point => point.x + point.y).at(Point { x: 80.0, y: 80.0 }) == 160.0
}

expect Shift.between(center, Point { x: 42.4, y: 37.4 }) == Shift { right: 2, down: -3 }
expect Shift.between(Point { x: 40.4, y: 40.6 }, Point { x: 40.6, y: 40.4 }) == Shift {}

test "a point is shifted by whole cells, and ends up the same whichever way it went" (
  start: Node,
  stops: List<Node>,
) {
  first = center + (start.point() - center).turned(1.0)
  var point = first.shifted(Shift {}), from = start
  for to in stops {
    point = point.shifted(Shift.between(from.point(), to.point()))
    expect point.distance_to(first + to.point() - start.point()) < 1e-12
    expect point == first.shifted(Shift.between(start.point(), to.point()))
    from = to
  }
}
