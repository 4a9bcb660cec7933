expect Node.nearest(Point { x: 3.6, y: 7.4 }) == Node { column: 4, row: 7 }
expect Node.nearest(Point { x: -9.0, y: 900.0 }) == Node { column: 0, row: 80 }

test "a field gives its value and its slope between the nodes" {
  saddle = Field.from(point => point.x * point.y)
  sample = saddle.sample(Point { x: 2.25, y: 10.5 })
  expect sample == Sample { value: 23.625, slope: Point { x: 10.5, y: 2.25 } }
}

test "a field reaches the grid's far corner" {
  expect Field.from(point => point.x + point.y).at(Point { x: 80.0, y: 80.0 }) == 160.0
}
