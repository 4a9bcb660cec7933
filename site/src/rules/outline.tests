fn depth(shape: Shape, x: F64, y: F64) -> F64 { shape.outline().depth(Point { x, y }) }

test "dials that are left alone make a circle" {
  expect Shape {}.outline().points.all(point => point.distance_to(grid.center).is_near(37.0, 1e-9))
}

test "four full corners make an upright square" {
  square = Shape { corners: 100 }
  expect depth(square, 40.0, 40.0).is_near(37.0, 1e-9)
  expect depth(square, 5.0, 4.0).is_near(1.0, 1e-9)
  expect depth(square, 80.0, 81.0).is_near(-5.0, 1e-9)
}

test "petals cut into the middle of each side" {
  expect depth(Shape { sides: 6, petals: 100 }, 40.0, 40.0 + 0.6 * 37.0).abs() < 1e-9
}

test "a waist narrows the middle, and leaves the height" {
  expect depth(Shape { waist: 100 }, 40.0 + 37.0 / 2.0, 40.0).abs() < 1e-9
  expect depth(Shape { waist: 100 }, 40.0, 3.0).abs() < 1e-9
}

test "stretching one way makes it wide, and the other way tall" {
  expect depth(Shape { stretch: 100 }, 70.0, 40.0) > 0.0 > depth(Shape { stretch: 100 }, 40.0, 70.0)
  expect depth(Shape { stretch: -100 }, 40.0, 70.0)
    > 0.0
    > depth(Shape { stretch: -100 }, 70.0, 40.0)
}

test "opposite twists are mirror images" {
  left = Shape { petals: 80, twist: -60 }
  right = Shape { petals: 80, twist: 60 }
  expect depth(left, 25.0, 15.0).is_near(depth(right, 55.0, 15.0), 1e-9)
  expect (depth(left, 25.0, 15.0) - depth(right, 25.0, 15.0)).abs() > 1.0
}

test "every outline fits on the grid, with room around its center" (shape: Shape) {
  outline = shape.outline()
  expect outline.points.all(point => 2.9 < point.x < 77.1 and 2.9 < point.y < 77.1)
  expect outline.depth(grid.center) > 2.0
}
