import ./outline { Shape }
import ./plate { Mark }
import ./spectrum { Spectrum }

const spike = Shape { sides: 3, corners: 100, petals: 45, twist: 55, stretch: -66 }

// A free plate that one pin holds has a lowest pattern in which it all flaps the same way, with a
// deep dimple at the pin. A pin that held only its own point would leave neither.
fn expect_to_hang_from(shape: Shape, pin: Node) {
  var plate = Plate(shape: shape, rim: :free)
  expect plate.add(:pin(pin)) is none

  heights = Spectrum.of(plate).patterns[0].heights
  expect heights.values.all(swing => swing >= 0.0)
  for (right, down) in [(-1, 0), (1, 0), (0, -1), (0, 1)] {
    neighbor = pin.moved(right, down) else panic("a pin is well inside the grid")
    expect 0.0 < heights.at_node(neighbor) < 0.35
  }
}

test "a pin holds a free plate from inside its rim, from on it and from just past it" {
  (column, row) = each((60, 30), (76, 48), (77, 40), (76, 51), (75, 54))
  expect_to_hang_from(Shape {}, Node { column, row })
}

test "a pin just past a sharp corner holds the plate" {
  (column, row) = each((62, 59), (63, 59), (17, 58))
  expect_to_hang_from(spike, Node { column, row })
}

// The pins that may stand on this outline, though their own points are off it.
fn overhanging_pins(shape: Shape) -> List<Node> {
  outline = shape.outline()
  List
    .filled_by(grid.node_count, index => Node.at_index(index))
    .filter(node => outline.depth(node.point()) < 0.0 and Mark.pin(node).fits(outline))
}

// The farthest of them from the center is at a corner, where there's the least skin to hold.
test "the outermost pin that a plate accepts holds it, whatever the shape" (shape: Shape) {
  set_time_limit(120s)
  pins = overhanging_pins(shape)
  expect_to_hang_from(
    shape,
    pins.max_by(node => node.point().distance_to(grid.center)) else panic("some pins overhang"),
  )
}
