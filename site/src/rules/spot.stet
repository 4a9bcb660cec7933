// How a link gives a hole's place exactly, in a few small numbers. A hole that was repeated all
// round may lie between the nodes, so a node alone wouldn't do.
import ./grid { Node, Point, Shift }
import ./outline { Sides }
import ./repeat { carried_round }

// The node that was pressed, how many of the plate's sides the hole went round by, and how far it's
// been moved since, if it has.
pub data Spot { pressed: Node, turns: Int, sides: Sides, shift: ShortShift? = none }
  where 0 <= turns < sides

// This is enough to reach the plate from anywhere that a node can be carried round to.
pub type ShortShift = Shift where -127 <= it.right <= 127 and -127 <= it.down <= 127

pub fn Spot.point(self) -> Point {
  punched = carried_round(@pressed.point(), @turns, @sides)
  if @shift is some(shift) { punched.shifted(shift) } else { punched }
}

// This is none if no punch and no move can put a hole there.
pub fn Spot.of(point: Point) -> Spot? {
  claim if result is some(spot) { identical(spot.point(), point) }

  for sides in 3..=8 {
    for turns in 0..sides {
      spot = Spot { pressed: Node.nearest(carried_round(point, -turns, sides)), turns, sides }
      if spot.is_at(point) { return spot }
    }
  }

  for sides in 3..=8 {
    for turns in 0..sides {
      if moved_spot(point, turns, sides) is some(spot) { return spot }
    }
  }

  none
}

// Looks for a node that goes round to a whole number of cells from the point.
fn moved_spot(point: Point, turns: Int, sides: Sides) -> Spot? {
  require 0 <= turns < sides
  claim if result is some(spot) { identical(spot.point(), point) }

  // These rule out nearly every node, without working out a sine for each.
  origin = carried_round(Point { x: 0.0, y: 0.0 }, turns, sides)
  per_column = carried_round(Point { x: 1.0, y: 0.0 }, turns, sides) - origin
  per_row = carried_round(Point { x: 0.0, y: 1.0 }, turns, sides) - origin

  for row in 0..=grid.cells {
    for column in 0..=grid.cells {
      right = point.x - (origin.x + per_column.x * F64(column) + per_row.x * F64(row))
      down = point.y - (origin.y + per_column.y * F64(column) + per_row.y * F64(row))
      shift = short_shift(right, down) else continue
      spot = Spot { pressed: Node { column, row }, turns, sides, shift }
      if spot.is_at(point) { return spot }
    }
  }

  none
}

// This is none unless both are very nearly whole.
fn short_shift(right: F64, down: F64) -> ShortShift? {
  if not right.is_near(right.round(), 1e-9) or not down.is_near(down.round(), 1e-9) { return none }
  ShortShift.of(Shift { right: try right.round().to_int(), down: try down.round().to_int() })
}

fn Spot.is_at(self, point: Point) -> Bool {
  found = @point()
  found.x.bits() == point.x.bits() and found.y.bits() == point.y.bits()
}
