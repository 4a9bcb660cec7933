// Repeats a hole or a pin across the plate. Symmetry makes the handsomest patterns, and the twins
// that can be blended.
import math { tau }
import ./grid { Node, Point, Shift }
import ./outline { Sides }
import ./plate { Mark }

pub table Repeat | label: Str {
  once           | "Once"
  mirrored       | "Mirrored"
  all_round      | "All round"
}

// The mark and its copies. If they'd crowd each other, they become one mark in their middle.
pub fn Repeat.copies(self, mark: Mark, sides: Sides) -> List<Mark> {
  places = @places(mark.center(), sides)
  copies = places.map(place => mark.moved_to(place))
  if not is_crowded(copies) { return copies }
  middle = if self == :mirrored { Point { ..mark.center(), x: grid.center.x } } else { grid.center }
  [mark.moved_to(middle)]
}

fn Repeat.places(self, first: Point, sides: Sides) -> List<Point> {
  match self {
    :once => [first]
    :mirrored => [first, Point { ..first, x: grid.width - first.x }]
    :all_round => List.filled_by(sides, i => carried_round(first, i, sides))
  }
}

// Links that have been sent rely on this to the last bit.
fn carried_round(point: Point, turns: Int, sides: Sides) -> Point {
  grid.center + (point - grid.center).turned(tau * F64(turns) / F64(sides))
}

fn is_crowded(marks: [Mark]) -> Bool {
  for i, mark in marks {
    if marks[..i].any(earlier => earlier.crowds(mark)) { return true }
  }

  false
}

// A hole that was repeated all round may lie between the nodes. This gives its place exactly, in a
// few small numbers: the node that was pressed, how many of the plate's sides it went round by, and
// how far it's been moved since, if it has.
pub data Spot { pressed: Node, turns: Int, sides: Sides, shift: ShortShift? = none }
  where 0 <= turns < sides

// This is enough to reach the plate from anywhere that a node can be carried round to.
pub type ShortShift = Shift where -127 <= it.right <= 127 and -127 <= it.down <= 127

pub fn Spot.point(self) -> Point {
  punched = carried_round(@pressed.point(), @turns, @sides)
  if @shift is some(shift) { punched.shifted(shift) } else { punched }
}

// This is none if no punch and no move can put a hole there.
pub fn Spot.of(point: Point) -> Spot? {
  claim if result is some(spot) { identical(spot.point(), point) }

  for sides in 3..=8 {
    for turns in 0..sides {
      spot = Spot { pressed: Node.nearest(carried_round(point, -turns, sides)), turns, sides }
      if spot.is_at(point) { return spot }
    }
  }

  for sides in 3..=8 {
    for turns in 0..sides {
      if moved_spot(point, turns, sides) is some(spot) { return spot }
    }
  }

  none
}

// Looks for a node that goes round to a whole number of cells from the point.
fn moved_spot(point: Point, turns: Int, sides: Sides) -> Spot? {
  require 0 <= turns < sides
  claim if result is some(spot) { identical(spot.point(), point) }

  // These rule out nearly every node, without working out a sine for each.
  origin = carried_round(Point { x: 0.0, y: 0.0 }, turns, sides)
  per_column = carried_round(Point { x: 1.0, y: 0.0 }, turns, sides) - origin
  per_row = carried_round(Point { x: 0.0, y: 1.0 }, turns, sides) - origin

  for row in 0..=grid.cells {
    for column in 0..=grid.cells {
      right = point.x - (origin.x + per_column.x * F64(column) + per_row.x * F64(row))
      down = point.y - (origin.y + per_column.y * F64(column) + per_row.y * F64(row))
      shift = short_shift(right, down) else continue
      spot = Spot { pressed: Node { column, row }, turns, sides, shift }
      if spot.is_at(point) { return spot }
    }
  }

  none
}

// This is none unless both are very nearly whole.
fn short_shift(right: F64, down: F64) -> ShortShift? {
  if not right.is_near(right.round(), 1e-9) or not down.is_near(down.round(), 1e-9) { return none }
  ShortShift.of(Shift { right: try right.round().to_int(), down: try down.round().to_int() })
}

fn Spot.is_at(self, point: Point) -> Bool {
  found = @point()
  found.x.bits() == point.x.bits() and found.y.bits() == point.y.bits()
}
