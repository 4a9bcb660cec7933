// Repeats a hole or a pin across the plate. Symmetry makes the handsomest patterns, and the twins
// that can be blended.
import math { tau }
import ./grid { Point }
import ./outline { Sides }
import ./plate { Mark }

pub table Repeat | label: Str {
  once           | "Once"
  mirrored       | "Mirrored"
  all_round      | "All round"
}

// The mark and its copies. If they'd crowd each other, they become one mark in their middle.
pub fn Repeat.copies(self, mark: Mark, sides: Sides) -> List<Mark> {
  places = @places(mark.center(), sides)
  copies = places.map(place => mark.moved_to(place))
  if not is_crowded(copies) { return copies }
  middle = if self == :mirrored { Point { ..mark.center(), x: grid.center.x } } else { grid.center }
  [mark.moved_to(middle)]
}

pub fn Repeat.places(self, first: Point, sides: Sides) -> List<Point> {
  match self {
    :once => [first]
    :mirrored => [first, Point { ..first, x: grid.width - first.x }]
    :all_round => List.filled_by(sides, i => carried_round(first, i, sides))
  }
}

// Links that have been sent rely on this to the last bit (spot.stet).
pub fn carried_round(point: Point, turns: Int, sides: Sides) -> Point {
  grid.center + (point - grid.center).turned(tau * F64(turns) / F64(sides))
}

fn is_crowded(marks: [Mark]) -> Bool {
  for i, mark in marks {
    if marks[..i].any(earlier => earlier.crowds(mark)) { return true }
  }

  false
}
