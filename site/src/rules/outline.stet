// The dials, and the outline that they give the plate.
import math { pi, tau }
import ./grid { Point }

// How far the plate reaches from the grid's center, which leaves a margin of empty cells.
pub const reach = 37.0

// About how many points an outline has.
const detail = 200

pub table Dial | label: Str | low: Int | high: Int {
  sides        | "Sides"    | 3        | 8
  corners      | "Corners"  | 0        | 100
  petals       | "Petals"   | 0        | 100
  twist        | "Twist"    | -100     | 100
  waist        | "Waist"    | 0        | 100
  stretch      | "Stretch"  | -100     | 100
}

pub type Sides = Int where 3 <= it <= 8
pub type Percent = Int where 0 <= it <= 100
pub type SignedPercent = Int where -100 <= it <= 100

// Where each dial stands. Left alone, they make a circle.
pub data Shape {
  sides: Sides = 4,
  corners: Percent = 0,
  petals: Percent = 0,
  twist: SignedPercent = 0,
  waist: Percent = 0,
  stretch: SignedPercent = 0,
}

pub fn Shape.setting(self, dial: Dial) -> Int {
  match dial {
    :sides => @sides
    :corners => @corners
    :petals => @petals
    :twist => @twist
    :waist => @waist
    :stretch => @stretch
  }
}

// A dial that's turned too far stops at its end.
pub fn Shape.turn(edit self, dial: Dial, to: Int) {
  claim @setting(dial) == to.clamp(dial.low, dial.high)
  claim every other: Dial {
    other == dial or @setting(other) == (old self).setting(other)
  }

  setting = to.clamp(dial.low, dial.high)
  match dial {
    :sides => @sides = setting
    :corners => @corners = setting
    :petals => @petals = setting
    :twist => @twist = setting
    :waist => @waist = setting
    :stretch => @stretch = setting
  }
}

// A closed loop of points on the grid.
pub data Outline { points: List<Point> }

pub fn Shape.outline(self) -> Outline {
  // Each side gets as many points as the others, so that they all come out alike.
  count = detail.ceil_div(2 * @sides) * 2 * @sides
  points = List.filled_by(count, i => @rim_point(tau * F64(i) / F64(count)))
  extent =
    points.map(point => max(point.x.abs(), point.y.abs())).max() else panic("an outline has points")

  Outline { points: points.map(point => grid.center + point * (reach / extent)) }
}

// The angle is measured from the middle of the bottom side.
fn Shape.rim_point(self, angle: F64) -> Point {
  radius = @radius(angle)
  point = Point { x: 0.0, y: radius }.turned(angle + 1.5 * fraction(@twist) * (radius - 1.0))
  pinch = 1.0 - 0.5 * fraction(@waist) * (-7.0 * point.y * point.y).exp()
  Point { x: point.x * pinch * (0.55 * fraction(@stretch)).exp(), y: point.y }
}

// The radius is 1 at each corner, and no more than that between them.
fn Shape.radius(self, angle: F64) -> F64 {
  half_side = pi / F64(@sides)
  from_middle = (angle + half_side).floor_mod(2.0 * half_side) - half_side
  polygon = half_side.cos() / from_middle.cos()
  scallop = (1.0 + (F64(@sides) * angle).cos()) / 2.0
  (1.0 + (polygon - 1.0) * fraction(@corners)) * (1.0 - 0.4 * fraction(@petals) * scallop.pow(1.5))
}

fn fraction(percent: Int) -> F64 { F64(percent) / 100.0 }

// How far inside the outline the point is. It's negative outside.
pub fn Outline.depth(self, point: Point) -> F64 {
  var nearest = F64.infinity(), is_inside = false, previous = @points.size - 1
  for i, to in @points {
    from = @points[previous]
    nearest = min(nearest, squared_distance(point, from, to))
    if passes_right_of(point, from, to) { is_inside = not is_inside }
    previous = i
  }

  if is_inside { nearest.sqrt() } else { -nearest.sqrt() }
}

// This runs a million times for each plate, so it makes no Points of its own.
fn squared_distance(point: Point, from: Point, to: Point) -> F64 {
  (run, rise) = (to.x - from.x, to.y - from.y)
  (x, y) = (point.x - from.x, point.y - from.y)
  along = ((x * run + y * rise) / (run * run + rise * rise)).clamp(0.0, 1.0)
  (gap_x, gap_y) = (x - run * along, y - rise * along)
  gap_x * gap_x + gap_y * gap_y
}

fn passes_right_of(point: Point, from: Point, to: Point) -> Bool {
  (from.y > point.y) != (to.y > point.y)
    and point.x < from.x + (to.x - from.x) * (point.y - from.y) / (to.y - from.y)
}
