// The plate that a visitor designs: its shape, its rim, its holes and its pins.
import json { Json }
import ./grid { Field, Node, Point, Shift }
import ./outline { Outline, Shape }

pub const max_holes = 16
pub const max_pins = 16
pub const pin_radius = 0.9

// The narrowest strip that may be left beside a hole, so that no hole cuts the plate in two.
const least_strip = 1.5

pub table Rim | label: Str {
  clamped     | "Clamped"
  free        | "Free"
}

pub table HoleSize | label: Str | radius: F64 {
  small            | "Small"    | 2.5
  medium           | "Medium"   | 4.5
  large            | "Large"    | 8.0
}

pub data Hole { center: Point, size: HoleSize }

pub type Plate {
  pub shape: Shape = Shape {},
  pub rim: Rim = :clamped,
  pub readonly holes: List<Hole> = [],
  pub readonly pins: List<Node> = [],
} where holes.size <= max_holes and pins.size <= max_pins
  // Holes that ran together could cut a piece loose, and a pin in a hole would hold nothing. A
  // saved plate that breaks this isn't read.
  claim are_spaced(@holes, @pins)

pub Plate is Json

pub fn Plate.new(
  shape: Shape = Shape {},
  rim: Rim = :clamped,
  take holes: List<Hole> = [],
  take pins: List<Node> = [],
) -> Plate {
  require are_spaced(holes, pins)

  Plate { shape, rim, holes, pins }
}

// For a plate from outside. It's none if there are too many marks, or they crowd each other.
pub fn Plate.checked(
  shape: Shape,
  rim: Rim,
  take holes: List<Hole>,
  take pins: List<Node>,
) -> Plate? {
  if holes.size > max_holes or pins.size > max_pins or not are_spaced(holes, pins) { return none }
  Plate { shape, rim, holes, pins }
}

// Whether no two of these marks crowd each other.
fn are_spaced(holes: [Hole], pins: [Node]) -> Bool {
  are_holes_apart = every later, hole in holes {
    every earlier in 0..later { not Mark.hole(holes[earlier]).crowds(:hole(hole)) }
  }

  are_pins_apart = every later, pin in pins {
    every earlier in 0..later { not Mark.pin(pin).crowds(:pin(pins[earlier])) }
  }

  are_pins_clear = holes.all(hole => pins.all(pin => not Mark.hole(hole).crowds(:pin(pin))))
  are_holes_apart and are_pins_apart and are_pins_clear
}

pub type Mark = hole(Hole) | pin(Node)

pub fn Mark.center(self) -> Point {
  match self {
    :hole(hole) => hole.center
    :pin(node) => node.point()
  }
}

pub fn Mark.radius(self) -> F64 {
  match self {
    :hole(hole) => hole.size.radius
    :pin(_) => pin_radius
  }
}

pub fn Mark.moved_to(self, center: Point) -> Mark {
  match self {
    :hole(hole) => :hole(Hole { ..hole, center })
    :pin(_) => :pin(Node.nearest(center))
  }
}

// This is none if a pin would leave the grid.
pub fn Mark.shifted(self, shift: Shift) -> Mark? {
  claim if self is :hole(_) { result is some(:hole(_)) }
  claim if self is :pin(from) {
    (column, row) = (from.column + shift.right, from.row + shift.down)
    match result {
      some(moved) => moved is :pin(to) and to.column == column and to.row == row
      none => not (0 <= column <= grid.cells and 0 <= row <= grid.cells)
    }
  }

  match self {
    :hole(hole) => Mark.hole(Hole { ..hole, center: hole.center.shifted(shift) })
    :pin(node) => Mark.pin(try node.moved(shift.right, shift.down))
  }
}

// A mark that the dials have left outside stays in the design, and counts again once it fits.
pub fn Mark.fits(self, outline: Outline) -> Bool {
  depth = outline.depth(@center())
  match self {
    :hole(_) => depth >= @radius() + least_strip
    :pin(_) => depth >= -pin_radius
  }
}

pub fn Mark.crowds(self, other: Mark) -> Bool {
  @center().distance_to(other.center()) < @radius() + other.radius() + least_strip
}

pub fn Plate.marks(self) -> List<Mark> {
  @holes.map(hole => Mark.hole(hole)) + @pins.map(node => Mark.pin(node))
}

pub fn Plate.open_holes(self) -> List<Hole> {
  outline = @shape.outline()
  @holes.filter(hole => Mark.hole(hole).fits(outline))
}

pub fn Plate.standing_pins(self) -> List<Node> {
  outline = @shape.outline()
  @pins.filter(node => Mark.pin(node).fits(outline))
}

// How far each node is from the nearest open hole. It's negative inside one.
pub fn Plate.hole_clearance(self) -> Field {
  holes = @open_holes()
  Field.from(point => {
    var clearance = grid.width
    for hole in holes {
      clearance = min(clearance, point.distance_to(hole.center) - hole.size.radius)
    }

    clearance
  })
}

// How far each node is from the nearest edge, whether the rim's or a hole's. It's negative wherever
// there is no plate.
pub fn Plate.surface(self) -> Field {
  outline = @shape.outline()
  clearance = @hole_clearance()
  Field.from(point => min(outline.depth(point), clearance.at(point)))
}

pub type Refusal = off_plate | crowded | too_many_holes | too_many_pins

// Why the mark can't be added, or none if it can.
pub fn Plate.refusal(self, mark: Mark) -> Refusal? {
  if mark is :hole(_) and @holes.size == max_holes { return :too_many_holes }
  if mark is :pin(_) and @pins.size == max_pins { return :too_many_pins }
  if not mark.fits(@shape.outline()) { return :off_plate }

  // Crowding is mutual, but a proof can't tell, so each pair goes the same way round as in
  // are_spaced.
  if @holes.any(hole => Mark.hole(hole).crowds(mark)) { return :crowded }
  if @pins.any(pin => mark.crowds(:pin(pin))) { return :crowded }
  none
}

// Adds the mark, or says why it can't.
pub fn Plate.add(edit self, mark: Mark) -> Refusal? {
  claim if result is not none { identical(self, old self) }
  claim if result is none and mark is :pin(node) { @pins == old @pins + [node] }
  claim if result is none and mark is :hole(hole) { identical(@holes, old @holes + [hole]) }

  if @refusal(mark) is some(refusal) { return refusal }
  match mark {
    :hole(hole) => @holes.push(hole)
    :pin(node) => @pins.push(node)
  }

  none
}

// Moves one of the plate's marks, or says why it can't.
pub fn Plate.move(edit self, mark: Mark, shift: Shift) -> Refusal? {
  spec goes_nowhere = shift == Shift {}
  claim if result is not none or goes_nowhere { identical(self, old self) }
  claim if result is none and not goes_nowhere {
    mark.shifted(shift) is some(moved)
      and moved.fits(@shape.outline())
      and is_replaced(old self, self, mark, moved)
  }

  // It's refused only for the reason that's given, so never because the plate is full.
  claim if result is some(reason) {
    reason
      == if mark.shifted(shift) is some(moved) and moved.fits(@shape.outline()) {
        Refusal.crowded
      } else {
        :off_plate
      }
  }

  claim if result == :crowded and mark.shifted(shift) is some(moved) {
    is_in_the_way(@holes, @pins, moved, @position(mark))
  }

  // No mark is lost or doubled, and no hole changes its size.
  claim @pins.size == old @pins.size and @holes.size == old @holes.size
  claim every i, hole in @holes { hole.size == (old @holes)[i].size }

  if shift == Shift {} { return none }
  moved = mark.shifted(shift) else return :off_plate
  if not moved.fits(@shape.outline()) { return :off_plate }

  var holes = @holes, pins = @pins
  match moved {
    :hole(hole) => holes[@position(mark)] = hole
    :pin(node) => pins[@position(mark)] = node
  }

  proof stays_spaced(@holes, @pins, moved, @position(mark))
  if not are_spaced(holes, pins) { return :crowded }
  self = Plate { ..self, holes, pins }
  none
}

// Whether the two plates are the same, but for one mark.
spec fn is_replaced(before: Plate, after: Plate, mark: Mark, moved: Mark) -> Bool {
  after.shape == before.shape and after.rim == before.rim and match moved {
    :hole(hole) => after.pins == before.pins and any i, was in before.holes {
      Mark.hole(was) == mark and identical(after.holes, before.holes.with_item_at(i, hole))
    }
    :pin(node) => identical(after.holes, before.holes) and any i, was in before.pins {
      Mark.pin(was) == mark and after.pins == before.pins.with_item_at(i, node)
    }
  }
}

// Whether the moved mark would crowd any but its old self, which is at this position.
spec fn is_in_the_way(holes: [Hole], pins: [Node], moved: Mark, position: Int) -> Bool {
  by_hole = any i, hole in holes {
    (moved is :pin(_) or i != position) and meet(:hole(hole), moved)
  }

  by_pin = any i, pin in pins {
    (moved is :hole(_) or i != position) and meet(:pin(pin), moved)
  }

  by_hole or by_pin
}

// Only the mark that moves can have come too near another.
proof fn stays_spaced(holes: [Hole], pins: [Node], moved: Mark, position: Int) {
  require are_spaced(holes, pins)
  require 0 <= position < if moved is :hole(_) { holes.size } else { pins.size }
  claim is_in_the_way(holes, pins, moved, position) or match moved {
    :hole(hole) => are_spaced(holes.with_item_at(position, hole), pins)
    :pin(node) => are_spaced(holes, pins.with_item_at(position, node))
  }
}

// Crowding is mutual, but a proof can't tell.
spec fn meet(one: Mark, other: Mark) -> Bool { one.crowds(other) or other.crowds(one) }

// Where one of the plate's marks comes among those of its kind.
fn Plate.position(self, mark: Mark) -> Int {
  found = match mark {
    :hole(hole) => @holes.find(hole)
    :pin(node) => @pins.find(node)
  }

  found else panic("the mark is on the plate")
}

// The mark whose edge is nearest to the point, if that's within a fingertip of it.
pub fn Plate.mark_at(self, point: Point) -> Mark? {
  @marks()
    .filter(mark => mark.center().distance_to(point) <= mark.radius() + 2.5)
    .min_by(mark => mark.center().distance_to(point) - mark.radius())
}

pub fn Plate.remove(edit self, mark: Mark) {
  match mark {
    :hole(hole) => @holes.retain(other => other != hole)
    :pin(node) => @pins.retain(other => other != node)
  }
}
