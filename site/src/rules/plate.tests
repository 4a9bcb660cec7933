import random

fn hole(x: F64, y: F64) -> Mark { :hole(Hole { center: Point { x, y }, size: :medium }) }
fn pin(column: grid.Line, row: grid.Line) -> Mark { :pin(Node { column, row }) }

test "a hole has to leave a strip of plate between it and the rim" {
  expect Plate {}.refusal(hole(70.0, 40.0)) is none
  expect Plate {}.refusal(hole(72.0, 40.0)) == :off_plate
}

test "a pin may stand on the rim, but not beyond it" {
  expect Plate {}.refusal(pin(77, 40)) is none
  expect Plate {}.refusal(pin(78, 40)) == :off_plate
}

test "marks keep clear of each other" {
  var plate = Plate {}
  expect plate.add(hole(40.0, 40.0)) is none
  expect plate.add(hole(50.0, 40.0)) == :crowded
  expect plate.add(pin(42, 40)) == :crowded
  expect plate.add(pin(20, 40)) is none
  expect plate.add(pin(20, 40)) == :crowded
  expect plate.add(hole(22.0, 40.0)) == :crowded
  expect plate.marks() == [hole(40.0, 40.0), pin(20, 40)]
}

test "a plate takes sixteen pins and sixteen holes" {
  var plate = Plate { shape: Shape { corners: 100 } }
  for i in 0..16 {
    expect plate.add(pin(5 + 4 * i, 70)) is none
    expect plate.add(hole(F64(15 + 12 * (i % 4)), F64(15 + 12 * (i / 4)))) is none
  }

  expect plate.add(pin(70, 10)) == :too_many_pins
  expect plate.add(hole(68.0, 15.0)) == :too_many_holes
}

test "a hole closes while the dials leave no room for it, and opens again" {
  var plate = Plate {}
  expect plate.add(hole(65.0, 40.0)) is none
  plate.shape.turn(:waist, 100)
  expect plate.open_holes().is_empty()
  plate.shape.turn(:waist, 0)
  expect plate.open_holes().size == 1
}

test "the nearest mark is the one that's found and removed" {
  var plate = Plate {}
  for mark in [hole(40.0, 40.0), pin(47, 40)] { expect plate.add(mark) is none }
  expect plate.mark_at(Point { x: 46.5, y: 40.0 }) == pin(47, 40)
  expect plate.mark_at(Point { x: 44.0, y: 40.0 }) == hole(40.0, 40.0)
  expect plate.mark_at(Point { x: 60.0, y: 40.0 }) is none
  plate.remove(hole(40.0, 40.0))
  expect plate.marks() == [pin(47, 40)]
}

// What a plate's saved text could be edited to say.
data Edited { holes: List<Hole>, pins: List<Node> }
Edited is Json

fn read_saved(holes: [Hole], pins: [Node]) -> Plate? {
  json.try_decode<Plate>(json.encode(Edited { holes, pins }))
}

fn large_hole(x: F64, y: F64) -> Hole { Hole { center: Point { x, y }, size: :large } }

test "a saved ring of holes that would cut the middle loose isn't read" {
  ring = List.filled_by(8, i => Hole {
    center: grid.center + Point { x: 0.0, y: 18.0 }.turned(F64(45 * i).to_radians()),
    size: :large,
  })

  expect read_saved(ring, []) is none
  expect read_saved([ring[0], ring[2], ring[4], ring[6]], [])?.holes.size == 4
}

test "saved marks have to be a cell and a half apart" {
  first = large_hole(30.0, 40.0)
  expect read_saved([first, large_hole(47.5, 40.0)], []) is not none
  expect read_saved([first, large_hole(47.4, 40.0)], []) is none
  expect read_saved([first], [Node { column: 41, row: 40 }]) is not none
  expect read_saved([first], [Node { column: 40, row: 40 }]) is none
  expect read_saved([first], [Node { column: 30, row: 40 }]) is none
  expect read_saved([], [Node { column: 30, row: 40 }, Node { column: 34, row: 40 }]) is not none
  expect read_saved([], [Node { column: 30, row: 40 }, Node { column: 33, row: 40 }]) is none
}

test "a saved hole that's absurdly far away stays closed" {
  far = each(1e9, -1e160, 1.7e308)
  plate = read_saved([large_hole(far, far)], []) else panic("it crowds nothing")
  expect plate.open_holes().is_empty()
}

test "any plate that a visitor makes is read back as it was saved" (
  shape: Shape,
  rim: Rim,
  marks: List<(Node, HoleSize?)>,
) {
  var plate = Plate { shape: Shape { corners: 100 }, rim }
  for (node, punch) in marks {
    // Squeezing them toward the middle makes many of them meet.
    center = grid.center + node.point() / 3.0
    _ = plate.add(
      if punch is some(size) { :hole(Hole { center, size }) } else { :pin(Node.nearest(center)) }
    )
  }

  plate.shape = shape
  expect json.try_decode<Plate>(json.encode(plate)) == plate
}

test "the surface is the distance to the nearest edge, and a closed hole leaves no mark on it" {
  (open, closed) = (large_hole(30.0, 45.0), large_hole(70.0, 40.0))
  surface = Plate(holes: [open, closed]).surface()
  for index in 0..grid.node_count {
    point = Node.at_index(index).point()
    from_rim = 37.0 - (point.x - 40.0).hypot(point.y - 40.0)
    from_hole = (point.x - 30.0).hypot(point.y - 45.0) - 8.0
    expect surface.values[index].is_near(min(from_rim, from_hole), 0.01)
  }
}

test "a mark isn't in its own way, but the others and the rim are" {
  var plate = Plate {}
  for mark in [hole(40.0, 40.0), hole(20.0, 40.0), pin(40, 20)] { expect plate.add(mark) is none }
  expect plate.move(hole(40.0, 40.0), Shift { right: 1 }) is none
  expect plate.move(pin(40, 20), Shift { down: -1 }) is none
  expect plate.move(hole(41.0, 40.0), Shift { right: -11 }) == :crowded
  expect plate.move(hole(20.0, 40.0), Shift { right: 21 }) == :crowded
  expect plate.move(pin(40, 19), Shift { down: 21 }) == :crowded
  expect plate.move(hole(41.0, 40.0), Shift { right: 31 }) == :off_plate
  expect plate.move(pin(40, 19), Shift { down: each(-17, -20, -5000) }) == :off_plate
  expect plate.marks() == [hole(41.0, 40.0), hole(20.0, 40.0), pin(40, 19)]
}

test "a mark that goes nowhere is left exactly as it was, even if it doesn't fit" {
  before = Plate(holes: [large_hole(76.1, 40.3)])
  var plate = copy before
  expect plate.move(before.marks()[0], Shift {}) is none and plate == before
}

// Sixteen holes, and sixteen pins along the bottom.
fn full_plate() -> Plate {
  var plate = Plate { shape: Shape { corners: 100 } }
  for i in 0..16 {
    center = Point { x: F64(10 + 15 * (i % 4)) + 0.25, y: F64(10 + 15 * (i / 4)) }
    expect plate.add(:hole(Hole { center, size: if i % 3 == 0 { :medium } else { :small } }))
      is none
    expect plate.add(pin(5 + 4 * i, 70)) is none
  }

  plate
}

test "a move on a full plate is like taking the mark out and putting in a new one" (
  shape: Shape,
  rim: Rim,
  seed: u32,
) {
  var plate = Plate { ..full_plate(), shape, rim }, rng = random.new(seed)
  for _ in 0..40 {
    (which, right, down) = (rng.below(32), rng.below(41) - 20, rng.below(41) - 20)
    var expected = plate.marks(), without = copy plate
    mark = copy expected[which]
    fresh = mark.moved_to(mark.center() + Point { x: F64(right), y: F64(down) })
    without.remove(mark)
    refusal = if right == 0 and down == 0 { none } else { without.refusal(fresh) }
    if refusal is none { expected[which] = fresh }

    expect plate.move(mark, Shift { right, down }) == refusal
    expect plate.marks() == expected and plate.shape == shape and plate.rim == rim
  }
}
