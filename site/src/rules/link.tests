import random
import ./grid { Point }
import ./plate { Mark }
import ./presets { Preset }
import ./repeat { Repeat }

fn written(link: Link) -> Text { link.fragment() else panic("a visitor could make it") }

// Presses at random with every kind of repeat, on plates of every number of sides, until it's full.
fn fullest_link(seed: Int) -> Link {
  var rng = random.new(seed), made = Plate(rim: :free)
  for _ in 0..20_000 {
    if made.marks().size == 32 { break }
    made.shape = Shape { sides: 3 + rng.below(6), corners: 100 * rng.below(2) }
    node = Node.at_index(rng.below(grid.node_count))
    size = if made.holes.size < 3 { HoleSize.all[rng.below(3)] } else { HoleSize.small }
    mark = if made.holes.size < 16 {
      Mark.hole(Hole { center: node.point(), size })
    } else {
      :pin(node)
    }

    for repeated in Repeat.all[rng.below(3)].copies(mark, made.shape.sides) {
      _ = made.add(repeated)
    }
  }

  made.shape = Shape { sides: 8, corners: 100, twist: -100, waist: 100, stretch: 100 }
  choice = Choice { chosen: 11, blend: Blend { partner: 10, share: 100, is_flipped: true } }
  Link { figure: Figure { plate: made, choice }, colors: Pigment.all.reversed() }
}

test "the fullest plates fit in a link, and come back to the last bit" {
  link = fullest_link(each(1..=20))
  Plate { holes, pins, .. } = link.figure.plate
  expect holes.size == 16 and pins.size == 16
  expect holes.any(hole => hole.center != Node.nearest(hole.center).point())
  expect "#{written(link)}".size <= 300 and Link.read(written(link)) == link
}

// Tries to move each mark, over and over, by up to six cells each way.
fn shuffled(take link: Link, seed: Int) -> Link {
  var rng = random.new(seed)
  for i in 0..32 * 40 {
    shift = Shift { right: rng.below(13) - 6, down: rng.below(13) - 6 }
    _ = link.figure.plate.move(link.figure.plate.marks()[i % 32], shift)
  }

  link
}

test "the fullest plates still fit and come back, however often their marks are moved" {
  set_time_limit(120s)
  seed = each(1..=10)
  var link = fullest_link(seed)
  link.figure.plate.shape = Shape { corners: 100 }
  moved = shuffled(link, seed)
  expect "#{written(moved)}".size <= 300 and Link.read(written(moved)) == moved

  // Two of these plates' holes went round only by quarter turns, so they need no shift.
  expect moved.figure.plate.holes.any(needs_shift) == (seed is not 4 | 9)
}

test "any figure that a visitor makes comes back from its link, and not from a part of it" (
  shape: Shape,
  rim: Rim,
  presses: List<(Node, HoleSize?, Repeat, Sides)>,
  choice: Choice,
  colors: List<Pigment>,
) {
  var made = Plate(rim: rim)
  for (node, punch, repetition, sides) in presses {
    made.shape = Shape { sides }

    // Generated nodes lean toward the corners, where there's no plate.
    near = Node.nearest(grid.center + (node.point() - grid.center) * 0.55)
    mark = if punch is some(size) {
      Mark.hole(Hole { center: near.point(), size })
    } else {
      :pin(near)
    }

    for repeated in repetition.copies(mark, sides) { _ = made.add(repeated) }
  }

  made.shape = shape
  link = Link { figure: Figure { plate: made, choice }, colors: colors[..min(colors.size, 6)] }
  text = written(link)
  expect Link.read(text) == link
  for size in 1..text.size { expect is_refused(text[..size]) }
}

fn blended_square() -> Link {
  choice = Choice { chosen: 9, blend: Blend { partner: 10, share: 30, is_flipped: true } }
  Link { figure: Figure { plate: Preset.square.plate(), choice }, colors: [:saffron, :coral] }
}

// The page tests open this one.
pub const square_fragment = "figure=BGQAZABkAQkCCh4CAQABAigo1b8e8384"

expect written(blended_square()) == square_fragment

fn is_refused(fragment: Str) -> Bool { is_link(fragment) and Link.read(fragment) is none }

test "a link that's cut short anywhere, or has any one character changed, is refused" {
  text = written(each(blended_square(), fullest_link(1), moved_link()))
  for at in 0..text.size {
    if at > 0 { expect is_refused(text[..at]) }
    for byte in u8(' ')..=u8('~') {
      if byte != text[at] {
        expect is_refused("{text[..at]}{Char(byte)}{text[at + 1..]}")
      }
    }
  }

  expect is_refused(text + "A") and not is_refused(text)
}

expect not is_link("") and not is_link("top") and not is_link("pattern-title")

// A well-formed link to a plain circle, with no colors.
pub fn forged(pins: [u8], holes: [u8] = [], choice: [u8] = [0, 0, 0, 0]) -> Text {
  counts = [u8(0), u8(pins.size / 2), u8(holes.size / 5)]
  marker + seal(concat([[4, 0, 0, 100, 0, 100, 0], choice, counts, pins, holes]))
}

test "a well-formed link is refused if its marks crowd each other, or there are too many" {
  expect Link.read(forged([40, 40, 44, 40])) is not none
  expect is_refused(forged([40, 40, 41, 40]))
  expect Link.read(forged([51, 40], holes: [40, 40, 0, 3, 2])) is not none
  expect is_refused(forged([50, 40], holes: [40, 40, 0, 3, 2]))
  expect is_refused(forged([], holes: [40, 35, 0, 3, 2, 40, 35, 1, 3, 2]))

  pins = List.filled_by(34, i => u8(if i % 2 == 0 { 8 + 2 * i } else { 40 }))
  expect Link.read(forged(pins[..32])) is not none and is_refused(forged(pins))
  holes =
    List.filled_by(17, i => i).flat_map(i => [u8(20 + i % 5 * 8), u8(20 + i / 5 * 8), 0, 3, 0])
  expect Link.read(forged([], holes: holes[..80])) is not none
  expect is_refused(forged([], holes: holes))
}

test "whatever a byte of a well-formed link is, it's refused or can be sent on" {
  set_time_limit(120s)
  shield = Link { ..blended_square(), figure: Figure.first_on(Preset.shield.plate()) }
  bytes = each(shield, moved_link()).pack() else panic("a visitor could make it")
  for at in 0..bytes.size {
    for byte in 0..=255 {
      var changed = copy bytes
      changed[at] = u8(byte)
      link = Link.read(marker + seal(changed)) else continue
      expect Link.read(written(link)) == link
    }

    expect is_refused(marker + seal(bytes[..at]))
  }
}

test "a hole that no punch could have made has no link" {
  edited = Plate(holes: [Hole { center: Point { x: 47.5, y: 40.0 }, size: :small }])
  expect Link { figure: Figure.first_on(edited), colors: [] }.fragment() is none
}

// This was written by another program, from the layout. It stands for the links that people keep.
test "a link that has been sent goes on meaning the same" {
  sent = "figure=BQoURiiWAQYCB1ACAQEFAB4yKBQBAwE413a7024"
  shape = Shape { sides: 5, corners: 10, petals: 20, twist: -30, waist: 40, stretch: 50 }
  hole = Hole { center: Point { x: 57.320508075688775, y: 50.0 }, size: :medium }
  made = Plate(shape: shape, rim: :free, holes: [hole], pins: [Node { column: 30, row: 50 }])
  choice = Choice { chosen: 6, blend: Blend { partner: 7, share: 80, is_flipped: true } }
  link = Link { figure: Figure { plate: made, choice }, colors: [:jade, :ivory] }
  expect Link.read(sent) == link and written(link) == sent
}

// The first hole went a third of the way round from (40, 20), and was moved 4 left and 3 down.
fn moved_link() -> Link {
  shape = Shape { sides: 5, corners: 10, petals: 20, twist: -30, waist: 40, stretch: 50 }
  holes: List<Hole> = [
    Hole { center: Point { x: 53.32050807568885, y: 53.0 }, size: :medium },
    Hole { center: Point { x: 40.0, y: 20.0 }, size: :small },
  ]

  made = Plate(shape: shape, rim: :free, holes: holes, pins: [Node { column: 30, row: 50 }])
  choice = Choice { chosen: 6, blend: Blend { partner: 7, share: 80, is_flipped: true } }
  Link { figure: Figure { plate: made, choice }, colors: [:jade, :ivory] }
}

// This too was written by another program.
test "a link with a moved hole goes on meaning the same" {
  sent = "figure=BQoURiiWAQYCB1ACAQIFAB4yKBQBAwF8gygUAAMAAAA3a8454e1"
  expect Link.read(sent) == moved_link() and written(moved_link()) == sent
}
