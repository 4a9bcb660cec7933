// A link carries a figure and the colors of its sand, after the # of the page's address.
//
// It's the marker, and then these bytes in base 64 with a checksum (seal.stet). Links that have
// been sent rely on all of this, so a layout that gives their bytes another meaning needs a new
// marker.
//
//   The head      0 to 5   Sides, Corners, Petals, Twist + 100, Waist and Stretch + 100
//                 6        the rim: 0 for clamped and 1 for free
//                 7        the chosen pattern, counting from 0
//                 8        0 for no blend, 1 for a plain one and 2 for a flipped one
//                 9, 10    the blend's partner and its share, or zeros
//                 11       how many colors follow
//                 12       how many pins follow those
//                 13       how many holes follow those
//
//   Each color    0        its position in Pigment, counting from 0
//
//   Each pin      0, 1     its column and row
//
//   Each hole     0, 1     the column and row that were pressed (spot.stet)
//                 2, 3     how many sides it went round by, and of how many
//                 4        its size: 0 for small, 1 for medium and 2 for large
//                 5, 6     its shift right + 128 and down + 128, or zeros if it needs none
//
// If no hole needs a shift, they all leave out bytes 5 and 6, which the link's length shows.
import ./figure { Figure }
import ./grid { Line, Node, Shift }
import ./outline { Percent, Shape, Sides, SignedPercent }
import ./plate { Hole, HoleSize, Plate, Rim }
import ./sand { Pigment }
import ./seal { seal, shows_change, unseal }
import ./spectrum { Rank }
import ./spot { ShortShift, Spot }
import ./tuning { Blend, Choice }

const marker = "figure="

// Where the parts of the head begin, after the dials.
const rim_at = 6
const choice_at = 7
const color_count_at = 11
const pin_count_at = 12
const hole_count_at = 13
const head_size = 14

const bytes_per_pin = 2
const bytes_per_hole = 5
const bytes_per_shifted_hole = 7

pub data Link { figure: Figure, colors: List<Pigment> } where colors.size <= Pigment.all.size

// This is none only if a hole isn't where a punch and moves could have put it, as in a saved plate
// that was edited by hand.
pub fn Link.fragment(self) -> Text? {
  claim (result is none) == @figure.plate.holes.any(hole => Spot.of(hole.center) is none)
  claim if result is some(text) { identical(Link.read(text), some(self)) }

  // The # is one more.
  claim if result is some(text) { text.size < 300 }

  marker + seal(try @pack())
}

// This is none if the link is damaged.
pub fn Link.read(fragment: Str) -> Link? { unpack(try unseal(try fragment.strip_prefix(marker))) }

// A link with any one byte changed is refused, and never opens as some other figure.
pub proof fn refuses_change(fragment: Str, changed: Str, at: Int) {
  require Link.read(fragment) is not none and 0 <= at < fragment.size
  require changed.size == fragment.size and changed[at] != fragment[at]
  require changed.bytes == fragment.bytes.with_item_at(at, changed[at])
  claim is_link(changed) and Link.read(changed) is none

  if at >= marker.size {
    shows_change(fragment.bytes[marker.size..], changed.bytes[marker.size..], at - marker.size)
  }
}

// Whether this was meant as a link, though it may be cut short or changed even within its marker.
pub fn is_link(fragment: Str) -> Bool {
  if fragment.size <= marker.size {
    return not fragment.is_empty() and marker.starts_with(fragment)
  }

  List.filled_by(marker.size, i => fragment[i] != marker[i]).count(differs => differs) <= 1
}

fn Link.pack(self) -> List<u8>? {
  claim (result is none) == @figure.plate.holes.any(hole => Spot.of(hole.center) is none)

  // The longest has a head, 6 colors, 16 pins and 16 shifted holes: 14 + 6 + 16 × 2 + 16 × 7 bytes.
  claim if result is some(bytes) { identical(unpack(bytes), some(self)) and bytes.size <= 164 }

  Figure { plate, choice } = @figure
  counts = [u8(@colors.size), u8(plate.pins.size), u8(plate.holes.size)]
  head = concat([pack_shape(plate.shape), [u8(Int(plate.rim))], pack_choice(choice), counts])
  (colors, pins, holes) = (pack_colors(@colors), pack_pins(plate.pins), try pack_holes(plate.holes))
  concat([head, colors, pins, holes])
}

fn unpack(bytes: [u8]) -> Link? {
  if bytes.size < head_size or bytes[color_count_at] > Pigment.all.size { return none }
  pins_at = head_size + Int(bytes[color_count_at])
  holes_at = pins_at + bytes_per_pin * Int(bytes[pin_count_at])
  if bytes.size < holes_at { return none }

  (shape, rim) = (try unpack_shape(bytes[..rim_at]), try Rim.all.get(bytes[rim_at]))
  choice = try unpack_choice(bytes[choice_at..color_count_at])
  colors = try unpack_all(bytes[head_size..pins_at], 1, unpack_color)
  pins = try unpack_all(bytes[pins_at..holes_at], bytes_per_pin, unpack_node)
  holes = try unpack_holes(bytes[holes_at..], Int(bytes[hole_count_at]))
  Link { figure: Figure { plate: try Plate.checked(shape, rim, holes, pins), choice }, colors }
}

// Reads items that each take `size` bytes. It's none if any of them is.
fn unpack_all<T>(bytes: [u8], size: Int, unpack_one: pure fn([u8]) -> T?) -> List<T>? {
  require size > 0
  claim (result is none)
    == any i in 0..bytes.size / size { unpack_one(part(bytes, size, i)) is none }
  claim if result is some(items) {
    items.size == bytes.size / size
      and every i, item in items { identical(unpack_one(part(bytes, size, i)), some(item)) }
  }

  var items = List<T>()
  for i in 0..bytes.size / size {
    invariant every earlier in 0..i { unpack_one(part(bytes, size, earlier)) is not none }

    items.push(try unpack_one(part(bytes, size, i)))
  }

  items
}

fn part(bytes: [u8], size: Int, index: Int) -> [u8] { bytes[size * index..size * index + size] }

fn pack_colors(colors: [Pigment]) -> List<u8> {
  claim result.size == colors.size
  claim every i, color in colors { unpack_color(part(result, 1, i)) == color }

  colors.map(color => u8(Int(color)))
}

fn unpack_color(bytes: [u8]) -> Pigment? { try Pigment.all.get(bytes[0]) }

fn pack_pins(pins: [Node]) -> List<u8> {
  claim result.size == bytes_per_pin * pins.size
  claim every i, pin in pins { unpack_node(part(result, bytes_per_pin, i)) == pin }

  var bytes = List<u8>()
  for pin in pins { bytes.extend(pack_node(pin)) }
  bytes
}

fn pack_holes(holes: [Hole]) -> List<u8>? {
  spec each_size = packed_size(holes)
  claim (result is none) == holes.any(hole => Spot.of(hole.center) is none)
  claim if result is some(bytes) {
    bytes.size == each_size * holes.size and every i, hole in holes {
      identical(unpack_hole(part(bytes, each_size, i)), some(hole))
    }
  }

  size = packed_size(holes)
  var bytes = List<u8>()
  for hole in holes { bytes.extend((try pack_hole(hole))[..size]) }
  bytes
}

// How many bytes each of these holes takes.
fn packed_size(holes: [Hole]) -> Int {
  if holes.any(needs_shift) { bytes_per_shifted_hole } else { bytes_per_hole }
}

fn needs_shift(hole: Hole) -> Bool { Spot.of(hole.center)?.shift is not none }

fn unpack_holes(bytes: [u8], count: Int) -> List<Hole>? {
  size = if bytes.size == bytes_per_hole * count { bytes_per_hole } else { bytes_per_shifted_hole }
  if bytes.size != size * count { return none }
  unpack_all(bytes, size, unpack_hole)
}

fn pack_shape(shape: Shape) -> [u8; 6] {
  Shape { sides, corners, petals, twist, waist, stretch } = shape
  [u8(sides), u8(corners), u8(petals), u8(twist + 100), u8(waist), u8(stretch + 100)]
}

fn unpack_shape(bytes: [u8]) -> Shape? {
  Shape {
    sides: try Sides.of(bytes[0]),
    corners: try Percent.of(bytes[1]),
    petals: try Percent.of(bytes[2]),
    twist: try SignedPercent.of(Int(bytes[3]) - 100),
    waist: try Percent.of(bytes[4]),
    stretch: try SignedPercent.of(Int(bytes[5]) - 100),
  }
}

fn pack_choice(choice: Choice) -> [u8; 4] {
  blend = choice.blend else return [u8(choice.chosen), 0, 0, 0]
  [u8(choice.chosen), if blend.is_flipped { 2 } else { 1 }, u8(blend.partner), u8(blend.share)]
}

fn unpack_choice(bytes: [u8]) -> Choice? {
  chosen = try Rank.of(bytes[0])
  (partner, share) = (try Rank.of(bytes[2]), try Percent.of(bytes[3]))
  match bytes[1] {
    0 => Choice { chosen }
    1 | 2 => Choice { chosen, blend: Blend { partner, share, is_flipped: bytes[1] == 2 } }
    else => none
  }
}

fn pack_node(node: Node) -> [u8; 2] { [u8(node.column), u8(node.row)] }

fn unpack_node(bytes: [u8]) -> Node? {
  Node { column: try Line.of(bytes[0]), row: try Line.of(bytes[1]) }
}

// As floats, sixteen holes' centers would be too long for a link, and rounded they could crowd.
fn pack_hole(hole: Hole) -> [u8; 7]? {
  claim (result is none) == (Spot.of(hole.center) is none)
  claim if result is some(bytes) { identical(unpack_hole(bytes), some(hole)) }
  claim if result is some(bytes) and not needs_shift(hole) {
    identical(unpack_hole(bytes[..bytes_per_hole]), some(hole))
  }

  Spot { pressed, turns, sides, shift } = try Spot.of(hole.center)
  (right, down) = if shift is some(it) { (u8(it.right + 128), u8(it.down + 128)) } else { (0, 0) }
  [u8(pressed.column), u8(pressed.row), u8(turns), u8(sides), u8(Int(hole.size)), right, down]
}

fn unpack_hole(bytes: [u8]) -> Hole? {
  (turns, sides, size) = (Int(bytes[2]), try Sides.of(bytes[3]), try HoleSize.all.get(bytes[4]))
  if turns >= sides { return none }
  var spot = Spot { pressed: try unpack_node(bytes), turns, sides }
  if bytes[bytes_per_hole..] is [right, down] and (right != 0 or down != 0) {
    spot.shift = try ShortShift.of(Shift { right: Int(right) - 128, down: Int(down) - 128 })
  }

  Hole { center: spot.point(), size }
}
