// A link carries a figure and the colors of its sand, after the # of the page's address.
//
// Each number takes a byte. The head has the six dials, the rim, the choice, and how many colors,
// pins and holes follow it. Links that have been sent rely on all of this, so a new layout needs a
// new marker.
import ./figure { Figure }
import ./grid { Line, Node }
import ./outline { Percent, Shape, Sides, SignedPercent }
import ./plate { Hole, HoleSize, Plate, Rim }
import ./repeat { Spot }
import ./sand { Pigment }
import ./seal { seal, unseal }
import ./spectrum { Rank }
import ./tuning { Blend, Choice }

const marker = "figure="
const head_size = 14
const bytes_per_pin = 2
const bytes_per_hole = 5

pub data Link { figure: Figure, colors: List<Pigment> } where colors.size <= Pigment.all.size

// This is none only if a hole isn't where the punch could have put it, as in a saved plate that was
// edited by hand.
pub fn Link.fragment(self) -> Text? { marker + seal(try @pack()) }

// This is none if the link is damaged.
pub fn Link.read(fragment: Str) -> Link? { unpack(try unseal(try fragment.strip_prefix(marker))) }

// Whether this was meant as a link, though it may be cut short or changed even within its marker.
pub fn is_link(fragment: Str) -> Bool {
  if fragment.size <= marker.size {
    return not fragment.is_empty() and marker.starts_with(fragment)
  }

  List.filled_by(marker.size, i => fragment[i] != marker[i]).count(differs => differs) <= 1
}

fn Link.pack(self) -> List<u8>? {
  Figure { plate, choice } = @figure
  var bytes = concat([pack_shape(plate.shape), [u8(Int(plate.rim))], pack_choice(choice)])
  bytes.extend([u8(@colors.size), u8(plate.pins.size), u8(plate.holes.size)])
  for color in @colors { bytes.push(u8(Int(color))) }
  for pin in plate.pins { bytes.extend(pack_node(pin)) }
  for hole in plate.holes { bytes.extend(try pack_hole(hole)) }
  bytes
}

fn unpack(bytes: [u8]) -> Link? {
  if bytes.size < head_size or bytes[11] > Pigment.all.size { return none }
  pins_at = head_size + Int(bytes[11])
  holes_at = pins_at + bytes_per_pin * Int(bytes[12])
  if bytes.size != holes_at + bytes_per_hole * Int(bytes[13]) { return none }

  var colors = List<Pigment>(), pins = List<Node>(), holes = List<Hole>()
  for at in head_size..pins_at { colors.push(try Pigment.all.get(bytes[at])) }
  for at in pins_at..holes_at by bytes_per_pin { pins.push(try unpack_node(bytes[at..])) }
  for at in holes_at..bytes.size by bytes_per_hole { holes.push(try unpack_hole(bytes[at..])) }
  plate = try Plate.checked(try unpack_shape(bytes), try Rim.all.get(bytes[6]), holes, pins)
  Link { figure: Figure { plate, choice: try unpack_choice(bytes[7..]) }, colors }
}

fn pack_shape(shape: Shape) -> [u8; 6] {
  Shape { sides, corners, petals, twist, waist, stretch } = shape
  [u8(sides), u8(corners), u8(petals), u8(twist + 100), u8(waist), u8(stretch + 100)]
}

fn unpack_shape(bytes: [u8]) -> Shape? {
  Shape {
    sides: try Sides.of(bytes[0]),
    corners: try Percent.of(bytes[1]),
    petals: try Percent.of(bytes[2]),
    twist: try SignedPercent.of(Int(bytes[3]) - 100),
    waist: try Percent.of(bytes[4]),
    stretch: try SignedPercent.of(Int(bytes[5]) - 100),
  }
}

// The second byte is 0 for no blend, 1 for a plain one and 2 for a flipped one.
fn pack_choice(choice: Choice) -> [u8; 4] {
  blend = choice.blend else return [u8(choice.chosen), 0, 0, 0]
  [u8(choice.chosen), if blend.is_flipped { 2 } else { 1 }, u8(blend.partner), u8(blend.share)]
}

fn unpack_choice(bytes: [u8]) -> Choice? {
  chosen = try Rank.of(bytes[0])
  (partner, share) = (try Rank.of(bytes[2]), try Percent.of(bytes[3]))
  match bytes[1] {
    0 => Choice { chosen }
    1 | 2 => Choice { chosen, blend: Blend { partner, share, is_flipped: bytes[1] == 2 } }
    else => none
  }
}

fn pack_node(node: Node) -> [u8; 2] { [u8(node.column), u8(node.row)] }

fn unpack_node(bytes: [u8]) -> Node? {
  Node { column: try Line.of(bytes[0]), row: try Line.of(bytes[1]) }
}

// As floats, sixteen holes' centers would be too long for a link, and rounded they could crowd.
fn pack_hole(hole: Hole) -> [u8; 5]? {
  Spot { pressed, turns, sides } = try Spot.of(hole.center)
  [u8(pressed.column), u8(pressed.row), u8(turns), u8(sides), u8(Int(hole.size))]
}

fn unpack_hole(bytes: [u8]) -> Hole? {
  (turns, sides) = (Int(bytes[2]), try Sides.of(bytes[3]))
  if turns >= sides { return none }
  spot = Spot { pressed: try unpack_node(bytes), turns, sides }
  Hole { center: spot.point(), size: try HoleSize.all.get(bytes[4]) }
}
