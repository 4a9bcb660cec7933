// The plate as a stretched skin: a small mass at each node, tied to its four neighbors by springs.
//
// An edge seldom runs along the grid. So a cell that a free edge crosses counts only for the part
// that's covered, and a spring that meets a clamped rim is cut short there.
import ../algebra/skyline { Skyline }
import ./grid { Field, Node, Point }
import ./plate { Plate }

const directions = [(-1, 0), (1, 0), (0, -1), (0, 1)]
const diagonals = [(-1, -1), (1, -1), (-1, 1), (1, 1)]

// The skin is a hair tighter down than across. Otherwise a symmetric plate's twin patterns would
// tie exactly, and the solver could return any slanted mix of the two.
const weave = 1.0001

// A node that moves has a row of the matrix.
type Role = moving(row: Int) | pinned | past_clamp | empty

pub type Skin { pub readonly pins: List<Node>, edges: Edges, roles: List<Role> }
  claim @roles.size == grid.node_count
  claim every pin in @pins { @roles[pin.index()] == :pinned }

pub fn Skin.of(plate: Plate) -> Skin {
  claim result.pins == plate.pins

  edges = Edges.of(plate)
  var roles = List<Role>(), rows = 0
  for index in 0..grid.node_count {
    node = Node.at_index(index)
    if plate.pins.has(node) {
      roles.push(:pinned)
    } else if edges.is_past_clamp(node) {
      roles.push(:past_clamp)
    } else if edges.mass(node) == 0.0 {
      roles.push(:empty)
    } else {
      roles.push(:moving(rows))
      rows += 1
    }
  }

  Skin { pins: plate.pins, edges, roles }
}

// The matrix whose eigenvalues are the squares of the skin's wave numbers, each raised by `lift`.
pub fn Skin.matrix(self, lift: F64) -> Skyline {
  var rows = List<List<F64>>()
  for index, role in @roles {
    if role is :moving(row) { rows.push(@matrix_row(Node.at_index(index), row, lift)) }
  }

  Skyline { rows }
}

// Dividing by the roots of both masses keeps the matrix symmetric. `heights` makes up for it.
fn Skin.matrix_row(self, node: Node, row: Int, lift: F64) -> List<F64> {
  mass = @edges.mass(node)
  var leftward: List<F64> = [lift]
  for (right, down) in directions {
    neighbor = node.moved(right, down) else continue
    stiffness = @edges.stiffness(node, neighbor)
    leftward[0] += stiffness / mass
    if @roles[neighbor.index()] is :moving(column) and column < row {
      while leftward.size <= row - column { leftward.push(0.0) }
      leftward[row - column] = -stiffness / (mass * @edges.mass(neighbor)).sqrt()
    }
  }

  leftward.reversed()
}

// How far each node swings, for an eigenvector of the matrix. The widest swing is 1, and upward.
pub fn Skin.heights(self, vector: [F64]) -> Field {
  claim every pin in @pins { result.at_node(pin) == 0.0 }

  swings = Field { values: List.filled_by(grid.node_count, index => @swing(index, vector)) }
  peak = first_peak(swings.values)
  Field {
    values: List.filled_by(grid.node_count, index => match @roles[index] {
      :moving(_) => swings.values[index] / peak
      :past_clamp => @edges.continued_swing(Node.at_index(index), swings) / peak
      :pinned | :empty => 0.0
    }),
  }
}

fn Skin.swing(self, index: Int, vector: [F64]) -> F64 {
  :moving(row) = @roles[index] else return 0.0
  vector[row] / @edges.mass(Node.at_index(index)).sqrt()
}

// Rounding decides which of a symmetric pattern's peaks is the highest. Taking the sign from the
// first that comes close keeps a pattern from flickering upside down while a dial turns.
fn first_peak(swings: [F64]) -> F64 {
  widest = swings.map(swing => swing.abs()).max() else panic("the grid has nodes")
  first = swings.first_where(swing => swing.abs() > 0.8 * widest) else panic("a pattern moves")
  widest.copysign(first)
}

// How far each node is inside the edges of each kind.
type Edges { free: Field, clamped: Field }

fn Edges.of(plate: Plate) -> Edges {
  outline = plate.shape.outline()
  match plate.rim {
    :free => Edges { free: free_surface(plate), clamped: Field.from(_ => grid.width) }
    :clamped => Edges { free: plate.hole_clearance(), clamped: Field.from(at => outline.depth(at)) }
  }
}

// A pin that stands on the rim may have little or no skin in the four cells around it, so those are
// filled in for it to hold. One that's just off the plate may share a cell with the rim. That cell
// is left bare, or the pin would hold the whole plate by it.
fn free_surface(plate: Plate) -> Field {
  surface = plate.surface()
  standing = plate.standing_pins()
  Field.from(at => {
    node = Node.nearest(at)
    if not plate.pins.has(node) { return surface.at(at) }
    if standing.has(node) { grid.width } else { -grid.width }
  })
}

// A node that all but touches the clamp counts as held, since its spring would be too stiff.
fn Edges.is_past_clamp(self, node: Node) -> Bool { @clamped.at_node(node) < 0.01 }

// The share of the cell around this point that has skin on it. Slivers are left out.
fn Edges.cover(self, middle: Point) -> F64 {
  share = 0.5 + @free.at(middle)
  if share < 0.02 { 0.0 } else { min(share, 1.0) }
}

fn Edges.mass(self, node: Node) -> F64 {
  var mass = 0.0
  for (right, down) in diagonals {
    mass += @cover(node.point() + Point { x: F64(right), y: F64(down) } / 2.0) / 4.0
  }

  mass
}

// The spring between two nodes stands for half of the cell on each side of it.
fn Edges.stiffness(self, node: Node, neighbor: Node) -> F64 {
  half = (neighbor.point() - node.point()) / 2.0
  middle = node.point() + half
  sideways = Point { x: half.y, y: half.x }
  width = (@cover(middle + sideways) + @cover(middle - sideways)) / 2.0

  (inside, beyond) = (@clamped.at_node(node), @clamped.at_node(neighbor))
  length = if beyond < 0.0 { inside / (inside - beyond) } else { 1.0 }
  tension = if node.column == neighbor.column { weave } else { 1.0 }
  tension * width / length
}

// Carries the skin's slope on past the clamp, so that between the nodes the height is zero on the
// rim itself. Otherwise sand would gather along the grid's stair steps.
fn Edges.continued_swing(self, node: Node, swings: Field) -> F64 {
  var rise = 0.0, run = 0.0
  for down in -1..=1 {
    for right in -1..=1 {
      neighbor = node.moved(right, down) else continue
      rise += swings.at_node(neighbor)
      run += max(@clamped.at_node(neighbor), 0.0)
    }
  }

  if run > 0.0 { @clamped.at_node(node) * rise / run } else { 0.0 }
}
