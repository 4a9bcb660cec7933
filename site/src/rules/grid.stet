// The square grid that the plate lies on. Every length in the rules is measured in its cells.

pub const cells = 80
pub const side = cells + 1
pub const node_count = side * side
pub const width = F64(cells)
pub const center = Point { x: width / 2.0, y: width / 2.0 }

// A place or a direction, with y pointing down.
pub data Point { x: F64, y: F64 }
pub Point is vector

pub fn Point.dot(self, other: Point) -> F64 { @x * other.x + @y * other.y }
pub fn Point.length(self) -> F64 { @dot(self).sqrt() }
pub fn Point.distance_to(self, other: Point) -> F64 { (self - other).length() }

// Turns it clockwise about the origin.
pub fn Point.turned(self, angle: F64) -> Point {
  Point { x: @x * angle.cos() - @y * angle.sin(), y: @x * angle.sin() + @y * angle.cos() }
}

// A distance in whole cells.
pub data Shift { right: Int = 0, down: Int = 0 }

pub fn Shift.between(from: Point, to: Point) -> Shift {
  Shift { right: whole_cells(to.x - from.x), down: whole_cells(to.y - from.y) }
}

fn whole_cells(length: F64) -> Int { length.round().to_int() else panic("it's near the grid") }

// A float loses its last bits as it grows, so where a point ended up would depend on the way that
// it went. Rounding it first, to 2^-40 of a cell, makes every sum exact. Links that have been sent
// rely on this to the last bit.
pub fn Point.shifted(self, shift: Shift) -> Point {
  Point { x: rounded(@x) + F64(shift.right), y: rounded(@y) + F64(shift.down) }
}

const parts_per_cell = F64(1 << 40)

fn rounded(length: F64) -> F64 { (length * parts_per_cell).round() / parts_per_cell }

pub type Line = Int where 0 <= it <= cells

// A crossing of two of the grid's lines.
pub data Node { column: Line, row: Line }

pub fn Node.at_index(index: Int) -> Node {
  require 0 <= index < node_count
  claim result.index() == index

  Node { column: index % side, row: index / side }
}

pub fn Node.nearest(point: Point) -> Node {
  Node {
    column: point.x.round().to_int_clamped(0, cells),
    row: point.y.round().to_int_clamped(0, cells),
  }
}

pub fn Node.index(self) -> Int { @row * side + @column }
pub fn Node.point(self) -> Point { Point { x: F64(@column), y: F64(@row) } }

pub fn Node.moved(self, right: Int, down: Int) -> Node? {
  Node { column: try Line.of(@column + right), row: try Line.of(@row + down) }
}

// A number for each node, row by row.
pub data Field { values: List<F64> } where values.size == node_count

pub data Sample { value: F64, slope: Point }

pub fn Field.from(value_at: fn(Point) -> F64) -> Field {
  Field { values: List.filled_by(node_count, index => value_at(Node.at_index(index).point())) }
}

// Interpolates between the four nodes around the point.
pub fn Field.sample(self, point: Point) -> Sample {
  column = point.x.to_int_clamped(0, cells - 1)
  row = point.y.to_int_clamped(0, cells - 1)
  across = point.x - F64(column)
  down = point.y - F64(row)

  corner = row * side + column
  top_rise = @values[corner + 1] - @values[corner]
  bottom_rise = @values[corner + side + 1] - @values[corner + side]
  top = @values[corner] + top_rise * across
  bottom = @values[corner + side] + bottom_rise * across

  Sample {
    value: top + (bottom - top) * down,
    slope: Point { x: top_rise + (bottom_rise - top_rise) * down, y: bottom - top },
  }
}

pub fn Field.at(self, point: Point) -> F64 { @sample(point).value }
pub fn Field.at_node(self, node: Node) -> F64 { @values[node.index()] }

// Interpolation gives no swing at a node that has none. For all that a proof knows, the next node's
// swing is infinite, so it has to allow for an answer that isn't a number.
pub proof fn still_when_sampled(field: Field, node: Node) {
  require field.at_node(node) == 0.0
  claim is_nothing(field.at(node.point()))

  // The node is at one end of its cell, across and down.
  line_is_exact(node.column)
  line_is_exact(node.row)

  (column, row) = (min(node.column, cells - 1), min(node.row, cells - 1))
  (across, down) = (F64(node.column) - F64(column), F64(node.row) - F64(row))
  (above, below) = (row * side + column, (row + 1) * side + column)
  top = between(field.values[above], field.values[above + 1], across)
  bottom = between(field.values[below], field.values[below + 1], across)
  nothing_at_an_end(field.values[above], field.values[above + 1], across)
  nothing_at_an_end(field.values[below], field.values[below + 1], across)
  nothing_at_an_end(top, bottom, down)
}

pub spec fn is_nothing(swing: F64) -> Bool { swing == 0.0 or swing.is_nan() }
spec fn between(from: F64, to: F64, share: F64) -> F64 { from + (to - from) * share }

proof fn line_is_exact(line: Line) {
  claim F64(line).to_int_clamped(0, cells - 1) == min(line, cells - 1)
  claim F64(line) - F64(min(line, cells - 1)) == if line == cells { 1.0 } else { 0.0 }
}

proof fn nothing_at_an_end(from: F64, to: F64, share: F64) {
  claim if share == 0.0 and is_nothing(from) { is_nothing(between(from, to, share)) }
  claim if share == 1.0 and is_nothing(to) { is_nothing(between(from, to, share)) }
}
