// Checks the twelve patterns that are listed, frequency by frequency and figure by figure, against
// the physics of a stretched skin.
import random
import ../algebra/sylvester { count_eigenvalues_below }
import ./grid { Field, Node }
import ./outline { Shape }
import ./plate { Hole, HoleSize, Mark, Plate, Rim }
import ./presets { Preset }
import ./repeat { Repeat }
import ./skin { Skin }
import ./spectrum { Pattern, Spectrum }

// A clamped circle of 37 cells sounds 220 Hz at a wave number of 2.4048 / 37.
const hertz_per_wave_number = 220.0 * 37.0 / 2.4048

// The nodes that have whole cells of skin all round them, and no pin in them.
fn inner_nodes(plate: Plate, surface: Field) -> List<Node> {
  List
    .filled_by(grid.node_count, index => Node.at_index(index))
    .filter(node => surface.at_node(node) > 1.5 and not plate.pins.has(node))
}

// How hard its four neighbors pull a node back toward rest.
fn pull_on(node: Node, heights: Field) -> F64 {
  (i, swings) = (node.index(), heights.values)
  4.0 * swings[i] - swings[i - 1] - swings[i + 1] - swings[i - grid.side] - swings[i + grid.side]
}

// In a vibration, every node is pulled back by the same multiple of its swing, and that's the
// square of the wave number. Beside a pin, this holds only if the pin pulls as a node at rest
// would.
fn expect_to_ring_as_listed(pattern: Pattern, nodes: [Node]) {
  heights = pattern.heights
  var work = 0.0, squares = 0.0
  for node in nodes {
    work += pull_on(node, heights) * heights.at_node(node)
    squares += heights.at_node(node) * heights.at_node(node)
  }

  multiple = work / squares
  expect F64(pattern.hertz).is_near(hertz_per_wave_number * multiple.sqrt(), 0.6)
  for node in nodes {
    expect pull_on(node, heights).is_near(multiple * heights.at_node(node), 0.001)
  }
}

// The product of two figures, added up over the plate.
fn overlap(a: Field, b: Field, surface: Field) -> F64 {
  var total = 0.0
  for i, depth in surface.values {
    total += (0.5 + depth).clamp(0.0, 1.0) * a.values[i] * b.values[i]
  }

  total
}

// Different vibrations are at right angles to each other, even twins of the same frequency.
fn expect_all_different(figures: [Field], surface: Field) {
  lengths = figures.map(figure => overlap(figure, figure, surface).sqrt())
  for i, figure in figures {
    for j in 0..i {
      expect overlap(figure, figures[j], surface).abs() < 0.05 * lengths[i] * lengths[j]
    }
  }
}

// A skin that nothing holds has one more way to move than is listed, which is to float away.
fn expect_none_skipped(plate: Plate, patterns: [Pattern]) {
  floating = if plate.rim == :free and plate.standing_pins().is_empty() { 1 } else { 0 }
  highest = patterns[11].hertz
  limit = (F64(highest) - 0.5) / hertz_per_wave_number
  lower = count_eigenvalues_below(Skin.of(plate).matrix(0.0), limit * limit)
  expect patterns.count(pattern => pattern.hertz < highest) == lower - floating
  expect patterns[0].hertz > 20
}

fn expect_first_dozen(plate: Plate) {
  patterns = Spectrum.of(plate).patterns
  surface = plate.surface()
  nodes = inner_nodes(plate, surface)
  for pattern in patterns { expect_to_ring_as_listed(pattern, nodes) }
  expect_all_different(patterns.map(pattern => pattern.heights), surface)
  expect_none_skipped(plate, patterns)
}

test "each preset lists its first dozen vibrations, with either rim" {
  var plate = each(Preset.all).plate()
  plate.rim = each(Rim.all)
  expect_first_dozen(plate)
}

test "a free plate whose pins are all stranded floats, and doesn't list that" {
  var plate = Plate(rim: :free)
  for column in [5, 75] { expect plate.add(:pin(Node { column, row: 40 })) is none }
  plate.shape.turn(:waist, 100)
  expect plate.standing_pins().is_empty()
  expect_first_dozen(plate)
}

// Generated nodes lean toward the grid's edges, where a mark is refused. These are spread evenly.
fn marked(take plate: Plate, seed: u32) -> Plate {
  var rng = random.new(seed)
  for _ in 0..rng.below(30) {
    node = Node.at_index(rng.below(grid.node_count))
    hole = Hole { center: node.point(), size: HoleSize.all[rng.below(3)] }
    first: Mark = if rng.below(3) == 0 { :pin(node) } else { :hole(hole) }
    for mark in Repeat.all[rng.below(3)].copies(first, plate.shape.sides) { _ = plate.add(mark) }
  }

  plate
}

test "any plate lists its first dozen vibrations, even once the dials have stranded its marks" (
  shape: Shape,
  rim: Rim,
  seed: u32,
  reshaped: Shape?,
) {
  set_time_limit(120s)
  var plate = marked(Plate(shape: shape, rim: rim), seed)
  plate.shape = reshaped else shape
  expect_first_dozen(plate)
}
