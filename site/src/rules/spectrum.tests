import math { pi }
import ../algebra/sylvester { count_eigenvalues_below }
import ./grid { Node, Point }
import ./outline { Shape }
import ./plate { Hole, HoleSize, Rim }
import ./repeat { Repeat }

const square = Shape { corners: 100 }

// The textbook's wave numbers are for a plate that reaches 1 from its center.
fn expect_wave_numbers(plate: Plate, textbook: [F64]) {
  patterns = Spectrum.of(plate).patterns
  for i, wave_number in textbook {
    expected = 220.0 * wave_number / 2.4048
    expect F64(patterns[i].hertz).is_near(expected, 0.5 + 0.003 * expected)
  }
}

test "a clamped circle sounds the zeros of Bessel's functions" {
  zeros = [2.405, 3.832, 3.832, 5.136, 5.136, 5.520, 6.380, 6.380, 7.016, 7.016, 7.588, 7.588]
  expect_wave_numbers(Plate(), zeros)
}

test "a free circle sounds the zeros of their slopes" {
  zeros = [1.841, 1.841, 3.054, 3.054, 3.832, 4.201, 4.201, 5.318, 5.318, 5.331, 5.331, 6.416]
  expect_wave_numbers(Plate(rim: :free), zeros)
}

test "a clamped square sounds the roots of sums of two squares" {
  sums = [2, 5, 5, 8, 10, 10, 13, 13, 17, 17, 18, 20]
  expect_wave_numbers(Plate(shape: square), sums.map(sum => pi / 2.0 * F64(sum).sqrt()))
}

test "a square's fourth pattern is a whole sine wave each way" {
  heights = Spectrum.of(Plate(shape: square)).patterns[3].heights
  for (x, y) in [(21.5, 21.5), (10.0, 66.0), (40.0, 13.3), (70.25, 50.0)] {
    expected = (pi * (x - 3.0) / 37.0).sin() * (pi * (y - 3.0) / 37.0).sin()
    expect heights.at(Point { x, y }).is_near(expected, 0.005)
  }
}

test "a clamped rim is still all the way round, and not only at the nodes" {
  for pattern in Spectrum.of(Plate()).patterns {
    expect Shape {}.outline().points.all(point => pattern.heights.at(point).abs() < 0.005)
  }
}

test "a pin at the center raises only the patterns that would have moved it" {
  plain = Spectrum.of(Plate()).patterns
  pinned = Spectrum.of(Plate(pins: [Node { column: 40, row: 40 }])).patterns
  expect pinned[0].hertz > plain[0].hertz + 20
  expect pinned[1].hertz == plain[1].hertz

  // The pin holds down the skin around it too.
  beside = pinned[0].heights.at(Point { x: 41.0, y: 40.0 })
  expect 0.0 < beside < 0.5
}

// One held node of a square grid acts as a clamped disc whose radius is 0.1985 of a cell. With
// a = 0.1985 / 37, the wave numbers that it changes are the roots of J₀(ka) Yₙ(k) = Y₀(ka) Jₙ(k),
// where n is 0 for a clamped rim and 1 for a free one.
test "a pin at the center sounds as the textbook's ring does, with either rim" {
  pins: List<Node> = [Node { column: 40, row: 40 }]
  expect_wave_numbers(Plate(pins: pins), [2.748, 3.832, 3.832, 5.136, 5.136, 5.933])
  expect_wave_numbers(Plate(rim: :free, pins: pins), [
    0.665, 1.841, 1.841, 3.054, 3.054, 4.201, 4.201, 4.223,
  ])
}

test "a pin that's off the plate doesn't hold it" {
  expect_wave_numbers(Plate(rim: :free, pins: [Node { column: 2, row: 2 }]), [1.841, 1.841])
}

// These are the roots of J′ₙ(ka) Yₙ(k) = Y′ₙ(ka) Jₙ(k), where a = 8 / 37 is the hole's radius.
test "a hole's edge swings freely, as in the textbook's ring" {
  ring = Plate(holes: [Hole { center: grid.center, size: :large }])
  expect_wave_numbers(ring, [2.602, 3.510, 3.510, 5.016, 5.016, 6.339, 6.356, 6.356, 6.788, 6.788])
}

test "the dials' most extreme shapes are solved as exactly as the circle" {
  set_time_limit(120s)
  shape = Shape {
    sides: each(3, 8),
    corners: 100,
    petals: 100,
    twist: 100,
    waist: 100,
    stretch: each(-100, 100),
  }

  matrix = Skin.of(Plate(shape: shape, rim: each(Rim.clamped, Rim.free))).matrix(lift)
  factor = matrix.factor()
  pairs = lanczos.lowest(matrix, pattern_count + 1)

  // A second eigenvalue of zero would mean that a piece had come loose.
  expect hertz(pairs[1].value) > 20
  for pair in pairs {
    for i, x in factor.solve(pair.vector) { expect (x * pair.value).is_near(pair.vector[i], 1e-5) }
  }
}

test "a pin that's just off the plate doesn't hold it by a cell that the rim crosses" {
  plate = Plate(rim: :free, pins: [Node { column: 71, row: 62 }])
  expect plate.standing_pins().is_empty()
  expect_wave_numbers(plate, [1.841, 1.841])
}

fn expect_none_missed(plate: Plate) {
  matrix = Skin.of(plate).matrix(lift)
  pairs = lanczos.lowest(matrix, pattern_count + 1)
  highest = pairs[pattern_count].value
  expect count_eigenvalues_below(matrix, highest * 0.99999) <= pattern_count
  expect count_eigenvalues_below(matrix, highest * 1.00001) > pattern_count
  expect hertz(pairs[1].value) > 20
}

test "no pattern is missed, whatever the plate" (
  shape: Shape,
  rim: Rim,
  marks: List<(Node, HoleSize?)>,
) {
  set_time_limit(120s)
  var plate = Plate(shape: shape, rim: rim)
  for (node, punch) in marks {
    _ = plate.add(
      if punch is some(size) { :hole(Hole { center: node.point(), size }) } else { :pin(node) }
    )
  }

  expect_none_missed(plate)
}

test "no pattern is missed when eight petals all but ring on their own" {
  var plate = Plate(shape: Shape { sides: 8, petals: 100 }, rim: :free)
  first = Hole { center: grid.center + Point { x: 0.0, y: 22.0 }.turned(pi / 8.0), size: :medium }
  for mark in Repeat.all_round.copies(:hole(first), 8) { expect plate.add(mark) is none }
  expect_none_missed(plate)
}
