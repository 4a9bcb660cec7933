const beads = 100

// The matrix of some equal strings of beads, which aren't joined to each other.
fn strings(count: Int) -> Skyline {
  var rows = List<List<F64>>()
  for i in 0..count * beads {
    rows.push(if i % beads == 0 { [2.0] } else { [-1.0, 2.0] })
  }

  Skyline { rows }
}

fn phase(harmonic: Int) -> F64 { math.pi * F64(harmonic) / F64(beads + 1) }
fn exact_value(harmonic: Int) -> F64 { 2.0 - 2.0 * phase(harmonic).cos() }

test "a string's eigenvectors are sine waves" {
  pairs = lowest(strings(2), 12)
  for i, pair in pairs {
    wave = List.filled_by(beads, bead => (phase(i / 2 + 1) * F64(bead + 1)).sin())
    along = math.dot(wave, pair.vector[..beads]).hypot(math.dot(wave, pair.vector[beads..]))
    expect along.is_near(math.dot(wave, wave).sqrt(), 1e-8)
  }
}

test "an eigenvalue is found as many times as it's repeated" {
  repeats = each(2..=4)
  pairs = lowest(strings(repeats), 12)
  expect pairs.size == 12
  for i, pair in pairs {
    expect pair.value.is_near(exact_value(i / repeats + 1), 1e-9)
  }
}
