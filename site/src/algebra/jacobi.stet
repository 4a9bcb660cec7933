// Finds every eigenvalue of a small symmetric matrix, by Jacobi's rotations.

const max_sweeps = 30

pub data Eigenpair { value: F64, vector: List<F64> }

// The pairs come largest first, and each vector has a length of 1.
pub fn eigenpairs(take matrix: List<List<F64>>) -> List<Eigenpair> {
  size = matrix.size
  var vectors = List.filled_by(size, i => List.filled_by(size, j => if i == j { 1.0 } else { 0.0 }))
  for _ in 0..max_sweeps {
    if not sweep(edit matrix, edit vectors) { break }
  }

  var pairs = List.filled_by(size, i => Eigenpair { value: matrix[i][i], vector: vectors[i] })
  pairs.sort_with((a, b) => a.value > b.value)
  pairs
}

// Clears each entry off the diagonal in turn. Returns false if they were all clear already.
fn sweep(edit matrix: List<List<F64>>, edit vectors: List<List<F64>>) -> Bool {
  var has_turned = false
  for q in 0..matrix.size {
    for p in 0..q {
      if matrix[p][q].abs() <= 1e-13 * (matrix[p][p].abs() + matrix[q][q].abs()) { continue }
      angle = (2.0 * matrix[p][q] / (matrix[q][q] - matrix[p][p])).atan() / 2.0
      turn = Turn { p, q, cos: angle.cos(), sin: angle.sin() }
      turn.mix_rows(edit matrix)
      turn.mix_columns(edit matrix)
      turn.mix_rows(edit vectors)
      has_turned = true
    }
  }

  has_turned
}

// A rotation in the plane of the axes p and q.
type Turn { p: Int, q: Int, cos: F64, sin: F64 }

fn Turn.mix_rows(self, edit matrix: List<List<F64>>) {
  for k in 0..matrix.size {
    (a, b) = (matrix[@p][k], matrix[@q][k])
    matrix[@p][k] = @cos * a - @sin * b
    matrix[@q][k] = @sin * a + @cos * b
  }
}

fn Turn.mix_columns(self, edit matrix: List<List<F64>>) {
  for edit row in matrix {
    (a, b) = (row[@p], row[@q])
    row[@p] = @cos * a - @sin * b
    row[@q] = @sin * a + @cos * b
  }
}

test "finds the three ways that three beads on a string can swing" {
  pairs = eigenpairs([[2.0, -1.0, 0.0], [-1.0, 2.0, -1.0], [0.0, -1.0, 2.0]])
  root = 2.0.sqrt()
  for i, value in [2.0 + root, 2.0, 2.0 - root] { expect pairs[i].value.is_near(value, 1e-12) }

  seesaw = pairs[1].vector
  expect seesaw[1].abs() < 1e-12 and (seesaw[0] * seesaw[2]).is_near(-0.5, 1e-12)
}
