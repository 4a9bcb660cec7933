// Solves equations whose matrix is symmetric, positive definite and empty far from its diagonal.

// The matrix's lower triangle. Each row runs from its first entry that isn't zero to the diagonal.
pub data Skyline { rows: List<List<F64>> }

// The Cholesky factor L of a matrix L × Lᵀ. It has the same skyline as the matrix.
pub type Factor { rows: List<List<F64>> }

fn first_column(row: [F64], diagonal: Int) -> Int { diagonal + 1 - row.size }

pub fn Skyline.factor(self) -> Factor {
  var done = List<List<F64>>()
  for entries in @rows { done.push(factor_row(entries, done)) }
  Factor { rows: done }
}

fn factor_row(entries: [F64], above: [List<F64>]) -> List<F64> {
  start = first_column(entries, above.size)
  var row = List<F64>(), diagonal = entries[entries.size - 1]
  for column in start..above.size {
    other = above[column]
    other_start = first_column(other, column)
    var rest = entries[column - start]
    for k in max(start, other_start)..column { rest -= row[k - start] * other[k - other_start] }
    entry = rest / other[other.size - 1]
    row.push(entry)
    diagonal -= entry * entry
  }

  row.push(diagonal.sqrt())
  row
}

pub fn Factor.size(self) -> Int { @rows.size }

// Returns the x for which matrix × x = load.
pub fn Factor.solve(self, load: [F64]) -> List<F64> {
  var x: List<F64> = load
  for i, row in @rows {
    start = first_column(row, i)
    var rest = x[i]
    for k in 0..row.size - 1 { rest -= row[k] * x[start + k] }
    x[i] = rest / row[row.size - 1]
  }

  for i, row in reverse @rows {
    start = first_column(row, i)
    solved = x[i] / row[row.size - 1]
    x[i] = solved
    for k in 0..row.size - 1 { x[start + k] -= row[k] * solved }
  }

  x
}

test "solves equations whose rows begin in different columns" {
  // The whole rows are (4 0 2 0), (0 5 0 1), (2 0 6 3) and (0 1 3 7).
  matrix = Skyline { rows: [[4.0], [5.0], [2.0, 0.0, 6.0], [1.0, 3.0, 7.0]] }
  x = matrix.factor().solve([10.0, 14.0, 32.0, 39.0])
  for i in 0..4 { expect x[i].is_near(F64(i + 1), 1e-12) }
}
