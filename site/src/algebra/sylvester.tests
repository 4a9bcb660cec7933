// Counts a matrix's eigenvalues without finding them, so that tests can tell if any was missed.
import ./skyline { Skyline }

// By Sylvester's law, that's how many pivots are negative once the limit is taken off the diagonal.
pub fn count_eigenvalues_below(matrix: Skyline, limit: F64) -> Int {
  var rows = matrix.rows, pivots = List<F64>()
  for i in 0..rows.size {
    start = i + 1 - rows[i].size
    for j in start..=i {
      other_start = j + 1 - rows[j].size
      for k in max(start, other_start)..j {
        rows[i][j - start] -= rows[i][k - start] * rows[j][k - other_start] / pivots[k]
      }
    }

    pivots.push(rows[i][i - start] - limit)
  }

  pivots.count(pivot => pivot < 0.0)
}
