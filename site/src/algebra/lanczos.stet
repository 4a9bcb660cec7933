// Finds the lowest eigenvalues of a large matrix, by the block Lanczos method on its inverse.
//
// Solving with the matrix again and again brings out its lowest eigenvectors. So a few dozen
// solutions span them closely, and within that span the problem is small enough for Jacobi.
import math
import random
import ./jacobi { Eigenpair }
import ./skyline { Factor, Skyline }

// An eigenvalue is found once for each starting vector at most, and symmetric plates repeat theirs.
const block_size = 4

const first_check = 64
const check_every = 16
const max_steps = 160
const tolerance = 1e-5

// The pairs come lowest first, and each vector has a length of 1.
export fn lowest(matrix: Skyline, count: Int) -> List<Eigenpair> {
  require 0 <= count <= first_check / 4 and matrix.rows.size > max_steps + block_size

  factor = matrix.factor()
  var span = Span.random(factor.size()), pairs = List<Eigenpair>()
  for steps in first_check..=max_steps by check_every {
    while span.solutions.size < steps { span.grow(factor) }
    pairs = jacobi.eigenpairs(span.projected_inverse())
    pairs.truncate(count)
    if pairs.all(pair => span.error(pair.vector) < tolerance * pair.value) { break }
  }

  pairs.map(pair => Eigenpair { value: 1.0 / pair.value, vector: span.combine(pair.vector) })
}

type Span {
  // These have a length of 1, and are at right angles to each other.
  axes: List<List<F64>> = [],
  // The solution for each axis but the newest block, as its amounts along the axes.
  solutions: List<List<F64>> = [],
}

// The seed is fixed so that a plate always gives the same patterns.
fn Span.random(size: Int) -> Span {
  var span = Span {}, rng = random.new(1787)
  for _ in 0..block_size {
    _ = span.add_axis(List.filled_by(size, _ => rng.float() - 0.5))
  }

  span
}

fn Span.grow(edit self, factor: Factor) {
  amounts = @add_axis(factor.solve(@axes[@solutions.size]))
  @solutions.push(amounts)
}

// Makes an axis of the part of the vector that's new, and returns its amounts along every axis.
fn Span.add_axis(edit self, take vector: List<F64>) -> List<F64> {
  var amounts = List.filled(@axes.size, 0.0)

  // The second pass removes what rounding left behind in the first.
  for _ in 0..2 {
    for i, axis in @axes {
      amount = math.dot(axis, vector)
      add_scaled(edit vector, axis, -amount)
      amounts[i] += amount
    }
  }

  length = math.dot(vector, vector).sqrt()
  @axes.push(vector.map(x => x / length))
  amounts.push(length)
  amounts
}

fn Span.projected_inverse(self) -> List<List<F64>> {
  size = @solutions.size
  List.filled_by(size, i => List.filled_by(size, j => @solutions[max(i, j)][min(i, j)]))
}

// How far the solution for this mix of axes sticks out into the newest block. For a true
// eigenvector, it doesn't at all.
fn Span.error(self, amounts: [F64]) -> F64 {
  var squares = 0.0
  for axis in @solutions.size..@axes.size {
    var along = 0.0
    for i in axis - block_size..amounts.size { along += amounts[i] * @solutions[i][axis] }
    squares += along * along
  }

  squares.sqrt()
}

fn Span.combine(self, amounts: [F64]) -> List<F64> {
  var vector = List.filled(@axes[0].size, 0.0)
  for i, amount in amounts { add_scaled(edit vector, @axes[i], amount) }
  vector
}

fn add_scaled(edit total: List<F64>, vector: [F64], scale: F64) {
  for i, x in vector { total[i] += scale * x }
}
