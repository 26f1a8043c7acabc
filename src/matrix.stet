// The little linear algebra that fitting needs.

// A square matrix, as a list of rows.
pub type Matrix = List<List<F64>>

pub fn zeros(size: Size) -> Matrix { List.filled(size, List.filled(size, 0.0)) }

pub fn dot(a: [F64], b: [F64]) -> F64 {
  require a.size == b.size

  var total = 0.0
  for at, value in a { total += value * b[at] }
  total
}

pub fn times(matrix: Matrix, vector: [F64]) -> List<F64> { matrix.map(row => dot(row, vector)) }

// Inverts a symmetric, positive definite matrix. Only its lower triangle is read.
pub fn inverse(matrix: Matrix) -> Matrix {
  lower = cholesky(matrix)

  // Row i of this is column i of the inverse of `lower`, found by forward substitution.
  var columns = zeros(matrix.size)
  for i, edit column in columns {
    for j in i..column.size {
      unit = if i == j { 1.0 } else { 0.0 }
      column[j] = (unit - dot(lower[j][..j], column[..j])) / lower[j][j]
    }
  }

  columns.map(column => times(columns, column))
}

// Returns the lower triangular matrix whose product with its own transpose is `matrix`.
fn cholesky(matrix: Matrix) -> Matrix {
  var lower = zeros(matrix.size)
  for i in 0..matrix.size {
    for j in 0..=i {
      rest = matrix[i][j] - dot(lower[i][..j], lower[j][..j])
      if i == j and not (rest > 0.0) { panic("the matrix isn't positive definite") }
      lower[i][j] = if i == j { rest.sqrt() } else { rest / lower[j][j] }
    }
  }

  lower
}

test "a matrix times its inverse is the identity" {
  matrix: Matrix = [[4.0, 2.0, -1.0], [2.0, 5.0, 3.0], [-1.0, 3.0, 6.0]]
  for i, column in inverse(matrix) {
    for j, value in times(matrix, column) {
      expect (value - if i == j { 1.0 } else { 0.0 }).abs() < 1e-12
    }
  }
}
