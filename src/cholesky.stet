// Solves the equations of a symmetric, positive definite matrix.
import math

pub type Matrix = List<List<F64>>

// The result is symmetric, and the columns are long, so each pair is multiplied just once.
pub fn dot_products(columns: Matrix) -> Matrix {
  lower = List.filled_by(columns.size, i => columns[..=i].map(other => math.dot(columns[i], other)))
  List.filled_by(lower.size, i => List.filled_by(lower.size, j => lower[max(i, j)][min(i, j)]))
}

// The Cholesky factor for some of a matrix's variables. Row i of it has i + 1 numbers.
pub type Cholesky { pub readonly variables: List<Int> = [], rows: Matrix = [] }

pub fn Cholesky.new(matrix: Matrix, variables: [Int]) -> Cholesky {
  var factor = Cholesky {}
  for variable in variables { factor.add(matrix, variable) }
  factor
}

pub fn Cholesky.add(edit self, matrix: Matrix, variable: Int) {
  var row = @substitute_forward(matrix[variable])
  pivot = matrix[variable][variable] - math.dot(row, row)
  if not (pivot > 0.0) { panic("the matrix isn't positive definite") }
  row.push(pivot.sqrt())
  @rows.push(row)
  @variables.push(variable)
}

// Solves `matrix x = right_side` for the factor's variables, with the others held at 0.
pub fn Cholesky.solve(self, right_side: [F64]) -> List<F64> {
  var rest = @substitute_forward(right_side), solution = List.filled(right_side.size, 0.0)
  for i, row in reverse @rows {
    value = rest[i] / row[i]
    solution[@variables[i]] = value
    for j in 0..i { rest[j] -= value * row[j] }
  }

  solution
}

// Returns the dot product of `vector` and `solve(vector)`, with half the work.
pub fn Cholesky.inverse_form(self, vector: [F64]) -> F64 {
  half = @substitute_forward(vector)
  math.dot(half, half)
}

fn Cholesky.substitute_forward(self, right_side: [F64]) -> List<F64> {
  var solved = List.filled(@rows.size, 0.0)
  for i, row in @rows {
    solved[i] = (right_side[@variables[i]] - math.dot(row[..i], solved[..i])) / row[i]
  }

  solved
}
