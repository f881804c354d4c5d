// Nonnegative least squares, by Lawson and Hanson's active set method.
import math
import ./cholesky { Cholesky, Matrix }

// Returns the x >= 0 that brings Ax closest to y. `gram` is A'A, and `target` is A'y.
pub fn solve(gram: Matrix, target: [F64]) -> List<F64> {
  claim result.size == target.size
  claim every value in result { value >= 0.0 }

  var best = List.filled(target.size, 0.0), free = Cholesky(gram, [])
  while steepest_variable(gram, target, best, free.variables) is some(variable) {
    free.add(gram, variable)
    next = descend(gram, target, best, edit free)

    // These products are how much each reduces the squared error. Insisting on a real gain keeps
    // rounding from sending the search round in circles.
    if not (math.dot(next, target) > math.dot(best, target)) { break }
    best = next
  }

  best
}

// Returns the variable, among those held at 0, whose rise would reduce the error fastest.
fn steepest_variable(gram: Matrix, target: [F64], point: [F64], free: [Int]) -> Int? {
  var steepest: Int? = none, steepest_slope = 0.0
  for variable, row in gram {
    slope = (target[variable] - math.dot(row, point)) / row[variable].sqrt()
    if slope > steepest_slope and not free.has(variable) {
      steepest = variable
      steepest_slope = slope
    }
  }

  steepest
}

// Moves toward the best values of the free variables. One that reaches 0 on the way is held there.
fn descend(gram: Matrix, target: [F64], take point: List<F64>, edit free: Cholesky) -> List<F64> {
  claim result.size == target.size
  claim every value in result { value >= 0.0 }

  loop {
    goal = free.solve(target)
    if goal.all(value => value >= 0.0) { return goal }

    falling = free.variables.filter(i => goal[i] < 0.0)
    (step, first_at_zero) = falling.map(i => (point[i] / (point[i] - goal[i]), i)).min()
      else panic("a solution has no NaN")
    for i in 0..point.size { point[i] += step * (goal[i] - point[i]) }
    free = Cholesky(gram, free.variables.filter(i => i != first_at_zero and point[i] > 0.0))
  }
}
