import random
import ./fixtures { is_near }

test "holds a variable at 0 and refits the other, where plain least squares gives 2 and -1" {
  solution = solve([[2.0, 1.0], [1.0, 2.0]], [3.0, 0.0])
  expect is_near(solution[0], 1.5) and solution[1] == 0.0
}

test "nothing to explain costs nothing" { expect solve([[1.0]], [0.0]) == [0.0] }

// The problem is convex, so a point is the best one if no single variable can improve on it.
test "no variable can move and reduce the error" {
  var rng = random.new(1)
  for _ in 0..2000 {
    variable_count = 1 + rng.below(8)
    columns = List.filled_by(variable_count, _ => List.filled_by(10, _ => 2.0 + rng.normal()))
    observed = List.filled_by(10, _ => 5.0 + 3.0 * rng.normal())
    gram = columns.map(a => columns.map(b => math.dot(a, b)))
    target = columns.map(column => math.dot(column, observed))

    solution = solve(gram, target)
    for i, value in solution {
      slope = target[i] - math.dot(gram[i], solution)
      expect is_near(slope, 0.0) or (value == 0.0 and slope < 0.0)
    }
  }
}
