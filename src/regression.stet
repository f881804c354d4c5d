// A nonnegative linear fit to a series of observations, with 95% confidence intervals.
import math
import ./cholesky { Cholesky, Matrix, dot_products }
import ./nonnegative

// The diagonal is raised by this fraction, so that columns that add up to another can still be
// fitted. It's well above rounding error, and too small to move a coefficient that the data fix.
const ridge = 1e-10

const min_block_count = 10

pub data Estimate { value: F64, low: F64, high: F64 } where 0.0 <= low <= value <= high

pub fn Estimate.times(self, factor: F64) -> Estimate {
  Estimate { value: @value * factor, low: @low * factor, high: @high * factor }
}

pub type Regression {
  pub readonly residuals: List<F64>,
  coefficients: List<F64>,
  variances: List<F64>,  // Each observation has its own, since busier windows are noisier.
  ridges: List<F64>,     // What was added to the diagonal for each column.
  columns: Matrix,
  factor: Cholesky,
}
  claim every coefficient in @coefficients { coefficient >= 0.0 }

// No column may be all zeros.
pub fn Regression.new(take columns: Matrix, observed: [F64]) -> Regression {
  require observed.size > columns.size

  var gram = dot_products(columns)
  ridges = List.filled_by(gram.size, i => ridge * gram[i][i])
  for i, added in ridges { gram[i][i] += added }

  coefficients = nonnegative.solve(gram, columns.map(column => math.dot(column, observed)))
  fitted = combine(columns, coefficients)
  residuals = List.filled_by(observed.size, i => observed[i] - fitted[i])
  factor = Cholesky(gram, List.filled_by(gram.size, i => i))
  variances = estimate_variances(columns, factor, residuals)
  Regression { residuals, coefficients, variances, ridges, columns, factor }
}

fn combine(columns: Matrix, weights: [F64]) -> List<F64> {
  var total = List.filled(columns[0].size, 0.0)
  for k, column in columns {
    for i, value in column { total[i] += weights[k] * value }
  }

  total
}

// A fit absorbs part of each observation's noise, which is its leverage. For the only window with
// some rare request, that's all of it. The average variance stands in for the absorbed part.
fn estimate_variances(columns: Matrix, factor: Cholesky, residuals: [F64]) -> List<F64> {
  average = math.dot(residuals, residuals) / F64(residuals.size - columns.size)
  List.filled_by(residuals.size, i => {
    leverage = factor.inverse_form(columns.map(column => column[i]))
    residuals[i].powi(2) + leverage * average
  })
}

// Says whether the data fix this weighted sum of the coefficients. If they don't, most of its
// variance is held in only by the ridge.
pub fn Regression.determines(self, weights: [F64]) -> Bool {
  held_in = math.sum_of_pairs(@factor.solve(weights), @ridges, (x, added) => added * x * x)
  2.0 * held_in <= @factor.inverse_form(weights)
}

// Estimates a sum of the coefficients, whose weights aren't negative. The interval only means
// something if the data determine that sum.
pub fn Regression.estimate(self, weights: [F64]) -> Estimate {
  claim identical(result.value, math.dot(weights, @coefficients))

  influence = @influence(weights)
  margin = max(@independent_margin(influence), @drifting_margin(influence))
  value = math.dot(weights, @coefficients)
  Estimate { value, low: max(value - margin, 0.0), high: value + margin }
}

// Returns how far each observation moves the weighted sum. This ignores the bound at 0, so that a
// coefficient that's held there isn't reported as certain.
fn Regression.influence(self, weights: [F64]) -> List<F64> {
  combine(@columns, @factor.solve(weights))
}

// The margin of error if each observation's noise is unrelated to its neighbors'.
fn Regression.independent_margin(self, influence: [F64]) -> F64 {
  squares = influence.map(value => value * value)
  variance = math.dot(squares, @variances)
  if variance == 0.0 { return 0.0 }
  student_t(min(effective_count(squares), F64(influence.size - @columns.size))) * variance.sqrt()
}

// The margin of error if noise lasts for a while, as a background job's does. Each block of
// neighboring observations counts as just one.
fn Regression.drifting_margin(self, influence: [F64]) -> F64 {
  count = influence.size
  block_count = min(max(count.isqrt(), min_block_count), count)
  var variance = 0.0, block_weights = List<F64>()
  for block in 0..block_count {
    start = count * block / block_count
    end = count * (block + 1) / block_count
    variance += math.dot(influence[start..end], @residuals[start..end]).powi(2)
    block_weights.push(math.dot(influence[start..end], influence[start..end]))
  }

  if math.sum(block_weights) == 0.0 { return 0.0 }
  freedom = max(effective_count(block_weights) - 1.0, 1.0)
  student_t(freedom) * (variance * (freedom + 1.0) / freedom).sqrt()
}

// An estimate that rests mostly on a few observations has only those to judge its noise by.
fn effective_count(weights: [F64]) -> F64 {
  total = math.sum(weights)
  1.0 / math.sum_of(weights, weight => (weight / total).powi(2))
}

// The 97.5th percentile of Student's t distribution. From 3 on, the series is good to 1%.
fn student_t(freedom: F64) -> F64 {
  if freedom < 2.0 { return 12.706 }
  if freedom < 3.0 { return 4.303 }
  1.96 + 2.372 / freedom + 2.823 / freedom.powi(2) + 2.556 / freedom.powi(3)
}
