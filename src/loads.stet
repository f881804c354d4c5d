// Fits the loads of some sets of kinds, which are called terms. The first has the idle baseline
// too.
//
// Each kind has its own column, and only a term's total is given out. One column for a whole term
// would suppose that its kinds share the load equally. They're only nearly in proportion, so the
// error in that would be put down to any other kind that makes up the difference.
import math
import ./observations { Observations }
import ./regression { Estimate, Regression }

pub type Loads {
  regression: Regression,  // Each coefficient is a column's load at the measured rates.
  term_of_column: List<Int>,
}

pub fn Loads.new(terms: [List<Int>], seen: Observations) -> Loads {
  var columns: List<List<F64>> = [column_of(seen.seconds, seen)], term_of_column: List<Int> = [0]
  for term, kinds in terms {
    for kind in kinds {
      columns.push(column_of(seen.kinds[kind].counts, seen))
      term_of_column.push(term)
    }
  }

  Loads {
    regression: Regression(columns, damped_by_length(seen.cpu_seconds, seen)),
    term_of_column,
  }
}

// Says whether the data fix the total load, if each term is scaled by its factor.
pub fn Loads.determines(self, factors: [F64]) -> Bool {
  @regression.determines(@term_of_column.map(term => factors[term]))
}

// Estimates that total.
pub fn Loads.estimate(self, factors: [F64]) -> Estimate {
  @regression.estimate(@term_of_column.map(term => factors[term]))
}

pub fn Loads.explained_fraction(self, seen: Observations) -> F64 {
  mean_load = seen.mean_load()
  variation = math.sum_of_pairs(seen.cpu_seconds, seen.seconds, (cpu, seconds) => {
    (cpu - mean_load * seconds).powi(2) / seconds
  })

  unexplained = math.dot(@regression.residuals, @regression.residuals)
  if unexplained < variation { 1.0 - unexplained / variation } else { 0.0 }
}

// Returns how many seconds' worth of the average amount each window had, damped by its length.
fn column_of(amounts: [F64], seen: Observations) -> List<F64> {
  total_seconds = seen.total_seconds()
  total = math.sum(amounts)
  damped_by_length(amounts.map(amount => total_seconds * (amount / total)), seen)
}

// Noise grows with a window's length. Without this, one late sample would dominate the fit.
fn damped_by_length(amounts: [F64], seen: Observations) -> List<F64> {
  List.filled_by(amounts.size, i => amounts[i] / seen.seconds[i].sqrt())
}
