// Fits a load to each group of kinds, and to the idle baseline. A load is in cores, which is
// processor seconds each second.
import math
import ./groups { Groups, as_fractions }
import ./observations { Observations }
import ./regression { Estimate, Regression }

pub data KindRate { name: Text, per_second: F64 }

// Things that share one load. The rarest kind comes first.
pub data Bundle { has_baseline: Bool, kinds: List<KindRate> }

fn Bundle.new(has_baseline: Bool, kinds: [KindRate]) -> Bundle {
  Bundle { has_baseline, kinds: kinds.sorted_by(kind => kind.per_second) }
}

// A line of the results. It has one term, unless several are tied by a sum, as when each search and
// each basket makes one sign-in check. The data then fix only their total.
pub data Row { terms: List<Int>, bundle: Bundle, load: Estimate }

// Returns the processor seconds for one request of the rarest kind, and the others that go with it.
pub fn Row.cost(self) -> Estimate? {
  if @bundle.has_baseline { return none }
  @load.times(1.0 / @bundle.kinds[0].per_second)
}

// Each term has a coefficient in the regression, which is its load at the measured rates.
pub type Model {
  pub readonly terms: List<Bundle>,
  pub readonly regression: Regression,
  pub readonly rows: List<Row>,  // The heaviest comes first.
  pub readonly explained: F64,   // The fraction of the load's variance that the requests explain.
}

pub fn Model.new(seen: Observations) -> Model {
  groups = Groups(seen)
  var terms = List<Bundle>(), columns = List<List<F64>>()
  for index, members in [groups.steady] + groups.varying {
    has_baseline = index == 0
    terms.push(Bundle(has_baseline, members.map(kind => rate_of(kind, seen))))
    columns.push(weighted(column_of(members, has_baseline, seen), seen))
  }

  regression = Regression(columns, weighted(seen.cpu_seconds, seen))
  rows = rows_of(terms, regression)
  Model { explained: explained_fraction(regression, seen), terms, regression, rows }
}

fn rate_of(kind: Int, seen: Observations) -> KindRate {
  KindRate {
    name: seen.kinds[kind].name,
    per_second: seen.kinds[kind].total() / seen.total_seconds(),
  }
}

// Returns how many seconds' worth of the group's average traffic each window had.
fn column_of(members: [Int], has_baseline: Bool, seen: Observations) -> List<F64> {
  var patterns = members.map(kind => as_fractions(seen.kinds[kind].counts))
  if has_baseline { patterns.push(as_fractions(seen.seconds)) }

  scale = seen.total_seconds() / F64(patterns.size)
  List.filled_by(seen.seconds.size, i => scale * math.sum_of(patterns, pattern => pattern[i]))
}

// Noise grows with a window's length. Without this, one late sample would dominate the fit.
fn weighted(amounts: [F64], seen: Observations) -> List<F64> {
  List.filled_by(amounts.size, i => amounts[i] / seen.seconds[i].sqrt())
}

fn rows_of(terms: [Bundle], regression: Regression) -> List<Row> {
  var sets = List<List<Int>>(), tied = List<Int>()
  for term in 0..terms.size {
    if regression.determines(selecting([term], terms.size)) {
      sets.push([term])
    } else {
      tied.push(term)
    }
  }

  // The whole load is always determined, and so is what's left of it after the other rows.
  if not tied.is_empty() { sets.push(tied) }

  rows = sets.map(set => Row {
    terms: set,
    bundle: Bundle(
      set.any(term => terms[term].has_baseline),
      set.flat_map(term => terms[term].kinds),
    ),
    load: regression.estimate(selecting(set, terms.size)),
  })

  rows.sorted_by(row => -row.load.value)
}

fn selecting(chosen: [Int], term_count: Size) -> List<F64> {
  List.filled_by(term_count, term => if chosen.has(term) { 1.0 } else { 0.0 })
}

fn explained_fraction(regression: Regression, seen: Observations) -> F64 {
  mean_load = seen.mean_load()
  variation = math.sum_of_pairs(seen.cpu_seconds, seen.seconds, (cpu, seconds) => {
    (cpu - mean_load * seconds).powi(2) / seconds
  })

  unexplained = math.dot(regression.residuals, regression.residuals)
  if unexplained < variation { 1.0 - unexplained / variation } else { 0.0 }
}
