// Finds the kinds that add up to others, as when each search and each basket makes a sign-in check,
// which may itself be logged as several kinds. It goes by soft starts, so neither the requests'
// lengths nor a short delay matter.
//
// There are too many possible sums to try them all. So a least-squares fit of each kind to the
// rarer ones proposes them, and `confirmed` decides whether one holds.
import math
import ./cholesky { Cholesky, Matrix, dot_products }
import ./companions { Companions }
import ./observations { Kind, Observations }
import ./soft_starts { pooled, soft_seconds_of }

// The two sides of a sum may differ by this fraction in all.
const max_surplus = 0.05

// Their ups and downs may differ by this fraction of the variance that the right has by chance.
const tolerance = 0.15

// Each random arrival adds 1 to the variance of plain counts. Dividing it between two marks leaves
// two thirds of that, and taking the windows in twos about 0.6. This is a little under both, so
// chance excuses slightly less than it could.
const variance_per_arrival = 0.55

// A check may start this part of a window after its request. It may be on either side of its sum.
const max_delay = 0.1

// The fit has at least this many more points than kinds, to judge its own errors by.
const spare_points = 40

// A kind is proposed for a sum if its multiple is this many standard errors from 0.
const min_significance = 4.5

// A kind that makes a check just half the time is proposed too, and so gets the sum refused.
const min_multiple = 0.35

// A kind that accounts for fewer checks than this may only happen to make up for dropped lines.
const min_checks = 5.0

// If the fit leaves under this fraction of a kind unexplained, that's only rounding.
const rounding = 1e-10

// The two sides always add up to the same. The busiest kind is first on the left, whether it's a
// check or a request that makes one.
pub data Sum {
  left: List<Part>,
  right: List<Part>,
  steady_rate: F64 = 0.0,  // A timer adds this to the left each second. It may be negative.
}

// The kind is given by its position in the observations.
pub data Part { kind: Int, multiple: F64 }

pub fn Sum.has(self, kind: Int) -> Bool {
  @left.any(part => part.kind == kind) or @right.any(part => part.kind == kind)
}

// Returns how far the left exceeds the right and the timer, given each kind's amount in that time.
pub fn Sum.surplus(self, seconds: F64, amount_of: fn(Int) -> F64) -> F64 {
  total_of(@left, amount_of) - (total_of(@right, amount_of) + @steady_rate * seconds)
}

pub fn total_of(side: [Part], amount_of: fn(Int) -> F64) -> F64 {
  math.sum_of(side, part => part.multiple * amount_of(part.kind))
}

pub fn find(seen: Observations) -> List<Sum> {
  kinds = candidates(seen)
  if kinds.size < 2 { return [] }

  seconds = soft_seconds_of(seen.seconds, seen.stretches)
  companions = Companions(seen)
  var search = Search(kinds, seconds, seen), sums = List<Sum>()
  for column, kind in kinds {
    proposed = proposals(kind, search.multiples_of(column), companions, seen)
    found = proposed.filter_map(sum => confirmed(sum, seconds, seen))
    if found.first_where(sum => holds_in_long_windows(sum, seen)) is some(sum) {
      sums.push(sum)
    } else if not is_even(seen.kinds[kind], seconds, seen) {
      // The fit couldn't choose between the two sides of a sum, or an even kind and time.
      search.allow_as_part(column)
    }
  }

  sums
}

// Returns as many of the busiest kinds as can be fitted. The rarest is first, so that a sum's
// busiest kind comes after its others.
fn candidates(seen: Observations) -> List<Int> {
  totals = seen.kinds.map(kind => math.sum_of(kind.soft_starts, count => F64(count.amount)))
  started = List.filled_by(totals.size, kind => kind).filter(kind => totals[kind] > 0.0)
  window_count = seen.seconds.size - seen.long_windows.size
  started.sorted_by(kind => totals[kind]).last_items(max(window_count - spare_points, 0))
}

// This takes the windows singly, since in twos a kind that comes in every other one would be even.
fn is_even(kind: Kind, soft_seconds: [F64], seen: Observations) -> Bool {
  starts = kind.soft_starts.map(count => F64(count.amount))
  departure(starts, soft_seconds) <= tolerance * random_variance(math.sum(starts), seen)
}

// Turns the fit of a kind to the rarer ones into the sums that it may stand for, best first. The
// last has that kind alone on its left, in case the negative multiples were only noise.
fn proposals(kind: Int, fitted: [Part], companions: Companions, seen: Observations) -> List<Sum> {
  common = fitted.filter(part => part.multiple.abs() * seen.kinds[part.kind].total() >= min_checks)
  full = without_pairs(rearranged(kind, common), companions)
  plain = Sum { left: [Part { kind, multiple: 1.0 }], right: rounded(fitted, 1.0) }
  if full.left == plain.left { [plain] } else { [full, plain] }
}

// Makes each multiple a positive whole number. If the fit says that search is
// cookie + token - basket, this says that search + basket is cookie + token.
fn rearranged(kind: Int, fitted: [Part]) -> Sum {
  // If each search makes two checks, of three kinds, the fit gives half of each.
  largest = fitted.max_by(part => part.multiple)?.multiple else 1.0
  factor = if rounding < largest < 1.0 { (1.0 / largest).round() } else { 1.0 }
  Sum {
    left: [Part { kind, multiple: factor }] + rounded(fitted, -factor),
    right: rounded(fitted, factor),
  }
}

// Scales the multiples, and keeps those that are then large enough to stand for a whole number.
fn rounded(fitted: [Part], factor: F64) -> List<Part> {
  fitted
    .filter(part => factor * part.multiple >= min_multiple)
    .map(part => Part { ..part, multiple: max((factor * part.multiple).round(), 1.0) })
}

// A pair adds up by itself, so any sum would still hold with one of it on each side. The busiest
// kind always stays.
fn without_pairs(sum: Sum, companions: Companions) -> Sum {
  beside = sum.left[1..]
  Sum {
    left: [sum.left[0]] + unpaired(beside, sum.right, companions),
    right: unpaired(sum.right, beside, companions),
  }
}

fn unpaired(side: [Part], opposite: [Part], companions: Companions) -> List<Part> {
  side.filter(part => not opposite.any(other => companions.has(part.kind, other.kind)))
}

// Returns none unless the sides keep pace. If that takes a timer, the result has its rate.
fn confirmed(take sum: Sum, soft_seconds: [F64], seen: Observations) -> Sum? {
  if sum.right.is_empty() { return none }

  var surplus = Surplus(sum, soft_seconds, seen)
  surplus.allow_for_delay(sum, seen)
  if surplus.is_steady(seen) and not is_only_dropped_lines(surplus, sum) {
    return Sum { ..sum, steady_rate: surplus.total() / math.sum(soft_seconds) }
  }

  if surplus.is_small() and surplus.follows_the_left() { sum } else { none }
}

// A kind that's alone on the left is the check, so if it falls a little short, lines were dropped.
// With several there, the checks may be on the right, and a timer may be adding to those.
fn is_only_dropped_lines(surplus: Surplus, sum: Sum) -> Bool {
  sum.left.size == 1 and surplus.total() < 0.0 and surplus.is_small()
}

// How far a sum's left side exceeds its right. Each list has a point for every two windows, which
// leaves room for each part to have its own delay.
data Surplus {
  amounts: List<F64>,
  left_amounts: List<F64>,
  seconds: List<F64>,
  chance: F64,  // The departure that the right side has by chance.
}

fn Surplus.new(sum: Sum, soft_seconds: [F64], seen: Observations) -> Surplus {
  point_count = seen.seconds.size / 2
  seconds = pooled(soft_seconds, point_count)
  left_amounts = added_up(sum.left, kind => pooled_starts(seen.kinds[kind], point_count))
  var amounts = copy left_amounts, chance = 0.0
  for part in sum.right {
    starts = pooled_starts(seen.kinds[part.kind], point_count)
    for i, amount in starts { amounts[i] -= part.multiple * amount }

    // A timer varies less than random arrivals do, and so excuses less.
    variance = min(random_variance(math.sum(starts), seen), departure(starts, seconds))
    chance += part.multiple.powi(2) * variance
  }

  Surplus { amounts, left_amounts, seconds, chance }
}

fn Surplus.total(self) -> F64 { math.sum(@amounts) }

// A delay moves a whole burst or rush at once, which chance wouldn't excuse. A steady surplus says
// nothing of it.
fn Surplus.allow_for_delay(edit self, sum: Sum, seen: Observations) {
  slopes = added_up(sum.left, kind => pooled_slopes(seen.kinds[kind], @amounts.size))
  rate = @total() / math.sum(@seconds)
  overlap = math.dot(@amounts, slopes) - rate * math.dot(@seconds, slopes)
  delay = best_delay(overlap, math.dot(slopes, slopes)).clamp(-max_delay, max_delay)
  for i, slope in slopes { @amounts[i] -= delay * slope }
}

// Anything rarer than a request at each point can't look steady.
fn Surplus.is_steady(self, seen: Observations) -> Bool {
  count = @total().abs()
  count >= F64(@amounts.size)
    and departure(@amounts, @seconds) <= tolerance * min(@chance, random_variance(count, seen))
}

fn Surplus.is_small(self) -> Bool { @total().abs() <= max_surplus * math.sum(@left_amounts) }

// It does if an even share of the checks is missing, or comes from elsewhere.
fn Surplus.follows_the_left(self) -> Bool {
  departure(@amounts, @left_amounts) <= tolerance * @chance
}

// Adds up one side of a sum, point by point.
fn added_up(side: [Part], amounts_of: fn(Int) -> List<F64>) -> List<F64> {
  columns = side.map(part => amounts_of(part.kind).map(amount => part.multiple * amount))
  List.filled_by(columns[0].size, i => math.sum_of(columns, column => column[i]))
}

// Long windows have no soft starts, but the totals have to agree there too.
fn holds_in_long_windows(sum: Sum, seen: Observations) -> Bool {
  surplus = math.sum_of(seen.long_windows, window => {
    sum.surplus(seen.seconds[window], kind => F64(seen.kinds[kind].starts[window]))
  })

  surplus.abs() <= max_surplus * total_of(sum.left, kind => seen.kinds[kind].total())
}

// Returns the delay that best explains a difference. It takes the slopes' dot products with that
// difference, and with themselves.
fn best_delay(overlap: F64, size: F64) -> F64 {
  if size > 0.0 { overlap / size } else { 0.0 }
}

// The departure that this many random arrivals would have. Soft starts vary more in short
// stretches.
fn random_variance(count: F64, seen: Observations) -> F64 {
  variance_per_arrival * count * (1.0 + F64(seen.stretches.size) / F64(seen.seconds.size))
}

// Says how far the amounts are from being in proportion to `shape`, as a sum of squares.
fn departure(amounts: [F64], shape: [F64]) -> F64 {
  scale = math.sum(amounts) / math.sum(shape)
  math.sum_of_pairs(amounts, shape, (amount, share) => (amount - scale * share).powi(2))
}

// Fits a kind to those that are allowed as parts. Each kind has a column, and the last is time's.
type Search {
  kinds: List<Int>,
  columns: Matrix,
  slopes: Matrix,
  gram: Matrix,
  factor: Cholesky,
  uncertainties: List<F64>,  // The variance of each column's multiple, for each unit of noise.
}

fn Search.new(kinds: [Int], soft_seconds: [F64], seen: Observations) -> Search {
  // With fewer points than windows, the fit is quicker and a delay matters less.
  point_count = min(3 * kinds.size + spare_points, seen.seconds.size)
  starts = kinds.map(kind => pooled_starts(seen.kinds[kind], point_count))
  traffic = List.filled_by(point_count, i => math.sum_of(starts, column => column[i]))
  columns =
    (starts + [pooled(soft_seconds, point_count)]).map(column => damped_by_traffic(column, traffic))
  slopes =
    kinds.map(kind => damped_by_traffic(pooled_slopes(seen.kinds[kind], point_count), traffic))
  gram = dot_products(columns)
  factor = Cholesky(gram, [kinds.size])
  Search { kinds, uncertainties: List.filled(gram.size, 0.0), columns, slopes, gram, factor }
}

// Busier points are noisier, so they get less say.
fn damped_by_traffic(column: [F64], traffic: [F64]) -> List<F64> {
  List.filled_by(column.size, i => column[i] / (1.0 + traffic[i]).sqrt())
}

// Returns the multiples that are significant. It fits the kind's delay along with them.
fn Search.multiples_of(self, column: Int) -> List<Part> {
  slopes = @slopes[column]
  var overlaps = List.filled(@columns.size, 0.0)
  for other in @factor.variables + [column] { overlaps[other] = math.dot(@columns[other], slopes) }

  for_starts = @factor.solve(@gram[column])
  for_slopes = @factor.solve(overlaps)
  overlap = overlaps[column] - math.dot(for_starts, overlaps)
  size = math.dot(slopes, slopes) - math.dot(for_slopes, overlaps)
  delay = best_delay(overlap, size)
  unexplained = @unexplained(column) - delay * (2.0 * overlap - delay * size)
  noise = unexplained / F64(slopes.size - @factor.variables.size - 1)

  var parts = List<Part>()
  for other in 0..column {
    multiple = for_starts[other] - delay * for_slopes[other]
    if (multiple / min_significance).powi(2) >= noise * @uncertainties[other] {
      parts.push(Part { kind: @kinds[other], multiple })
    }
  }

  parts
}

fn Search.allow_as_part(edit self, column: Int) {
  // A kind that adds nothing to the others would make the fit's equations singular.
  unexplained = @unexplained(column)
  if unexplained <= rounding * @gram[column][column] { return }

  for other, multiple in @factor.solve(@gram[column]) {
    @uncertainties[other] += multiple.powi(2) / unexplained
  }

  @uncertainties[column] = 1.0 / unexplained
  @factor.add(@gram, column)
}

fn Search.unexplained(self, column: Int) -> F64 {
  @gram[column][column] - @factor.inverse_form(@gram[column])
}

fn pooled_starts(kind: Kind, point_count: Size) -> List<F64> {
  pooled(kind.soft_starts.map(count => F64(count.amount)), point_count)
}

fn pooled_slopes(kind: Kind, point_count: Size) -> List<F64> {
  pooled(kind.soft_starts.map(count => F64(count.slope)), point_count)
}
