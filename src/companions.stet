// Finds the kinds that come together, though one may start up to a window after the other.
//
// A window's edge often falls between such a pair, so their counts differ about as much as
// unrelated kinds' do. But the next window makes up the difference. So this compares running
// totals, where a delay cancels out and any other difference builds up. It counts requests by
// their starts, so their lengths don't matter.
import math
import ./observations { Kind, Observations }
import ./stretches { Stretch }

// Totals start afresh after this many windows, so that one lost line can't part them for good.
const stretch_windows = 20

// With fewer windows than this to compare, unrelated kinds too often keep pace by chance.
const min_windows = 20

// The difference that builds up may be this fraction of what chance would give.
const tolerance = 0.05

// The leader has to explain the rest of the follower's ups and downs. Without this, two timers
// would be companions, since nothing builds up between them either.
const max_unexplained = 0.5

// Ups and downs this small are only rounding, or the jitter of the samples' times.
const negligible_variation = 1e-4

// There may be hundreds of kinds and a day of windows. So a pair is first tried on a few stretches,
// with a looser tolerance, which rules out nearly all the unrelated ones.
const trial_stretches = 12
const trial_tolerance = 4.0 * tolerance

pub type Companions {
  seen: read Observations,
  stretches: List<Stretch>,
  window_count: Int,
  trials: List<Trial>,  // Each kind has one.
}

// Some stretches in which a kind occurs, and the number of its requests in all of them.
data Trial { stretches: List<Stretch>, start_count: Int }

pub fn Companions.new(seen: Observations) -> Companions {
  // It takes three windows to see whether a difference lasts.
  stretches = seen.stretches.filter(stretch => stretch.size() >= 3).flat_map(shortened)
  window_count = stretches.sum(stretch => stretch.size())
  trials = seen.kinds.map(kind => trial_of(kind, stretches))
  Companions { seen, stretches, window_count, trials }
}

pub fn Companions.has_enough_windows(self) -> Bool { @window_count >= min_windows }

// Kinds are given by their positions in the observations.
pub fn Companions.has(self, a: Int, b: Int) -> Bool {
  if not @has_enough_windows() { return false }

  rarer = if @trials[a].start_count <= @trials[b].start_count { a } else { b }
  @keep_pace(a, b, @trials[rarer].stretches, trial_tolerance)
    and @keep_pace(a, b, @stretches, tolerance)
}

// Neighboring parts share a window, since a part's first window is only its starting point.
fn shortened(stretch: Stretch) -> List<Stretch> {
  steps = stretch.last - stretch.first
  parts = steps.ceil_div(stretch_windows)
  List.filled_by(parts, part => Stretch {
    first: stretch.first + steps * part / parts,
    last: stretch.first + steps * (part + 1) / parts,
  })
}

fn trial_of(kind: Kind, stretches: [Stretch]) -> Trial {
  occupied = stretches.filter(stretch => kind.starts_in(stretch) > 0)
  count = min(occupied.size, trial_stretches)
  Trial {
    stretches: List.filled_by(count, i => occupied[occupied.size * i / count]),
    start_count: occupied.sum(stretch => kind.starts_in(stretch)),
  }
}

fn Companions.keep_pace(self, a: Int, b: Int, stretches: [Stretch], allowed: F64) -> Bool {
  one = @seen.kinds[a]
  other = @seen.kinds[b]

  // Each stretch gets about the same say, or a short rush would decide by itself.
  long = @seen.long_windows
  counts = stretches.map(stretch => one.starts_in(stretch) + other.starts_in(stretch))
    + [long.sum(window => Int(one.starts[window]) + Int(other.starts[window]))]
  weights = counts.map(count => 1.0 / F64(1 + count).sqrt())

  first = Series(stretches, long, weights, window => F64(one.starts[window]))
  second = Series(stretches, long, weights, window => F64(other.starts[window]))
  time = Series(stretches, long, weights, window => @seen.seconds[window])
  forward = Balance(leader: first, follower: second, time: time)
  backward = Balance(leader: second, follower: first, time: time)
  balance = if forward.unexplained <= backward.unexplained { forward } else { backward }
  balance.unexplained <= max_unexplained and balance.cancels_out(stretches, allowed)
}

// The lists have a number for each window of each stretch. A stretch's numbers are weighted, and
// are measured from their mean, since nothing is known of what came before it. One last number is
// for all the long windows, which can't show a delay, but do have a say in the proportion.
data Series {
  amounts: List<F64> = [],
  totals: List<F64> = [],  // The running total of the amounts.
  chance: F64 = 0.0,       // What would build up if each amount were that of random arrivals.
}

fn Series.new(stretches: [Stretch], long: [Int], weights: [F64], amount: fn(Int) -> F64) -> Series {
  var series = Series {}
  for i, stretch in stretches {
    start = series.totals.size
    var total = 0.0
    for window in stretch.first..=stretch.last {
      total += amount(window)
      series.amounts.push(amount(window))
      series.totals.push(total)
    }

    center(edit series.amounts[start..], weights[i])
    center(edit series.totals[start..], weights[i])
    series.chance += growth(stretch) * (total - amount(stretch.first)) * weights[i].powi(2)
  }

  series.amounts.push(0.0)
  series.totals.push(weights[stretches.size] * math.sum_of(long, window => amount(window)))
  series
}

fn center(edit values: [F64], weight: F64) {
  mean = math.sum(values) / F64(values.size)
  for edit value in values { value = weight * (value - mean) }
}

// How far the follower's running total is from where the leader's says it should be.
data Balance {
  errors: List<F64>,
  unexplained: F64,  // The fraction of the follower's ups and downs that's left in them.
  chance: F64,
}

// The follower's total should be a multiple of the leader's, less the companions that have yet to
// start. Those are some part of the latest window's. Both factors are fitted by least squares.
fn Balance.new(leader: Series, follower: Series, time: Series) -> Balance {
  pending = without(leader.amounts, leader.totals)
  errors = without(without(follower.totals, leader.totals), pending)
  ups_and_downs = without(follower.totals, time.totals)
  Balance {
    unexplained: (sum_of_squares(errors) + negligible_variation)
      / (sum_of_squares(ups_and_downs) + negligible_variation),
    chance: follower.chance,
    errors,
  }
}

// Errors that are each made up in the next window have squares that add up to half of their steps'.
// Anything more has built up.
fn Balance.cancels_out(self, stretches: [Stretch], allowed: F64) -> Bool {
  var built_up = 0.0, chance = @chance, start = 0
  for stretch in stretches {
    errors = @errors[start..start + stretch.size()]
    steps = math.sum_of_pairs(errors[1..], errors[..errors.size - 1], (x, y) => (x - y) * (x - y))
    built_up += sum_of_squares(errors) - steps / 2.0

    // Requests that come in bursts take larger steps than random arrivals do.
    chance += growth(stretch) * steps
    start += stretch.size()
  }

  built_up <= allowed * chance
}

// If the steps are random, what builds up is on average this multiple of their squares.
fn growth(stretch: Stretch) -> F64 { F64(stretch.size() - 2) / 6.0 }

// Returns what's left of `values` after taking away the nearest multiple of `part`.
fn without(values: [F64], part: [F64]) -> List<F64> {
  size = sum_of_squares(part)
  multiple = if size > 0.0 { math.dot(values, part) / size } else { 0.0 }
  List.filled_by(values.size, i => values[i] - multiple * part[i])
}

fn sum_of_squares(values: [F64]) -> F64 { math.dot(values, values) }
