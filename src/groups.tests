import random { Rng }

const window_count = 60

fn groups_of(counts_by_kind: [List<F64>]) -> Groups {
  seconds = List.filled(window_count, 1.0)
  kinds = counts_by_kind.map(counts => Kind { name: "", counts, mean_seconds: 0.01 })
  Groups(Observations { seconds, cpu_seconds: seconds, kinds })
}

// Counts that vary about as much as random arrivals do.
fn arrivals(edit rng: Rng, rate: F64) -> List<F64> {
  List.filled_by(window_count, _ => max(rate + rate.sqrt() * rng.normal(), 0.0).round())
}

test "a multiple is grouped, and an unrelated kind isn't, however heavy the traffic" (seed: u32) {
  var rng = random.new(seed)
  for rate in [0.5, 20.0, 100_000.0] {
    baskets = arrivals(edit rng, rate)
    expect groups_of([baskets, arrivals(edit rng, rate), baskets.map(count => 3.0 * count)])
      == Groups { steady: [], varying: [[1], [0, 2]] }
  }
}

test "a pair is grouped though a window's edge sometimes splits it" {
  var rng = random.new(1)
  baskets = arrivals(edit rng, 4.0).map(count => count + 1.0)
  var checks = copy baskets
  for window in [5, 25, 40] {
    checks[window] -= 1.0
    checks[window + 1] += 1.0
  }

  expect groups_of([baskets, checks]).varying == [[0, 1]]
}

test "kinds that only share a rush hour are kept apart" {
  var rng = random.new(1)
  rush = List.filled_by(2, _ => arrivals(edit rng, 50.0)[..30] + arrivals(edit rng, 900.0)[30..])
  expect groups_of(rush).varying == [[0], [1]]
}

test "a regular health check goes with the baseline, and not with a busy kind" {
  var rng = random.new(1)
  expect groups_of([List.filled(window_count, 1.0), arrivals(edit rng, 5000.0)])
    == Groups { steady: [0], varying: [[1]] }
}

test "a sliver of one request is in proportion to nothing" {
  var rng = random.new(1), sliver = List.filled(window_count, 0.0)
  sliver[0] = 0.01
  expect groups_of([sliver, arrivals(edit rng, 50.0)]) == Groups { steady: [], varying: [[0], [1]] }
}
