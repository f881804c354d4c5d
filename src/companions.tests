import random
import ./fixtures { arrivals, observations_of, thinned }

// With a run length, an excluded window comes after each run of that many.
fn are_companions(a: [F64], b: [F64], run_length: Size? = none) -> Bool {
  var seen = observations_of([a, b])
  if run_length is some(length) {
    seen.stretches = List.filled_by(a.size / length, run => {
      Stretch { first: run * length, last: (run + 1) * length - 1 }
    })
  }

  companions = Companions(seen)
  expect companions.has(0, 1) == companions.has(1, 0)
  companions.has(0, 1)
}

// These are the same each time.
fn shoppers(window_count: Size) -> List<F64> {
  var rng = random.new(1)
  arrivals(edit rng, 10.0, window_count)
}

fn delayed(counts: [F64]) -> List<F64> { [10.0] + counts[..counts.size - 1] }

fn repeating(period: Int) -> List<F64> { List.filled_by(120, i => F64(3 + i % period)) }

test "any fixed proportion will do" {
  visits = shoppers(120)
  expect are_companions(visits.map(count => 2.0 * count), delayed(visits).map(count => 3.0 * count))
}

test "a few dropped lines don't part a pair, but one basket in five without a check does" {
  var rng = random.new(1)
  baskets = shoppers(120)
  expect are_companions(baskets, thinned(edit rng, delayed(baskets), 0.01))
  expect not are_companions(baskets, thinned(edit rng, delayed(baskets), 0.2))
}

test "a kind that also occurs by itself isn't a companion, even just once in a long recording" {
  baskets = shoppers(5000)
  var checks = delayed(baskets)
  expect are_companions(baskets, checks)
  for window in 4900..4960 { checks[window] += 30.0 }
  expect not are_companions(baskets, checks)
}

test "timers are companions only if one repeats the other" {
  period = each(2..8)
  expect are_companions(repeating(period), delayed(repeating(period)))
  for other in 1..period {
    expect not are_companions(repeating(period), repeating(other))
  }
}

test "steady kinds, and kinds that never start, are nobody's companions" {
  flat = List.filled(120, each(0.0, 3.0))
  expect not are_companions(flat, flat) and not are_companions(flat, shoppers(120))
}

test "single requests are companions only if they're close" {
  at = each(19, 20, 21, 50)
  expect are_companions(single(at), single(at + 1))
  expect not are_companions(single(at), single(at + each(4, 10, 30)))
}

fn single(at: Int) -> List<F64> {
  List.filled_by(120, i => if i == at { 1.0 } else { 0.0 })
}

test "totals start afresh after an excluded window" {
  baskets = shoppers(120)
  var checks = delayed(baskets)
  for window in 0..120 by 10 { checks[window] = F64(window % 70) }
  expect are_companions(baskets, checks, run_length: 10)
  expect not are_companions(baskets, checks)
}

test "finding companions takes 20 windows, in stretches of three or more" {
  expect are_companions(shoppers(20), delayed(shoppers(20)))
  expect not are_companions(shoppers(19), delayed(shoppers(19)))
  expect are_companions(shoppers(120), delayed(shoppers(120)), run_length: 3)
  expect not are_companions(shoppers(120), delayed(shoppers(120)), run_length: 2)
}
