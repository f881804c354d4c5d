import random { Rng }
import ./fixtures { is_near }

test "recovers exact coefficients, with no margin" {
  fit = Regression([[1.0, 1.0, 1.0, 1.0], [0.0, 1.0, 2.0, 5.0]], [3.0, 5.0, 7.0, 13.0])
  slope = fit.estimate([0.0, 1.0])
  expect is_near(slope.low, 2.0) and is_near(slope.high, 2.0)
  expect is_near(fit.estimate([1.0, 10.0]).value, 23.0)
}

test "the interval of a mean is the textbook's" {
  mean = Regression([List.filled(5, 1.0)], [8.0, 9.0, 10.0, 11.0, 12.0]).estimate([1.0])
  expect (mean.low - 8.037).abs() < 0.01 and (mean.high - 11.963).abs() < 0.01
}

test "a coefficient that's held at 0 is still uncertain" {
  fit = Regression([[1.0, 1.0, 1.0, 1.0], [0.0, 1.0, 2.0, 3.0]], [5.0, 4.0, 5.0, 3.0])
  slope = fit.estimate([0.0, 1.0])
  expect slope.value == 0.0 and slope.high > 0.5
}

test "a column that's the sum of two others leaves only some totals determined" {
  columns: Matrix = [[1.0, 0.0, 2.0, 1.0], [0.0, 1.0, 1.0, 3.0], [1.0, 1.0, 3.0, 4.0]]
  fit = Regression(columns, [2.0, 3.0, 7.0, 11.0])
  expect not fit.determines([1.0, 0.0, 0.0])
  expect fit.determines([1.0, 0.0, 1.0])
  expect is_near(fit.estimate([1.0, 0.0, 1.0]).value, 2.0)
}

test "a weight whose square underflows still has an interval" {
  expect Regression([[1.0, 1.0]], [0.0, 1e6]).estimate([1e-165]).high < 1e-150
}

const window_count = 200

// Fits 400 series whose true slope is 10, and returns the percentage of intervals that hold it.
fn coverage(
  draw_counts: fn(edit Rng) -> List<F64>,
  draw_noise: fn(edit Rng, [F64]) -> List<F64>,
) -> Int {
  var rng = random.new(7), hits = 0
  for _ in 0..400 {
    counts = draw_counts(edit rng)
    noise = draw_noise(edit rng, counts)
    observed = List.filled_by(window_count, i => 50.0 + 10.0 * counts[i] + noise[i])
    slope = Regression([List.filled(window_count, 1.0), counts], observed).estimate([0.0, 1.0])
    if slope.low <= 10.0 <= slope.high { hits += 1 }
  }

  hits / 4
}

fn busy(edit rng: Rng) -> List<F64> { List.filled_by(window_count, _ => F64(rng.below(20))) }

fn once_in(period: Int) -> List<F64> {
  List.filled_by(window_count, i => if i % period == 0 { 1.0 } else { 0.0 })
}

fn drifting(edit rng: Rng) -> List<F64> {
  var level = 0.0
  List.filled_by(window_count, _ => {
    level = 0.8 * level + rng.normal()
    level
  })
}

test "about 95% of intervals hold the truth" {
  expect 93 <= coverage(busy, (edit rng, counts) => counts.map(_ => rng.normal())) <= 98
}

test "intervals hold for a rare kind whose own cost varies" {
  percent = coverage(
    _ => once_in(20),
    (edit rng, counts) => { counts.map(count => (0.1 + 5.0 * count) * rng.normal()) },
  )
  expect 90 <= percent <= 98
}

test "intervals hold for a kind that was seen once" {
  expect coverage(_ => once_in(window_count), (edit rng, counts) => counts.map(_ => rng.normal()))
    >= 95
}

test "intervals mostly hold when traffic and noise both drift" {
  percent = coverage(
    (edit rng) => drifting(edit rng).map(level => level + 10.0),
    (edit rng, _) => drifting(edit rng),
  )
  expect 88 <= percent <= 98
}
