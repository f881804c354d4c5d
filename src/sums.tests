import random { Rng }
import ./fixtures { arrivals, observations_of, sample, sum_of_traffic, thinned }
import ./scenes { Scene, Shape, divide, draw_scene }
import ./windows { Timeline }

fn sums_of(counts_by_kind: [List<F64>]) -> List<Sum> { find(observations_of(counts_by_kind)) }

fn once(kind: Int) -> Part { Part { kind, multiple: 1.0 } }

fn sum_of_first_two(busiest: Int, first: F64 = 1.0, second: F64 = 1.0) -> Sum {
  Sum {
    left: [once(busiest)],
    right: [Part { kind: 0, multiple: first }, Part { kind: 1, multiple: second }],
  }
}

test "finds how many checks each kind makes" (seed: u32, first: u8, second: u8) {
  var rng = random.new(seed)
  (per_basket, per_search) = (F64(first) + 1.0, F64(second) + 1.0)
  baskets = arrivals(edit rng, 0.5)
  searches = arrivals(edit rng, 500.0)
  checks = List.filled_by(100, i => per_basket * baskets[i] + per_search * searches[i])
  expect sums_of([baskets, searches, arrivals(edit rng, 5.0), checks])
    == [sum_of_first_two(3, per_basket, per_search)]
}

test "a few dropped lines don't hide a sum, but a tenth of the checks missing does" {
  var rng = random.new(each(0..20))
  baskets = arrivals(edit rng, 5.0)
  searches = arrivals(edit rng, 10.0)
  loss = each(0.01, 0.1)
  checks = thinned(edit rng, sum_of_traffic(baskets, searches), loss)
  expect sums_of([baskets, searches, checks])
    == if loss < 0.05 { [sum_of_first_two(2)] } else { [] }
}

test "a steady rate on top of a sum is measured" {
  var rng = random.new(1)
  baskets = arrivals(edit rng, 5.0)
  searches = arrivals(edit rng, 10.0)
  checks = sum_of_traffic(baskets, searches).map(count => count + 2.0)
  [sum] = sums_of([baskets, searches, checks]) else panic("there's one sum")
  expect sum.right == sum_of_first_two(2).right and fixtures.is_near(sum.steady_rate, 2.0)
}

test "a kind that comes in a short cycle is a part, and not a steady rate" {
  var rng = random.new(1)
  period = each(2..5)
  polls = List.filled_by(100, i => F64(1 + i % period))
  searches = arrivals(edit rng, 10.0)
  expect sums_of([polls, searches, sum_of_traffic(polls, searches)]) == [sum_of_first_two(2)]
}

test "timers whose rates add up aren't a sum" {
  timers =
    [6, 3, 2].map(period => List.filled_by(600, i => if i % period == 0 { 1.0 } else { 0.0 }))
  expect sums_of(timers) == []
}

// The fit's points are too far apart to tell these kinds' ups and downs from each other's.
test "unrelated kinds that only share two batches aren't a sum" {
  var rng = random.new(each(0..20))
  quiet = List.filled(3000, 0.0)
  kinds = [(9.0, 0.0), (0.0, 9.0), (9.0, 9.0)].map(((early, late)) => {
    quiet + arrivals(edit rng, early, 40) + quiet + arrivals(edit rng, late, 40)
  })

  expect sums_of(kinds) == []
}

test "the search leaves out the rarest kinds, to keep 40 more windows than kinds" {
  var rng = random.new(1)
  window_count = each(42, 43)
  baskets = arrivals(edit rng, 5.0, window_count)
  searches = arrivals(edit rng, 10.0, window_count)
  found = sums_of([
    baskets,
    searches,
    sum_of_traffic(baskets, searches),
    arrivals(edit rng, 1.0, window_count),
  ])
  expect found == if window_count == 43 { [sum_of_first_two(2)] } else { [] }
}

test "a delay doesn't hide a sum in heavy traffic that swings, or in large bursts" {
  set_time_limit(120s)
  var rng = random.new(1)
  (rate, largest_burst) = each((200.0, 1), (1.0, 20))
  scene = Scene { ..draw_scene(edit rng, each(Shape.all), rate), largest_burst }
  baskets = scene.times(0.5).draw_starts(edit rng)
  searches = scene.draw_starts(edit rng)
  checks = (baskets + searches).map(start => start + 100ms)
  seen = scene.observe(edit rng, [("basket", baskets), ("search", searches), ("signin", checks)])
  expect find(seen) == [sum_of_first_two(2)]
}

// Joins 239 seconds into 60 windows, so that the last is nearly twice as long as the others.
fn joined_scene(edit rng: Rng, rate: F64) -> Scene {
  timeline = Timeline.joined(List.filled_by(240, i => sample(1s * i, [])), 4)
  Scene { ..draw_scene(edit rng, :level, rate), timeline, largest_burst: 1 }
}

const health_checks = List.filled_by(2430, i => 100ms * i - 3s)

test "a long last window doesn't make a busy kind a multiple of a timer" {
  set_time_limit(120s)
  var rng = random.new(each(0..3))
  scene = joined_scene(edit rng, 1500.0)
  searches = scene.draw_starts(edit rng)
  expect find(scene.observe(edit rng, [("health", health_checks), ("search", searches)])) == []
}

test "a long last window doesn't hide a timer's part in a sum" {
  var rng = random.new(each(0..10))
  scene = joined_scene(edit rng, 2.0)
  baskets = scene.times(0.5).draw_starts(edit rng)
  searches = scene.draw_starts(edit rng)
  checks = baskets + searches + health_checks
  seen = scene.observe(edit rng, [("basket", baskets), ("search", searches), ("signin", checks)])
  [sum] = find(seen) else panic("there's one sum")
  expect sum.right == sum_of_first_two(2).right and (sum.steady_rate - 10.0).abs() < 0.01
}

test "a delay doesn't hide a sum whose checks are the rarer kinds" {
  set_time_limit(120s)
  var rng = random.new(1)
  (rate, largest_burst) = each((200.0, 1), (1.0, 20))
  scene = Scene { ..draw_scene(edit rng, each(Shape.all), rate), largest_burst }
  baskets = scene.times(0.5).draw_starts(edit rng)
  searches = scene.draw_starts(edit rng)
  checks = divide(edit rng, (baskets + searches).map(start => start + 100ms), [4, 5])
  seen = scene.observe(edit rng, [
    ("by_cookie", checks[0]),
    ("by_token", checks[1]),
    ("cart", baskets),
    ("search", searches),
  ])

  expect find(seen) == [Sum { ..sum_of_first_two(3), left: [once(3), once(2)] }]
}

// Returns the counts of two kinds that share these at random.
fn halves(edit rng: Rng, counts: [F64]) -> List<List<F64>> {
  first = counts.map(
    count => (0.45 * count + 0.5 * count.sqrt() * rng.normal()).round().clamp(0.0, count)
  )
  [first, List.filled_by(counts.size, i => counts[i] - first[i])]
}

test "a timer may add to either side of a sum" {
  var rng = random.new(1)
  baskets = arrivals(edit rng, 10.0)
  searches = arrivals(edit rng, 50.0)
  rate = each(1.0, 10.0)
  checks = halves(edit rng, sum_of_traffic(baskets, searches).map(count => count + rate))
  [sum] = sums_of(checks + [baskets, searches]) else panic("there's one sum")
  expect sum.left == [once(3), once(2)] and fixtures.is_near(sum.steady_rate, -rate)
}

test "a rare kind isn't taken for the check whose line was dropped" {
  var rng = random.new(1), exports = List.filled(100, 0.0)
  baskets = arrivals(edit rng, 5.0)
  searches = arrivals(edit rng, 10.0)
  var checks = sum_of_traffic(baskets, searches)
  checks[50] -= 1.0
  exports[50] += 1.0
  expect sums_of([baskets, searches, checks, exports]) == [sum_of_first_two(2)]
}

test "a kind with a single request can still be a part" {
  var rng = random.new(1), exports = List.filled(100, 0.0)
  exports[50] = 1.0
  searches = arrivals(edit rng, 10.0)
  expect sums_of([exports, searches, sum_of_traffic(exports, searches)]) == [sum_of_first_two(2)]
}
