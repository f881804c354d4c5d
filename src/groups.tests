import random { Rng }
import ./fixtures { arrivals, idle_timeline, observations_of }
import ./request_log { RequestLog }
import ./scenes { Shape, draw_companions, draw_scene }

const window_count = 60

fn groups_of(counts_by_kind: [List<F64>]) -> Groups {
  seen = observations_of(counts_by_kind)
  Groups(seen, sums.find(seen))
}

// Groups a kind, an unrelated one and a multiple of the first, in light to heavy traffic.
fn groups_at_each_rate(seed: Int) -> List<Groups> {
  var rng = random.new(seed)
  [0.5, 20.0, 100_000.0].map(rate => {
    baskets = arrivals(edit rng, rate, window_count)
    groups_of([baskets, arrivals(edit rng, rate, window_count), baskets.map(count => 3.0 * count)])
  })
}

test "a multiple is grouped, however heavy the traffic" (seed: u32) {
  for found in groups_at_each_rate(seed) {
    expect found.steady.is_empty() and found.varying.any(group => group.has(0) and group.has(2))
  }
}

// Unrelated arrivals can happen to look just like a delayed pair, so no rule gets every draw right.
test "an unrelated kind is kept apart, but for one coincidence in 15,000 draws" {
  set_time_limit(120s)
  apart = Groups { steady: [], varying: [[1], [0, 2]] }
  together = Groups { steady: [], varying: [[0, 1, 2]] }
  for seed in 0..5000 {
    expect groups_at_each_rate(seed) == [apart, apart, if seed == 2563 { together } else { apart }]
  }
}

test "a pair is grouped though a window's edge sometimes splits it" {
  var rng = random.new(1)
  baskets = arrivals(edit rng, 4.0, window_count).map(count => count + 1.0)
  var checks = copy baskets
  for window in [5, 25, 40] {
    checks[window] -= 1.0
    checks[window + 1] += 1.0
  }

  expect groups_of([baskets, checks]).varying == [[0, 1]]
}

test "a split pair is grouped even in a recording too short for running totals" {
  baskets: List<F64> = [2.0, 7.0, 3.0, 5.0, 1.0, 4.0, 8.0, 2.0, 6.0, 3.0]
  checks: List<F64> = [2.0, 6.0, 4.0, 5.0, 1.0, 4.0, 7.0, 3.0, 6.0, 3.0]
  expect groups_of([baskets, checks]).varying == [[0, 1]]
}

test "a check that most baskets make at once, but not all, is kept apart" {
  var rng = random.new(1)
  likelihood = each(0.7, 0.8, 0.85, 0.9)
  baskets =
    List.filled_by(600, _ => List.filled_by(rng.between(4, 14), _ => rng.chance(likelihood)))
  counts = baskets.map(window => F64(window.size))
  checks = baskets.map(window => F64(window.count(has_check => has_check)))
  expect groups_of([counts, checks]).varying == [[0], [1]]
}

test "a long request is grouped with the companions that are spread along it" {
  var rng = random.new(1), log = RequestLog()
  for _ in 0..30 {
    start = rng.below(110)
    log.add_line("export {start}.5 {start + 8}.5")
    for second in start..start + 8 { log.add_line("page {second}.5 {second + 1}.5") }
  }

  seen = Observations(idle_timeline(120), log)
  expect Groups(seen, sums.find(seen)).varying == [[0, 1]]
}

test "kinds that only share a rush hour are kept apart" {
  var rng = random.new(1)
  rush = List.filled_by(
    2,
    _ => arrivals(edit rng, 50.0, window_count)[..30]
      + arrivals(edit rng, 900.0, window_count)[30..],
  )
  expect groups_of(rush).varying == [[0], [1]]
}

test "a regular health check goes with the baseline, and not with a busy kind" {
  var rng = random.new(1)
  expect groups_of([List.filled(window_count, 1.0), arrivals(edit rng, 5000.0, window_count)])
    == Groups { steady: [0], varying: [[1]] }
}

test "a sliver of one request is in proportion to nothing" {
  var rng = random.new(1), sliver = List.filled(window_count, 0.0)
  sliver[0] = 0.01
  expect groups_of([sliver, arrivals(edit rng, 50.0, window_count)])
    == Groups { steady: [], varying: [[0], [1]] }
}

test "a later kind joins two sets that weren't linked to each other" {
  links: List<(Int, Int)> = [(1, 0), (4, 1), (4, 2), (5, 3)]
  expect linked_sets(7, (a, b) => links.has((a, b))) == [[0, 1, 2, 4], [3, 5], [6]]
}

// The rest of these tests draw whole logs. The rule is statistical, so their seeds are fixed.
test "kinds that always come together share a row, whatever their timing, and no others join" {
  set_time_limit(120s)
  shape = each(Shape.all)
  rate = each(0.3, 9.0, 60.0)
  var rng = random.new(each(0..6) + 10 * Int(shape))
  scene = draw_scene(edit rng, shape, rate)
  pages = scene.draw_starts(edit rng)
  kinds: List<(Str, List<Duration>)> = [
    ("page", pages),
    ("image", draw_companions(edit rng, pages, 1 + rng.below(3))),
    ("auth", draw_companions(edit rng, pages, 1)),
    ("search", scene.draw_starts(edit rng)),
  ]
  expect scene.rows(edit rng, kinds) == ["", "auth image page", "search"]
}

test "kinds that come together just some of the time keep their own rows" {
  set_time_limit(120s)
  shape = each(Shape.all)
  rate = each(1.0, 9.0, 60.0)
  var rng = random.new(each(0..6) + 10 * Int(shape))
  scene = draw_scene(edit rng, shape, rate)
  baskets = scene.draw_starts(edit rng)
  checks = draw_companions(edit rng, baskets.filter(_ => rng.chance(0.5)), 1)
  expect scene.rows(edit rng, [("basket", baskets), ("stock", checks)]) == ["", "basket", "stock"]
}

test "unrelated kinds keep their own rows, however heavy the traffic" {
  set_time_limit(120s)
  shape = each(Shape.all)
  var rng = random.new(Int(shape))
  scene = draw_scene(edit rng, shape, each(0.1, 9.0, 400.0))
  kinds: List<(Str, List<Duration>)> = [
    ("basket", scene.draw_starts(edit rng)),
    ("search", scene.draw_starts(edit rng)),
  ]
  expect scene.rows(edit rng, kinds) == ["", "basket", "search"]
}
