import random
import ./fixtures {
  exact_server, idle_timeline, is_near, log_of, sample, span, sum_of_traffic, traffic, worker,
}
import ./prediction
import ./samples
import ./windows

fn Row.names(self) -> Text { @bundle.kinds.map(kind => kind.name).join(" ") }

fn Row.costs(self, seconds: F64) -> Bool { @cost() is some(cost) and is_near(cost.value, seconds) }

test "recovers each cost and the baseline, heaviest first" {
  model = Model(exact_server([("search", 0.002, traffic(1)), ("invoice", 0.04, traffic(2))]))
  expect model.rows.map(row => row.names()) == ["invoice", "", "search"]
  expect model.rows[0].costs(0.04) and model.rows[2].costs(0.002)
  expect is_near(model.rows[1].load.value, 0.05) and is_near(model.explained, 1.0)
}

test "a long window counts for its length" {
  var seen = exact_server([("search", 0.02, traffic(1))])
  seen.seconds[3] += 9.0
  seen.cpu_seconds[3] += 0.45
  rows = Model(seen).rows
  expect rows[0].costs(0.02) and is_near(rows[1].load.value, 0.05)
}

test "kinds in proportion have one cost between them" {
  tripled = traffic(1).map(count => 3.0 * count)
  rows = Model(exact_server([("stock", 0.001, tripled), ("basket", 0.01, traffic(1))])).rows
  expect rows.map(row => row.names()) == ["basket stock", ""]
  expect rows[0].costs(0.013)
}

test "a steady kind shares the baseline's load, and has no cost of its own" {
  rows = Model(exact_server([("health", 0.01, List.filled(40, 2.0))])).rows
  expect rows.size == 1 and rows[0].cost() is none and is_near(rows[0].load.value, 0.07)
}

test "kinds that are tied by a sum share a row, and don't disturb the others" {
  rows = Model(exact_server([
    ("search", 0.002, traffic(1)),
    ("basket", 0.01, traffic(2)),
    ("auth", 0.001, sum_of_traffic(traffic(1), traffic(2))),
    ("invoice", 0.04, traffic(3)),
  ])).rows
  expect rows.map(row => row.names()) == ["invoice", "search basket auth", ""]
  expect rows[0].costs(0.04) and is_near(rows[1].load.value, 0.14)
}

test "a sum is still seen when it's nearly in proportion to its larger part" {
  searches = traffic(1).map(count => 9.0 * count)
  rows = Model(exact_server([
    ("visit", 0.003, traffic(1)),
    ("search", 0.008, searches),
    ("invoice", 0.005, traffic(2)),
    ("auth", 0.003, sum_of_traffic(searches, traffic(2))),
  ])).rows
  expect rows.map(row => row.bundle.kinds.size) == [4, 0]
  expect is_near(rows[0].load.value, 1.1)
}

test "a rare kind isn't charged for the difference between two that share a row" {
  // Each search and each invoice makes a sign-in check, and an edge falls just after a few of
  // those.
  searches = traffic(1).map(count => count + 50.0)
  invoices = List.filled_by(40, i => F64(i % 3))
  var checks = sum_of_traffic(searches, invoices)
  for window in [5, 25] {
    checks[window] += 1.0
    checks[window + 1] -= 1.0
  }

  rows = Model(exact_server([
    ("search", 0.01, searches),
    ("invoice", 0.006, invoices),
    ("auth", 0.001, checks),
  ])).rows
  expect rows.map(row => row.names()) == ["search auth", "", "invoice"]
  expect rows[2].costs(0.006)
}

// Few windows and few kinds make exact ties and sums common.
test "any traffic gives each kind one row, and no negative load" (
  requests: List<(u8, u8)>,
  work: List<u8>,
) {
  var counts = List.filled(6, List.filled(40, 0.0))
  for (kind, window) in requests { counts[kind % 6][window % 4] += 1.0 }
  names: [Str; 6] = ["a", "b", "c", "d", "e", "f"]
  var seen = exact_server(List.filled_by(6, kind => (names[kind], 0.0, counts[kind])))
  seen.kinds.retain(kind => kind.total() > 0.0)
  seen.cpu_seconds = List.filled_by(40, i => F64(work.get(i) else 0) / 100.0)

  rows = Model(seen).rows
  expect rows.flat_map(row => row.bundle.kinds).map(kind => kind.name).sorted()
    == seen.kinds.map(kind => kind.name)
  expect rows.count(row => row.bundle.has_baseline) == 1
  expect rows.all(row => row.load.low >= 0.0)
}

test "a request that hangs in an excluded window doesn't change the rows" {
  var timeline = idle_timeline(41), text = "health 7.9 7.91\n"
  timeline.exclude_all([span(40s, 41s)], :log_gap)
  for second in 0..40 { text += "health {second}.5 {second}.51\n" }

  hung = each("", "health 40.5 900")
  expect Model(Observations(timeline, log_of(text + hung))).rows.map(row => row.names())
    == ["health"]
}

// Windows run from a microsecond to an hour, and requests from no time at all to far past the end.
test "any recording and log give finite figures, or too few windows" (seed: u32) {
  var rng = random.new(seed), at = 0s, cpu = 0s, log = ""
  lengths = [0s, 1us, 10ms, 1s, 1s + 1us, 1h, 100_000h]
  var taken = List<samples.Sample>()
  for _ in 0..8 + rng.below(30) {
    taken.push(sample(at, [worker(1, cpu)]))
    for visit in ["a", "b c", "a d", "e"] {
      if rng.chance(0.7) { continue }
      start = Moment.epoch() + at + lengths[rng.below(4)]
      end = start + lengths[rng.below(7)]
      for name in visit.words() { log += "{name} {start} {end}\n" }
    }

    at += lengths[1 + rng.below(5)]
    cpu += lengths[rng.below(7)]
  }

  seen = Observations(windows.Timeline(taken), log_of(log)) catch e {
    expect e.usable < e.needed <= 11
    return
  }

  model = Model(seen)
  expect model.rows.all(row => (row.cost() else row.load).high < F64.infinity())
  expect 0.0 <= model.explained <= 1.0

  var mix = prediction.Mix()
  for kind in seen.kinds {
    mix[kind.name] = if rng.chance(0.5) { 1e12 } else { 0.0 }
  }

  expect prediction.predict(model, mix).load.high < F64.infinity()
}
