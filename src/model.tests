import random { Rng }
import ./fixtures {
  exact_server, idle_timeline, is_near, log_of, sample, span, sum_of_traffic, traffic, worker,
}
import ./prediction
import ./samples
import ./scenes { Scene, Shape, divide, draw_checks, draw_companions, draw_scene }
import ./windows

fn Row.names(self) -> Text { @bundle.kinds.map(kind => kind.name).join(" ") }

fn Row.costs(self, seconds: F64) -> Bool { @cost() is some(cost) and is_near(cost.value, seconds) }

test "recovers each cost and the baseline, heaviest first" {
  model = Model(exact_server([("search", 0.002, traffic(1)), ("invoice", 0.04, traffic(2))]))
  expect model.rows.map(row => row.names()) == ["invoice", "", "search"]
  expect model.rows[0].costs(0.04) and model.rows[2].costs(0.002)
  expect is_near(model.rows[1].load.value, 0.05) and is_near(model.explained, 1.0)
}

test "a long window counts for its length" {
  var seen = exact_server([("search", 0.02, traffic(1))])
  seen.seconds[3] += 9.0
  seen.cpu_seconds[3] += 0.45
  rows = Model(seen).rows
  expect rows[0].costs(0.02) and is_near(rows[1].load.value, 0.05)
}

test "kinds in proportion have one cost between them" {
  tripled = traffic(1).map(count => 3.0 * count)
  rows = Model(exact_server([("stock", 0.001, tripled), ("basket", 0.01, traffic(1))])).rows
  expect rows.map(row => row.names()) == ["basket stock", ""]
  expect rows[0].costs(0.013)
}

test "a steady kind shares the baseline's load, and has no cost of its own" {
  rows = Model(exact_server([("health", 0.01, List.filled(40, 2.0))])).rows
  expect rows.size == 1 and rows[0].cost() is none and is_near(rows[0].load.value, 0.07)
}

test "kinds that are tied by a sum share a row, and don't disturb the others" {
  rows = Model(exact_server([
    ("search", 0.002, traffic(1)),
    ("basket", 0.01, traffic(2)),
    ("auth", 0.001, sum_of_traffic(traffic(1), traffic(2))),
    ("invoice", 0.04, traffic(3)),
  ])).rows
  expect rows.map(row => row.names()) == ["invoice", "search basket auth", ""]
  expect rows[0].costs(0.04) and is_near(rows[1].load.value, 0.14)
}

test "a sum is still seen when it's nearly in proportion to its larger part" {
  searches = traffic(1).map(count => 9.0 * count)
  rows = Model(exact_server([
    ("visit", 0.003, traffic(1)),
    ("search", 0.008, searches),
    ("invoice", 0.005, traffic(2)),
    ("auth", 0.003, sum_of_traffic(searches, traffic(2))),
  ])).rows
  expect rows.map(row => row.bundle.kinds.size) == [4, 0]
  expect is_near(rows[0].load.value, 1.1)
}

test "a rare kind isn't charged for the difference between two that share a row" {
  // Each search and each invoice makes a sign-in check, and an edge falls just after a few of
  // those.
  searches = traffic(1).map(count => count + 50.0)
  invoices = List.filled_by(40, i => F64(i % 3))
  var checks = sum_of_traffic(searches, invoices)
  for window in [5, 25] {
    checks[window] += 1.0
    checks[window + 1] -= 1.0
  }

  rows = Model(exact_server([
    ("search", 0.01, searches),
    ("invoice", 0.006, invoices),
    ("auth", 0.001, checks),
  ])).rows
  expect rows.map(row => row.names()) == ["search auth", "", "invoice"]
  expect rows[2].costs(0.006)
}

// Few windows and few kinds make exact ties and sums common.
test "any traffic gives each kind one row, and no negative load" (
  requests: List<(u8, u8)>,
  work: List<u8>,
) {
  var counts = List.filled(6, List.filled(40, 0.0))
  for (kind, window) in requests { counts[kind % 6][window % 4] += 1.0 }
  names: [Str; 6] = ["a", "b", "c", "d", "e", "f"]
  var seen = exact_server(List.filled_by(6, kind => (names[kind], 0.0, counts[kind])))
  seen.kinds.retain(kind => kind.total() > 0.0)
  seen.cpu_seconds = List.filled_by(40, i => F64(work.get(i) else 0) / 100.0)

  rows = Model(seen).rows
  expect rows.flat_map(row => row.bundle.kinds).map(kind => kind.name).sorted()
    == seen.kinds.map(kind => kind.name)
  expect rows.count(row => row.bundle.has_baseline) == 1
  expect rows.all(row => row.load.low >= 0.0)
}

test "a request that hangs in an excluded window doesn't change the rows" {
  var timeline = idle_timeline(41), text = "health 7.9 7.91\n"
  timeline.exclude_all([span(40s, 41s)], :log_gap)
  for second in 0..40 { text += "health {second}.5 {second}.51\n" }

  hung = each("", "health 40.5 900")
  expect Model(Observations(timeline, log_of(text + hung))).rows.map(row => row.names())
    == ["health"]
}

// Windows run from a microsecond to an hour, and requests from no time at all to far past the end.
test "any recording and log give finite figures, or too few windows" (seed: u32) {
  var rng = random.new(seed), at = 0s, cpu = 0s, log = ""
  lengths = [0s, 1us, 10ms, 1s, 1s + 1us, 1h, 100_000h]
  var taken = List<samples.Sample>()
  for _ in 0..each(8, 45) + rng.below(30) {  // Only the longer ones are searched for sums.
    taken.push(sample(at, [worker(1, cpu)]))
    for visit in ["a", "b c", "a d", "e"] {
      if rng.chance(0.7) { continue }
      start = Moment.epoch() + at + lengths[rng.below(4)]
      end = start + lengths[rng.below(7)]
      for name in visit.words() { log += "{name} {start} {end}\n" }
    }

    at += lengths[1 + rng.below(5)]
    cpu += lengths[rng.below(7)]
  }

  seen = Observations(windows.Timeline(taken), log_of(log)) catch e {
    expect e.usable < e.needed <= 11
    return
  }

  model = Model(seen)
  expect model.rows.all(row => (row.cost() else row.load).high < F64.infinity())
  expect 0.0 <= model.explained <= 1.0

  var mix = prediction.Mix()
  for kind in seen.kinds {
    mix[kind.name] = if rng.chance(0.5) { 1e12 } else { 0.0 }
  }

  expect prediction.predict(model, mix).load.high < F64.infinity()
}

// The rest of these tests draw whole logs. The rule is statistical, so their seeds are fixed.
fn each_scene() -> (Scene, Rng) {
  shape = each(Shape.all)
  var rng = random.new(each(0..4) + 1000 * Int(shape))
  scene = draw_scene(edit rng, shape, each(1.0, 9.0))
  (scene, rng)
}

// Each search and each basket makes from one to three sign-in checks. An invoice makes none.
fn draw_shop(edit rng: Rng, scene: Scene) -> List<(Str, List<Duration>)> {
  searches = scene.draw_starts(edit rng)
  baskets = scene.times(0.5).draw_starts(edit rng)
  checks = [searches, baskets].flat_map(starts => draw_checks(edit rng, starts, 1 + rng.below(3)))
  [
    ("search", searches),
    ("basket", baskets),
    ("signin", checks),
    ("invoice", scene.draw_starts(edit rng)),
  ]
}

test "kinds that add up to another share a row, with any 100 windows, and no others join" {
  set_time_limit(120s)
  var (scene, rng) = each_scene()
  (run, period) = each((240, 240), (100, 240), (4, 9), (1, 2))
  scene = scene.using(window => (window + 190) % period < run)
  kinds = draw_shop(edit rng, scene)
  expect scene.rows(edit rng, kinds) == ["", "basket search signin", "invoice"]
}

test "a sum is found among pairs, second checks and sums of sums" {
  set_time_limit(120s)
  var (scene, rng) = each_scene()
  var kinds = draw_shop(edit rng, scene)
  (baskets, checks) = (copy kinds[1].1, copy kinds[2].1)
  refunds = scene.draw_starts(edit rng)
  (others, expected): (List<Duration>, List<Text>) = match each(0..3) {
    0 => (
      draw_companions(edit rng, baskets, 2),
      ["", "basket other search signin", "invoice", "refund"],
    )
    1 => (
      draw_companions(edit rng, checks, 1),
      ["", "basket other search signin", "invoice", "refund"],
    )
    else => (
      draw_checks(edit rng, checks + refunds),
      ["", "basket other refund search signin", "invoice"],
    )
  }

  kinds.append([("other", others), ("refund", refunds)])
  expect scene.rows(edit rng, kinds) == expected
}

// Returns requests that aren't the sum of the searches and the baskets, though they may be near it.
fn each_false_sum(
  edit rng: Rng,
  scene: Scene,
  searches: [Duration],
  baskets: [Duration],
) -> List<Duration> {
  match each(0..4) {
    0 => (searches + baskets).filter(_ => rng.chance(0.5))
    1 => searches + baskets.filter(_ => rng.chance(0.5))
    2 => searches + baskets + scene.times(0.5).draw_starts(edit rng)
    else => scene.times(2.0).draw_starts(edit rng)
  }
}

test "a check keeps its own row unless it's the sum of other kinds" {
  set_time_limit(120s)
  var (scene, rng) = each_scene()
  scene = scene.using(window => 50 <= window < 150)
  searches = scene.draw_starts(edit rng)
  baskets = scene.draw_starts(edit rng)
  makers = each_false_sum(edit rng, scene, searches, baskets)
  kinds: List<(Str, List<Duration>)> = [
    ("search", searches),
    ("basket", baskets),
    ("signin", draw_checks(edit rng, makers)),
    ("health", scene.health_checks()),
  ]
  expect scene.rows(edit rng, kinds) == ["basket", "health", "search", "signin"]
}

test "a sum that has a steady kind in it shares the baseline's row" {
  var rng = random.new(each(0..8))
  scene = draw_scene(edit rng, each(Shape.all), 1.0)
  searches = scene.draw_starts(edit rng)
  kinds: List<(Str, List<Duration>)> = [
    ("search", searches),
    ("health", scene.health_checks()),
    ("signin", draw_checks(edit rng, searches + scene.health_checks())),
    ("invoice", scene.draw_starts(edit rng)),
  ]
  expect scene.rows(edit rng, kinds) == ["health search signin", "invoice"]
}

test "twenty kinds may make the check, while twenty more don't" {
  set_time_limit(120s)
  var rng = random.new(each(0..4))
  scene = draw_scene(edit rng, each(Shape.all), 1.0).using(window => 50 <= window < 150)
  names = List.filled_by(40, i => "kind{i.zero_pad(2)}")
  var kinds = List<(Str, List<Duration>)>()
  for name in names { kinds.push((name, scene.draw_starts(edit rng))) }
  checks = kinds[..20].flat_map(((_, starts)) => draw_checks(edit rng, starts))
  if each(false, true) {
    by_kind = divide(edit rng, checks, [2, 3])
    kinds.append([("signin", by_kind[0]), ("token", by_kind[1])])
  } else {
    kinds.push(("signin", checks))
  }

  row = (kinds[..20] + kinds[40..]).map(((name, _)) => name).join(" ")
  expect scene.rows(edit rng, kinds) == ["", row] + names[20..]
}

test "no request in an excluded window changes what the rows are judged by" (
  seed: u32,
  strays: List<(u8, u16)>,
) {
  var rng = random.new(seed)
  scene = draw_scene(edit rng, :level, 1.0).using(window => window % 8 != 3)
  var kinds = draw_shop(edit rng, scene), log = "", stray_log = ""
  for (name, starts) in kinds {
    for start in starts {
      log += "{name} {Moment.epoch() + start} {Moment.epoch() + start + 1ms}\n"
    }
  }

  for (which, ms) in strays {
    at = Moment.from_seconds(which % 30 * 8 + 3) + 1ms * (ms % 1000)
    stray_log += "{kinds[which % 4].0} {at} {at}\n".repeat(100)
  }

  expect Observations(scene.timeline, log_of(log + stray_log))
    == Observations(scene.timeline, log_of(log))
}

// Between the recordings, traffic is lighter, the same or heavier.
fn each_split_scene() -> (Scene, Rng) {
  shape = each(Shape.all)
  rate = each(1.0, 9.0)
  (count, pause, factor) = each((2, 10s, 1.0), (2, 1h, 0.1), (2, 30m, 1.0), (3, 3m, 3.0))
  var rng = random.new(Int(shape) + 10 * pause.seconds())
  scene = draw_scene(edit rng, shape, rate).split(count, pause, factor * rate)
  (scene, rng)
}

test "long windows neither make nor hide a timer, a pair or a sum" {
  set_time_limit(120s)
  var (scene, rng) = each_split_scene()
  pages = scene.draw_starts(edit rng)
  var kinds = draw_shop(edit rng, scene)
  kinds.append([
    ("page", pages),
    ("image", draw_companions(edit rng, pages, 1)),
    ("advert", draw_companions(edit rng, pages.filter(_ => rng.chance(0.5)), 1)),
    ("health", scene.health_checks()),
  ])
  expect scene.rows(edit rng, kinds)
    == ["advert", "basket search signin", "health", "image page", "invoice"]
}

test "long windows don't hide a timer's part in a sum" {
  set_time_limit(120s)
  var (scene, rng) = each_split_scene()
  searches = scene.draw_starts(edit rng)
  kinds: List<(Str, List<Duration>)> = [
    ("search", searches),
    ("health", scene.health_checks()),
    ("signin", draw_checks(edit rng, searches + scene.health_checks())),
  ]
  expect scene.rows(edit rng, kinds) == ["health search signin"]
}

test "a kind that comes by itself in a long window has its own row, whatever it does elsewhere" {
  set_time_limit(120s)
  var rng = random.new(each(0..3))
  scene = draw_scene(edit rng, :level, 3.0).split(2, 30m, 3.0)
  searches = scene.draw_starts(edit rng)
  baskets = scene.draw_starts(edit rng)
  elsewhere: List<Duration> = match each(0..4) {
    0 => []
    1 => scene.health_checks()
    2 => baskets
    else => searches + baskets
  }

  batch_size = elsewhere.size / 4 + each(1, 50)
  kinds: List<(Str, List<Duration>)> = [
    ("search", searches),
    ("basket", baskets),
    ("stock", elsewhere + List.filled(batch_size, 15m)),
  ]
  expect scene.rows(edit rng, kinds) == ["", "basket", "search", "stock"]
}

test "kinds that together add up to several others share a row, whichever is the busiest" {
  set_time_limit(120s)
  var (scene, rng) = each_scene()
  scene = match each(0..3) {
    0 => scene
    1 => scene.using(window => 50 <= window < 150)
    else => scene.split(2, 10m, 1.0)
  }

  var kinds = draw_shop(edit rng, scene)
  (_, checks) = kinds.remove(2)
  names: [Str; 3] = ["cookie", "token", "voucher"]
  weights: List<Size> = List.filled_by(2 + rng.below(2), _ => 1 + rng.below(5))
  for i, starts in divide(edit rng, checks, weights) { kinds.push((names[i], starts)) }
  expect scene.rows(edit rng, kinds)
    == ["", "basket cookie search " + names[1..weights.size].join(" "), "invoice"]
}

test "two kinds of check keep their own rows unless they add up to other kinds" {
  set_time_limit(120s)
  var (scene, rng) = each_scene()
  scene = scene.using(window => 50 <= window < 150)
  searches = scene.draw_starts(edit rng)
  baskets = scene.draw_starts(edit rng)
  makers = each_false_sum(edit rng, scene, searches, baskets)
  checks = divide(edit rng, draw_checks(edit rng, makers), [2, 3])
  kinds: List<(Str, List<Duration>)> = [
    ("search", searches),
    ("basket", baskets),
    ("cookie", checks[0]),
    ("token", checks[1]),
  ]
  expect scene.rows(edit rng, kinds) == ["", "basket", "cookie", "search", "token"]
}

test "two pairs keep a row each, though together they add up" {
  set_time_limit(120s)
  var rng = random.new(each(0..4))
  scene = Scene { ..draw_scene(edit rng, each(Shape.all), 60.0), largest_burst: 1 }
  pages = scene.draw_starts(edit rng)
  baskets = scene.draw_starts(edit rng)
  delay = 1ms * rng.below(1000)
  kinds: List<(Str, List<Duration>)> = [
    ("page", pages),
    ("image", pages.map(start => start + delay)),
    ("basket", baskets),
    ("stock", baskets.map(start => start + delay)),
  ]
  expect scene.rows(edit rng, kinds) == ["", "basket stock", "image page"]
}
