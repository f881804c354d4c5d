import math
import random { Rng }
import ./fixtures { exact_server, is_near, sum_of_traffic, traffic }
import ./scenes { divide, draw_checks, draw_scene }

fn predicted(kinds: [(Str, F64, List<F64>)], mix: [(Text, Rate)]) -> Prediction {
  predict(Model(exact_server(kinds)), Map.of_pairs(mix))
}

fn Prediction.is_exactly(self, cores: F64) -> Bool {
  not @splits_a_group and is_near(@load.value, cores)
}

fn Prediction.is_only_between(self, low: F64, high: F64) -> Bool {
  @splits_a_group and is_near(@load.low, low) and is_near(@load.high, high)
}

test "a kind that isn't named keeps its rate, and one that wasn't measured is refused" {
  kinds: List<(Str, F64, List<F64>)> = [
    ("search", 0.002, traffic(1)),
    ("invoice", 0.04, traffic(2)),
  ]
  expect predicted(kinds, [("search", 100.0)]).is_exactly(0.05 + 0.2 + 0.4)
  expect predicted(kinds, [("search", 0.0), ("invoice", 0.0)]).is_exactly(0.05)
  expect predicted(kinds, [("refund", 1.0)]) fails UnmeasuredKind { name: "refund" }
}

test "a mix that breaks a proportion gets only a range" {
  kinds: List<(Str, F64, List<F64>)> = [("basket", 0.009, traffic(1)), ("stock", 0.001, traffic(1))]
  expect predicted(kinds, [("basket", 30.0), ("stock", 30.0)]).is_exactly(0.35)
  expect predicted(kinds, [("basket", 30.0)]).is_only_between(0.15, 0.35)
}

test "a steady kind may account for all of the baseline, or none" {
  expect predicted([("health", 0.01, List.filled(40, 2.0))], [("health", 4.0)])
    .is_only_between(0.07, 0.14)
}

fn tangled_server() -> List<(Str, F64, List<F64>)> {
  [
    ("search", 0.002, traffic(1)),
    ("basket", 0.01, traffic(2)),
    ("stock", 0.003, traffic(2)),
    ("auth", 0.001, sum_of_traffic(traffic(1), traffic(2))),
    ("health", 0.01, List.filled(40, 2.0)),
  ]
}

test "a mix that keeps a sum is predicted exactly" {
  expect predicted(tangled_server(), [("search", 100.0), ("auth", 110.0)]).is_exactly(0.51)
}

test "the interval holds the true load of any mix" (rates: [u8; 5]) {
  kinds = tangled_server()
  mix: List<(Text, Rate)> = List.filled_by(5, i => (kinds[i].0, F64(rates[i])))
  var truth = 0.05
  for i, rate in rates { truth += kinds[i].1 * F64(rate) }

  load = predicted(kinds, mix).load
  expect load.low - 1e-6 <= truth <= load.high + 1e-6
}

test "the most extreme rates give a finite load" {
  rate = each(5e-324, 1e-160, 1e-100, 1e12)
  expect predicted([("health", 0.01, List.filled(40, 2.0))], [("health", rate)]).load.high < 1e12
}

test "a mix that's within a twentieth of a proportion still gets one figure" {
  kinds: List<(Str, F64, List<F64>)> = [("basket", 0.09, traffic(1)), ("stock", 0.01, traffic(1))]
  expect predicted(kinds, [("basket", 10.5)]).is_exactly(1.075)
  expect predicted(kinds, [("basket", 10.6)]).is_only_between(1.05, 1.11)
}

const names: [Str; 6] = ["a", "b", "c", "d", "e", "f"]

// Each kind is unrelated to the earlier ones, is steady, or is a multiple or a sum of some.
fn draw_server(edit rng: Rng) -> List<(Str, F64, List<F64>)> {
  var counts: List<List<F64>> = [traffic(0)]
  for number in 1..=rng.below(6) {
    one = counts[rng.below(number)]
    other = counts[rng.below(number)]
    counts.push(match rng.below(5) {
      0 => List.filled(40, 2.0)
      1 => one.map(count => 3.0 * count)
      2 => sum_of_traffic(one, other)
      else => traffic(number)
    })
  }

  List.filled_by(counts.size, i => (names[i], 0.001 * F64(rng.below(10)), counts[i]))
}

test "the interval holds the true load of any server, and a single figure is near it" (seed: u32) {
  var rng = random.new(seed), mix = List<(Text, Rate)>(), truth = 0.05
  kinds = draw_server(edit rng)
  for (name, cost, counts) in kinds {
    is_named = rng.chance(0.5)
    rate = if is_named { F64(rng.below(100)) } else { math.sum(counts) / 40.0 }
    if is_named { mix.push((name, rate)) }
    truth += cost * rate
  }

  prediction = predicted(kinds, mix)
  expect prediction.load.low - 1e-5 <= truth <= prediction.load.high + 1e-5
  expect prediction.splits_a_group or (prediction.load.value - truth).abs() <= 0.03 * truth
}

test "each row of any server has the true load of its kinds" (seed: u32) {
  var rng = random.new(seed)
  kinds = draw_server(edit rng)
  for row in Model(exact_server(kinds)).rows {
    var truth = if row.bundle.has_baseline { 0.05 } else { 0.0 }
    for (name, cost, counts) in kinds {
      if row.bundle.kinds.any(kind => kind.name == name) { truth += cost * math.sum(counts) / 40.0 }
    }

    expect (row.load.value - truth).abs() <= 1e-5
  }
}

test "even with noise, a prediction is the reported baseline plus each cost times its rate" (
  seed: u32,
  rates: [u8; 6],
) {
  var rng = random.new(seed)
  var seen = exact_server(List.filled_by(6, i => (names[i], 0.001 * F64(i), traffic(i))))
  for edit cpu in seen.cpu_seconds { cpu += 0.1 * rng.float() }

  model = Model(seen)
  var mix = Mix(), expected = 0.0, proposals = List<KindRate>()
  for row in model.rows {
    cost = row.cost() else {
      expected += row.load.value
      continue
    }

    proposal = KindRate { name: row.bundle.kinds[0].name, per_second: F64(rates[mix.size]) }
    mix[proposal.name] = proposal.per_second
    expected += cost.value * proposal.per_second
    proposals.push(proposal)
  }

  prediction = predict(model, mix)
  expect prediction.is_exactly(expected) and prediction.rates == proposals
  expect prediction.load.high > prediction.load.value
}

// Each search makes one sign-in check. If they're logged as two kinds, so does each basket.
type Checks = one_kind(per_basket: Size) | two_kinds(cookies_per_token: Size)

// Every request does its work as it starts, and then waits.
fn draw_waiting_server(seed: Int, basket_rate: F64, checks: Checks) -> Model {
  var rng = random.new(seed)
  scene = draw_scene(edit rng, :level, 1.0)
  searches = scene.times(10.0).draw_starts(edit rng)
  baskets = scene.times(basket_rate).draw_starts(edit rng)
  kinds: List<(Str, List<Duration>)> = match checks {
    :one_kind(per_basket) => {
      signins = draw_checks(edit rng, searches) + draw_checks(edit rng, baskets, per_basket)
      [("basket", baskets), ("search", searches), ("signin", signins)]
    }
    :two_kinds(cookies_per_token) => {
      by_kind = divide(edit rng, draw_checks(edit rng, searches + baskets), [cookies_per_token, 1])
      [("basket", baskets), ("cookie", by_kind[0]), ("search", searches), ("token", by_kind[1])]
    }
  }

  var seen = scene.observe(edit rng, kinds)
  seen.cpu_seconds = List.filled_by(seen.seconds.size, window => {
    true_load(Map.of(seen.kinds, kind => (kind.name, Rate(F64(kind.starts[window])))))
  })

  Model(seen)
}

table true_cost(kind: Str) -> F64 {
  "basket" => 0.03
  "search" => 0.02
  else     => 0.001
}

fn true_load(mix: Mix) -> F64 {
  0.05 + math.sum(mix.map((kind, rate) => true_cost(kind) * rate))
}

// The interval has to come within a tenth of the true load.
fn expect_prediction(model: Model, rates: [(Text, Rate)], is_range: Bool) {
  mix: Mix = Map.of_pairs(rates)
  prediction = predict(model, mix)
  truth = true_load(mix)
  expect prediction.splits_a_group == is_range
  expect prediction.load.low <= 1.1 * truth and prediction.load.high >= 0.9 * truth
}

test "if requests work and then wait, only a mix that keeps their sum gets one figure" {
  set_time_limit(120s)
  per_basket = each(1, 2)
  model = draw_waiting_server(
    seed: each(0..8),
    basket_rate: each(5.0, 0.4),
    checks: :one_kind(per_basket),
  )
  for (basket, search) in [(5.0, 20.0), (5.0, 5.0), (0.0, 10.0)] {
    for checks_kept in [1.0, 0.0, 0.9, 2.0] {
      signin = checks_kept * (search + F64(per_basket) * basket)
      mix: List<(Text, Rate)> = [("basket", basket), ("search", search), ("signin", signin)]
      expect_prediction(model, mix, is_range: checks_kept != 1.0)
    }
  }
}

test "a mix keeps a sum to within a hundredth, and may leave a part at its measured rate" {
  model = draw_waiting_server(seed: each(0..4), basket_rate: 5.0, checks: :one_kind(1))
  basket = predict(model, Mix()).rates.first_where(kind => kind.name == "basket")?.per_second
    else panic("baskets were measured")
  factor = each(0.98, 0.992, 1.008, 1.02)
  mix: List<(Text, Rate)> = [("search", 100.0), ("signin", factor * (100.0 + basket))]
  expect predict(model, Map.of_pairs(mix)).splits_a_group == ((factor - 1.0).abs() > 0.01)
}

test "with two kinds of check, a mix gets one figure just if it keeps their total" {
  set_time_limit(120s)
  (basket_rate, cookies_per_token) = each((5.0, 1), (0.4, 1), (5.0, 30), (0.2, 50))
  model = draw_waiting_server(each(0..6), basket_rate, :two_kinds(cookies_per_token))
  for (basket, search) in [(basket_rate, 20.0), (2.0 * basket_rate, 5.0)] {
    for checks_kept in [1.0, 1.008, 0.0, 0.9, 2.0] {
      signin = checks_kept * (search + basket)
      mix: List<(Text, Rate)> = [
        ("basket", basket),
        ("search", search),
        ("cookie", 0.8 * signin),
        ("token", 0.2 * signin),
      ]
      expect_prediction(model, mix, is_range: (checks_kept - 1.0).abs() > 0.01)
    }
  }
}
