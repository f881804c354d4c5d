import random
import ./fixtures { exact_server, log_of, sample, sum_of_traffic, traffic }
import ./model { KindRate }

test "a row gives its cost and its load, each with its own interval" {
  bundle = Bundle { has_baseline: false, kinds: [KindRate { name: "search", per_second: 20.0 }] }
  row = Row { terms: [1], bundle, load: Estimate { value: 0.2, low: 0.1, high: 0.4 } }
  expect cells(row) == ["search", "20.0", "10.0", "5.00 to 20.0", "0.200", "0.100 to 0.400"]
  expect cells(Row { ..row, bundle: Bundle { has_baseline: true, kinds: [] } })
    == ["(idle)", "", "", "", "0.200", "0.100 to 0.400"]
}

test "a prediction gives its interval, and is compared with the busiest window's load" {
  var seen = exact_server([])
  seen.seconds[3] = 10.0
  seen.cpu_seconds[3] = 1.5
  load = Estimate { value: 0.2, low: 0.1, high: 0.4 }
  expect proposal(Prediction { rates: [], load, splits_a_group: false }, seen).ends_with("""
    Predicted load: 0.200 cores (95% interval 0.100 to 0.400)

    * The busiest window had 0.150 cores, and costs may differ above that.

    """)
}

test "says why kinds share a row" {
  seen = exact_server([
    ("search", 0.002, traffic(1)),
    ("basket", 0.01, traffic(2)),
    ("auth", 0.001, sum_of_traffic(traffic(1), traffic(2))),
    ("health", 0.01, List.filled(40, 2.0)),
  ])
  expect costs(Model(seen), seen, busier: Map()).ends_with("""
    * search + basket + 2 auth: some of these always add up to the others, so only their total is known.
    * (idle) + health: requests at a steady rate can't be told from the idle load.

    """)
}

fn warns_of_whole_seconds(log: Str, first_sample: Duration, window: Duration) -> Bool {
  timeline = Timeline(List.filled_by(30, i => sample(first_sample + window * i, [])))
  window_summary(timeline, log_of(log), 2s).contains("The log's times are whole seconds")
}

test "warns of a log that's in whole seconds" {
  expect warns_of_whole_seconds("search 1 1\ninvoice 2 3", first_sample: 800ms, window: 1s)
}

test "that warning comes just when over a twentieth of the requests are in the wrong window" {
  offset = each(0s, 2ms, 300ms, 800ms, 990ms)
  window = each(250ms, 1s, 1500ms, 5s, 60s)
  (cuts_start, cuts_end) = (each(false, true), each(false, true))
  var log = "", misplaced = 0
  for i in 0..1009 {
    at = offset + window * 12 * i / 1009
    cut = at.round_down(1s)
    start = Moment.epoch() + if cuts_start { cut } else { at }
    end = Moment.epoch() + 1s + if cuts_end { cut } else { at }
    log += "search {start} {end}\n"
    if (cuts_start or cuts_end) and cut < offset + (at - offset).round_down(window) {
      misplaced += 1
    }
  }

  expect warns_of_whole_seconds(log, offset, window) == (20 * misplaced > 1009)
}

// The windows and the requests both vary in length, about means that floats can't hold exactly.
test "if few requests are long, their note comes just when the mean is over half a window's" (
  seed: u32,
) {
  var rng = random.new(seed), log = ""
  half = 1us * rng.between(5000, 2_000_000)
  timeline = Timeline(List.filled_by(31, i => {
    sample(half * 2 * i + 1us * if i is 0 | 30 { 0 } else { rng.below(4000) }, [])
  }))

  excess = each(-1000, -1, 0, 1, 1000, 9_000_000)
  spreads = List.filled_by(rng.below(20), _ => rng.below(4000))
  extras = spreads.flat_map(spread => List.filled(9, -spread) + [9 * spread])
  for extra in extras + List.filled(9, 0) + [excess] {
    start = Moment.epoch() + half * rng.below(50)
    log += "invoice {start} {start + half + 1us * extra}\n"
  }

  seen = Observations(timeline, log_of(log))
  expect costs(Model(seen), seen, busier: Map()).contains("the cost may be low: invoice.")
    == (excess > 0)
}
