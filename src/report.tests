import ./fixtures { exact_server, sum_of_traffic, traffic }
import ./model { KindRate }

test "a row gives its cost and its load, each with its own interval" {
  bundle = Bundle { has_baseline: false, kinds: [KindRate { name: "search", per_second: 20.0 }] }
  row = Row { terms: [1], bundle, load: Estimate { value: 0.2, low: 0.1, high: 0.4 } }
  expect cells(row) == ["search", "20.0", "10.0", "5.00 to 20.0", "0.200", "0.100 to 0.400"]
  expect cells(Row { ..row, bundle: Bundle { has_baseline: true, kinds: [] } })
    == ["(idle)", "", "", "", "0.200", "0.100 to 0.400"]
}

test "a prediction gives its interval, and is compared with the busiest window's load" {
  var seen = exact_server([])
  seen.seconds[3] = 10.0
  seen.cpu_seconds[3] = 1.5
  load = Estimate { value: 0.2, low: 0.1, high: 0.4 }
  expect proposal(Prediction { rates: [], load, splits_a_group: false }, seen).ends_with("""
    Predicted load: 0.200 cores (95% interval 0.100 to 0.400)

    * The busiest window had 0.150 cores, and costs may differ above that.

    """)
}

test "says why kinds share a row" {
  seen = exact_server([
    ("search", 0.002, traffic(1)),
    ("basket", 0.01, traffic(2)),
    ("auth", 0.001, sum_of_traffic(traffic(1), traffic(2))),
    ("health", 0.01, List.filled(40, 2.0)),
  ])
  expect costs(Model(seen), seen, Cautions {}).ends_with("""
    * search + basket + 2 auth: some of these always add up to the others, so only their total is known.
    * (idle) + health: requests at a steady rate can't be told from the idle load.

    """)
}
