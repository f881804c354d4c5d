// Tests the reports on kinds that add up to others.
import server/scenarios
import ../main { expect_report }
import ./recordings { Requests, each_second }
import ./shops/sums {
  baskets, evenly_working_shop, half_of_searches_and_baskets, invoices, one_check_each,
  two_check_shop, waiting_shop,
}

const sign_in_costs = """
  Measured load: 0.160 cores. The requests explain 100.0% of its variance.

  kind                          per second  ms each  95% interval   cores      95% interval
  basket + 2 search + 3 signin        1.00     90.0  90.0 to 90.0  0.0900  0.0900 to 0.0900
  (idle)                                                           0.0500  0.0500 to 0.0500
  invoice                            0.500     40.0  40.0 to 40.0  0.0200  0.0200 to 0.0200

  * basket + 2 search + 3 signin: some of these always add up to the others, so only their total is known.
  """

const sign_in_report = "Windows: 120 sampled, 120 used, 0 excluded\n{sign_in_costs}"

test "a sign-in check shares a row with the slow requests that make it" with scenarios {
  delay_ms = each(0, 50)
  shop = waiting_shop(one_check_each.map(start => start + delay_ms))
  expect_report(shop, report: sign_in_report)
}

test "a mix that keeps the sign-in checks gets a figure, and one that drops them a range"
    with scenarios {
  shop = waiting_shop(one_check_each)
  expect_report(shop, "--mix search=4 --mix signin=5", report: """
    {sign_in_report}

    Proposed requests per second: basket 1.00, search 4.00, signin 5.00, invoice 0.500
    Predicted load: 0.220 cores (95% interval 0.220 to 0.220)
    """)
  expect_report(shop, "--mix signin=0", report: """
    {sign_in_report}

    Proposed requests per second: basket 1.00, search 2.00, signin 0, invoice 0.500
    Predicted load: 0.0700 to 0.160 cores

    * The mix separates things that were only measured together, so this is a range.
    """)
}

test "a basket may make two sign-in checks" with scenarios {
  expect_report(waiting_shop(one_check_each + baskets), report: """
    Windows: 120 sampled, 120 used, 0 excluded
    Measured load: 0.190 cores. The requests explain 100.0% of its variance.

    kind                          per second  ms each  95% interval   cores      95% interval
    basket + 2 search + 4 signin        1.00      120    120 to 120   0.120    0.120 to 0.120
    (idle)                                                           0.0500  0.0500 to 0.0500
    invoice                            0.500     40.0  40.0 to 40.0  0.0200  0.0200 to 0.0200

    * basket + 2 search + 4 signin: some of these always add up to the others, so only their total is known.
    """)
}

test "stray sign-in checks in an excluded window don't break the sum" with scenarios {
  // The second minute is put off, to make room for that window.
  var shop = waiting_shop(one_check_each).losing_worker(60, stray_ms: 700)
  shop.edges = each_second(121)
  for edit requests in shop.traffic {
    for edit start in requests.starts_ms {
      if start >= 60_000 { start += 1000 }
    }
  }

  strays = List.filled_by(40, i => 60_100 + 20 * i)
  shop.traffic.push(Requests { text: "signin", length: 2ms, starts_ms: strays })
  expect_report(shop, report: """
    Windows: 121 sampled, 120 used, 1 excluded
      a worker disappeared: 1
    {sign_in_costs}
    * Busier in the excluded windows, so the loads are too low. Rates over the whole recording, for --mix: signin 3.31.
    """)
}

test "a sign-in check that only half the requests make has its own cost" with scenarios {
  checks = half_of_searches_and_baskets
  shop = evenly_working_shop.adding([
    Requests { text: "signin", length: 2ms, cost: 10ms, starts_ms: checks },
    Requests { text: "invoice", length: 40ms, cost: 40ms, starts_ms: invoices },
  ])
  expect_report(shop, report: """
    Windows: 120 sampled, 120 used, 0 excluded
    Measured load: 0.185 cores. The requests explain 100.0% of its variance.

    kind     per second  ms each  95% interval   cores      95% interval
    search         2.00     30.0  30.0 to 30.0  0.0600  0.0600 to 0.0600
    (idle)                                      0.0500  0.0500 to 0.0500
    basket         1.00     40.0  40.0 to 40.0  0.0400  0.0400 to 0.0400
    invoice       0.500     40.0  40.0 to 40.0  0.0200  0.0200 to 0.0200
    signin         1.50     10.0  10.0 to 10.0  0.0150  0.0150 to 0.0150
    """)
}

test "a check that's logged as two kinds shares a row with the requests that make it"
    with scenarios {
  costs = """
    Windows: 200 sampled, 200 used, 0 excluded
    Measured load: 0.180 cores. The requests explain 100.0% of its variance.

    kind                                    per second  ms each  95% interval   cores      95% interval
    basket + 2 cookie + 3 token + 4 search        1.00      110    110 to 110   0.110    0.110 to 0.110
    (idle)                                                                     0.0500  0.0500 to 0.0500
    invoice                                      0.500     40.0  40.0 to 40.0  0.0200  0.0200 to 0.0200

    * basket + 2 cookie + 3 token + 4 search: some of these always add up to the others, so only their total is known.
    """
  expect_report(two_check_shop, "--mix cookie=0 --mix token=0", report: """
    {costs}

    Proposed requests per second: basket 1.00, cookie 0, token 0, search 4.00, invoice 0.500
    Predicted load: 0.0700 to 0.180 cores

    * The mix separates things that were only measured together, so this is a range.
    """)
  expect_report(two_check_shop, "--mix search=6 --mix token=5", report: """
    {costs}

    Proposed requests per second: basket 1.00, cookie 2.00, token 5.00, search 6.00, invoice 0.500
    Predicted load: 0.220 cores (95% interval 0.220 to 0.220)
    """)
}
