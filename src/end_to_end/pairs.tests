// Tests the reports on kinds that keep a fixed proportion.
import server/scenarios
import ../main { expect_report }
import ./recordings { Requests }
import ./shops/pairs {
  baskets, double_check_shop, half_of_baskets, shop_with, slow_baskets, stock_checks,
  unrelated_times,
}

const basket_report = """
  Windows: 80 sampled, 80 used, 0 excluded
  Measured load: 0.145 cores. The requests explain 100.0% of its variance.

  kind            per second  ms each  95% interval   cores      95% interval
  basket + stock        1.00     80.0  80.0 to 80.0  0.0800  0.0800 to 0.0800
  (idle)                                             0.0500  0.0500 to 0.0500
  search                1.50     10.0  10.0 to 10.0  0.0150  0.0150 to 0.0150

  * basket + stock: these always come in this proportion, so the cost is for the whole set.
  """

test "a slow basket shares a row with its quick stock check" with scenarios {
  expect_report(shop_with([slow_baskets, stock_checks(baskets)]), report: basket_report)
}

test "a mix that keeps a pair's proportion gets a figure, and one that breaks it a range"
    with scenarios {
  shop = shop_with([slow_baskets, stock_checks(baskets)])
  expect_report(shop, "--mix basket=2 --mix stock=2", report: """
    {basket_report}

    Proposed requests per second: basket 2.00, stock 2.00, search 1.50
    Predicted load: 0.225 cores (95% interval 0.225 to 0.225)
    """)
  expect_report(shop, "--mix basket=3", report: """
    {basket_report}

    Proposed requests per second: basket 3.00, stock 1.00, search 1.50
    Predicted load: 0.145 to 0.305 cores

    * The mix separates things that were only measured together, so this is a range.
    """)
}

test "a page shares a row with the two images that follow it" with scenarios {
  images = baskets.flat_map(start => [start + 250, start + 375])
  shop = shop_with([
    Requests { text: "page", length: 10ms, cost: 40ms, starts_ms: baskets },
    Requests { text: "image", length: 10ms, cost: 20ms, starts_ms: images },
  ])
  expect_report(shop, report: """
    Windows: 80 sampled, 80 used, 0 excluded
    Measured load: 0.145 cores. The requests explain 100.0% of its variance.

    kind            per second  ms each  95% interval   cores      95% interval
    page + 2 image        1.00     80.0  80.0 to 80.0  0.0800  0.0800 to 0.0800
    (idle)                                             0.0500  0.0500 to 0.0500
    search                1.50     10.0  10.0 to 10.0  0.0150  0.0150 to 0.0150

    * page + 2 image: these always come in this proportion, so the cost is for the whole set.
    """)
}

test "an excluded window doesn't part a basket from its stock check" with scenarios {
  shop = shop_with([slow_baskets, stock_checks(baskets)]).losing_worker(30, stray_ms: 900)
  expect_report(shop, report: """
    Windows: 80 sampled, 79 used, 1 excluded
      a worker disappeared: 1
    Measured load: 0.145 cores. The requests explain 100.0% of its variance.

    kind            per second  ms each  95% interval   cores      95% interval
    basket + stock        1.00     80.0  80.0 to 80.0  0.0800  0.0800 to 0.0800
    (idle)                                             0.0500  0.0500 to 0.0500
    search                1.52     10.0  10.0 to 10.0  0.0152  0.0152 to 0.0152

    * basket + stock: these always come in this proportion, so the cost is for the whole set.
    """)
}

test "a stock check that only half the baskets make has its own cost" with scenarios {
  expect_report(shop_with([slow_baskets, stock_checks(half_of_baskets)]), report: """
    Windows: 80 sampled, 80 used, 0 excluded
    Measured load: 0.125 cores. The requests explain 100.0% of its variance.

    kind    per second  ms each  95% interval   cores      95% interval
    (idle)                                     0.0500  0.0500 to 0.0500
    basket        1.00     40.0  40.0 to 40.0  0.0400  0.0400 to 0.0400
    stock        0.500     40.0  40.0 to 40.0  0.0200  0.0200 to 0.0200
    search        1.50     10.0  10.0 to 10.0  0.0150  0.0150 to 0.0150
    """)
}

test "unrelated kinds with equal totals have their own costs" with scenarios {
  expect_report(shop_with([slow_baskets, stock_checks(unrelated_times, 20ms)]), report: """
    Windows: 80 sampled, 80 used, 0 excluded
    Measured load: 0.125 cores. The requests explain 100.0% of its variance.

    kind    per second  ms each  95% interval   cores      95% interval
    (idle)                                     0.0500  0.0500 to 0.0500
    basket        1.00     40.0  40.0 to 40.0  0.0400  0.0400 to 0.0400
    stock         1.00     20.0  20.0 to 20.0  0.0200  0.0200 to 0.0200
    search        1.50     10.0  10.0 to 10.0  0.0150  0.0150 to 0.0150
    """)
}

test "a mix that separates a pair still gets one figure if its range is within 5%" with scenarios {
  expect_report(double_check_shop, "--mix basket=1.05", report: """
    Windows: 40 sampled, 40 used, 0 excluded
    Measured load: 0.160 cores. The requests explain 100.0% of its variance.

    kind              per second  ms each  95% interval   cores      95% interval
    basket + 2 stock        1.00     80.0  80.0 to 80.0  0.0800  0.0800 to 0.0800
    (idle)                                               0.0500  0.0500 to 0.0500
    search                  3.00     10.0  10.0 to 10.0  0.0300  0.0300 to 0.0300

    * basket + 2 stock: these always come in this proportion, so the cost is for the whole set.

    Proposed requests per second: basket 1.05, stock 2.00, search 3.00
    Predicted load: 0.162 cores (95% interval 0.160 to 0.164)
    """)
}
