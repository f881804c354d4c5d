// Tests which windows are excluded, and that those leave the costs alone.
import random
import server/scenarios { CommandResult, run_command }
import ../main { expect_report, report_on, with_recording }
import ./recordings { Recording, Requests, each_second }
import ./shops/exclusions { jumping_shop, pausing_shop }
import ./shops/pharmacy as pharmacy_shop { pharmacy, pharmacy_report }

test "reports the true costs, whatever happened in the excluded windows" with scenarios {
  with_recording(pharmacy(stray: each(0s, 1h)), () => {
    expect run_command("fit samples log") == CommandResult { stdout: pharmacy_report }
  })
}

test "a silence that's allowed is used, and spoils the fit if it was really a gap" with scenarios {
  with_recording(pharmacy(stray: 1h), () => {
    output = run_command("fit samples log --max-silence 10s").stdout
    expect output.contains("37 used") and output.contains("The fit is poor")
  })
}

// Draws a noisy minute. Window 10 loses a worker, and window 20's counter goes backward. Whatever
// `stray_seed` draws is in just those two, and is too little to make them count as busier.
fn noisy_shop(seed: Int, stray_seed: Int) -> Recording {
  var rng = random.new(seed), stray_rng = random.new(stray_seed)
  var traffic = List<Requests>(), work_ms = List.filled(61, 0)
  for second in 0..=60 {
    edit source = if second is 10 | 20 { stray_rng } else { rng }
    traffic.push(Requests { text: "health", length: 10ms, starts_ms: [1000 * second + 500] })
    for visit in ["search", "invoice", "basket stock"] {
      for _ in 0..source.below(9) {
        start = 1000 * second + source.below(990)
        for text in visit.words() {
          traffic.push(Requests { text, length: 10ms, starts_ms: [start] })
        }

        work_ms[second] += source.below(40)
      }
    }
  }

  work_ms[20] -= 60_000
  Recording {
    edges: each_second(60),
    traffic,
    extra_ms: work_ms[..60],
    lost_workers: [10],
    is_log_sorted: false,
  }
}

test "the work and requests in excluded windows don't change a report, unless those were busier" (
  seed: u32,
) with scenarios {
  options = "--mix search=50 --mix basket=9"
  output = report_on(noisy_shop(seed, stray_seed: 1), options)
  expect output.contains("57 used")
  expect report_on(noisy_shop(seed, stray_seed: 2), options) == output
}

test "jumps in a counter and in the clock are each counted under their own reason" with scenarios {
  expect_report(jumping_shop, report: """
    Windows: 42 sampled, 40 used, 2 excluded
      the counters jumped: 1
      the clock was set: 1
    Measured load: 0.160 cores. The requests explain 100.0% of its variance.

    kind     per second  ms each  95% interval   cores      95% interval
    invoice        1.00     80.0  80.0 to 80.0  0.0800  0.0800 to 0.0800
    (idle)                                      0.0500  0.0500 to 0.0500
    search         3.00     10.0  10.0 to 10.0  0.0300  0.0300 to 0.0300

    * Not measured, since no usable window has any: refund.
    """)
}

test "a long silence is a gap, unless --max-silence allows it" with scenarios {
  expect_report(pausing_shop, report: """
    Windows: 50 sampled, 38 used, 12 excluded
      a gap in the log: 12 (its two ends, a damaged line or a silence over 5s)
    Measured load: 0.186 cores. The requests explain 100.0% of its variance.

    kind     per second  ms each  95% interval   cores      95% interval
    invoice        1.24     80.0  80.0 to 80.0  0.0989  0.0989 to 0.0989
    (idle)                                      0.0500  0.0500 to 0.0500
    search         3.68     10.0  10.0 to 10.0  0.0368  0.0368 to 0.0368
    """)
  expect_report(pausing_shop, "--max-silence 15s", report: """
    Windows: 50 sampled, 50 used, 0 excluded
    Measured load: 0.160 cores. The requests explain 100.0% of its variance.

    kind     per second  ms each  95% interval   cores      95% interval
    invoice        1.00     80.0  80.0 to 80.0  0.0800  0.0800 to 0.0800
    (idle)                                      0.0500  0.0500 to 0.0500
    search         3.00     10.0  10.0 to 10.0  0.0300  0.0300 to 0.0300
    """)
}
