// Tests `--join`.
import server/scenarios { CommandResult, run_command, write_file }
import ../main { contents, expect_report, with_files, with_recording }
import ../spans { Span }
import ./recordings { Requests, in_seconds, local_time }
import ./shops/drawn { drawn_format, with_drawn_shop }
import ./shops/joining { even_shop, helped_shop, long_coarse_shop, odd_shop, slow_shop }
import ./shops/pharmacy as pharmacy_shop { pharmacy }

test "joined windows give the true costs, whatever happened in the excluded ones" with scenarios {
  expect_report(pharmacy(stray: each(0s, 1h)), "--join 2", report: """
    Windows: 20 joined from 40 sampled, 14 used, 6 excluded
      a worker disappeared: 1
      a gap in the log: 5 (its two ends, a damaged line or a silence over 2s)
    Measured load: 0.522 cores. The requests explain 100.0% of its variance.

    kind              per second  ms each  95% interval   cores      95% interval
    invoice                 8.93     40.0  40.0 to 40.0   0.357    0.357 to 0.357
    basket + 2 stock        9.46     10.0  10.0 to 10.0  0.0946  0.0946 to 0.0946
    (idle)                                               0.0500  0.0500 to 0.0500
    search                  10.1     2.00  2.00 to 2.00  0.0202  0.0202 to 0.0202

    * basket + 2 stock: these always come in this proportion, so the cost is for the whole set.
    * Not measured, since no usable window has any: refund.
    """)
}

test "gives both numbers of windows whenever it's asked to join, even if they're equal"
    with scenarios {
  with_recording(pharmacy(), () => {
    write_file("samples", contents("samples").lines().first_items(2).join("\n"))
    expect run_command("fit samples log --join 2").stdout
      .starts_with("Windows: 1 joined from 1 sampled, 0 used, 1 excluded\n")
  })
}

test "--join 1 gives the same report as no --join" (seed: u32) with scenarios {
  with_drawn_shop(seed, () => {
    expect run_command("fit samples log --mix /=9 --join 1")
      == run_command("fit samples log --mix /=9")
  })
}

test "joined windows give the report of a recording with just their samples" (
  seed: u32,
  rules_seed: u32,
) with scenarios {
  size = each(2, 4, 7, 61)
  options = "access {drawn_format} --kinds kinds --mix other=9 {each("", "--max-silence 3s")}"
  with_drawn_shop(seed, rules_seed, () => {
    var sparse = ""
    for i, line in contents("samples").lines() {
      if i is 0 | 60 or (i % size == 0 and i + size <= 60) { sparse += "{line}\n" }
    }

    write_file("sparse", sparse)
    expected = run_command("fit sparse {options}")
    expect expected.stdout.starts_with("Windows: ")
    stdout = expected.stdout.replace(" sampled,", " joined from 60 sampled,")
    expect run_command("fit samples {options} --join {size}")
      == CommandResult { ..expected, stdout }
  })
}

test "a prediction goes by the joined windows" with scenarios {
  expect_report(even_shop, "--mix search=20 --join 4", report: """
    Windows: 12 joined from 48 sampled, 12 used, 0 excluded
    Measured load: 0.160 cores. The requests explain 100.0% of its variance.

    kind     per second  ms each  95% interval   cores      95% interval
    invoice        1.33     60.0  60.0 to 60.0  0.0800  0.0800 to 0.0800
    (idle)                                      0.0500  0.0500 to 0.0500
    search         3.02     10.0  10.0 to 10.0  0.0302  0.0302 to 0.0302

    Proposed requests per second: invoice 1.33, search 20.0
    Predicted load: 0.330 cores (95% interval 0.330 to 0.330)

    * The busiest window had 0.230 cores, and costs may differ above that.
    """)
}

test "the number of windows that are needed goes by the joined ones" with scenarios {
  with_recording(even_shop, () => {
    expect run_command("fit samples log --join 7") == CommandResult {
      exit_code: 1,
      stdout: "Windows: 6 joined from 48 sampled, 6 used, 0 excluded\n",
      stderr: "reqcost: too few usable windows: have 6, need 8 (kinds of request: 2)\n",
    }
  })
}

test "windows that are left over are fitted too" with scenarios {
  with_recording(odd_shop, () => {
    expect run_command("fit samples log --join 5") == CommandResult {
      stdout: """
        Windows: 11 joined from 59 sampled, 11 used, 0 excluded
        Measured load: 0.138 cores. The requests explain 100.0% of its variance.

        kind     per second  ms each  95% interval   cores      95% interval
        invoice       0.983     60.0  60.0 to 60.0  0.0590  0.0590 to 0.0590
        (idle)                                      0.0500  0.0500 to 0.0500
        search         2.90     10.0  10.0 to 10.0  0.0290  0.0290 to 0.0290

        """,
    }

    expect run_command("fit samples log --join 1000") == CommandResult {
      exit_code: 1,
      stdout: "Windows: 1 joined from 59 sampled, 1 used, 0 excluded\n",
      stderr: "reqcost: too few usable windows: have 1, need 8 (kinds of request: 2)\n",
    }
  })
}

test "joining mends the cost of a slow kind, and ends the note on it" with scenarios {
  expect_report(slow_shop, "--join 1", report: """
    Windows: 60 sampled, 60 used, 0 excluded
    Measured load: 0.145 cores. The requests explain 61.2% of its variance.

    kind     per second  ms each  95% interval   cores      95% interval
    invoice       0.683     91.2   69.9 to 113  0.0623  0.0478 to 0.0769
    (idle)                                      0.0466  0.0232 to 0.0701
    search         2.53     14.4  5.19 to 23.5  0.0364  0.0132 to 0.0596

    * Longer than half a window, so the cost may be low: invoice. Try a longer --every, or --join.
    """)
  expect_report(slow_shop, "--join 5", report: """
    Windows: 12 joined from 60 sampled, 12 used, 0 excluded
    Measured load: 0.145 cores. The requests explain 100.0% of its variance.

    kind     per second  ms each  95% interval   cores      95% interval
    invoice       0.683     80.0  80.0 to 80.0  0.0547  0.0547 to 0.0547
    search         2.53     20.0  20.0 to 20.0  0.0507  0.0507 to 0.0507
    (idle)                                      0.0400  0.0400 to 0.0400
    """)
}

fn bare_line_of(request: Str, span: Span) -> Text {
  "[{local_time(span.end, 1h)} +0100] \"{request}\" {in_seconds(span.length())}"
}

test "joining ends the warning on whole seconds" with scenarios {
  with_recording(long_coarse_shop, bare_line_of, () => {
    write_file("kinds", "product /item/*\nbasket POST /basket\n- /health\n")
    fit_log = `fit samples log --format '[$time_local] "$request" $request_time'`
    expect run_command("{fit_log} --kinds kinds").stdout.contains("times are whole seconds")
    expect run_command("{fit_log} --kinds kinds --join 20") == CommandResult {
      stdout: """
        Windows: 10 joined from 200 sampled, 10 used, 0 excluded
        Requests: 395 in the log, 191 matched, 204 left out, 0 unmatched
          left out: their cost falls on the other rows
        Measured load: 0.0554 cores. The requests explain 100.0% of its variance.

        kind     per second  ms each  95% interval   cores      95% interval
        (idle)                                      0.0300  0.0300 to 0.0300
        product       0.745     20.0  20.0 to 20.0  0.0149  0.0149 to 0.0149
        basket        0.210     50.0  50.0 to 50.0  0.0105  0.0105 to 0.0105

        """,
    }

    expect run_command("{fit_log} --join 0") == CommandResult {
      exit_code: 2,
      stderr: "reqcost: --join: has to be 1 or more (see --help)\n",
    }
  })
}

test "refuses to join by anything but a whole number from 1 up" with scenarios {
  with_files([], () => {
    outcome =
      run_command("fit absent absent --join {each("0", "-1", "1.5", "2s", "two", "''", "")}")
    expect outcome.exit_code == 2 and outcome.stdout == "" and outcome.stderr.contains("--join")
  })
}

test "a helper that comes and goes inside a joined window gets it excluded" with scenarios {
  expect_report(helped_shop, "--join 4", report: """
    Windows: 13 joined from 52 sampled, 12 used, 1 excluded
      a worker disappeared: 1
    Measured load: 0.160 cores. The requests explain 100.0% of its variance.

    kind     per second  ms each  95% interval   cores      95% interval
    invoice        1.00     80.0  80.0 to 80.0  0.0800  0.0800 to 0.0800
    (idle)                                      0.0500  0.0500 to 0.0500
    search         3.00     10.0  10.0 to 10.0  0.0300  0.0300 to 0.0300
    """)
}
