// These tests run the real main on a simulated machine.
import random
import time
import server/scenarios { CommandResult, run_command, write_file }
import ./end_to_end/recordings {
  Recording, Requests, each_second, in_seconds, local_time, plain_line_of, unix_seconds,
}
import ./end_to_end/shops/access_logs as access_logs_shops { json_shop, nginx_shop }
import ./end_to_end/shops/joining as joining_shops {
  even_shop, long_coarse_shop, odd_shop, slow_shop,
}
import ./end_to_end/shops/kinds as kinds_shops { quiet_shop }
import ./end_to_end/shops/notes as notes_shops {
  coarse_shop, forking_shop, late_sampled_shop, queueing_shop, whole_second_shop,
}
import ./end_to_end/shops/sums as sums_shops { evenly_working_shop, exports, invoices }
import ./end_to_end/shops/pharmacy as pharmacy_shop { pharmacy, pharmacy_report }
import ./end_to_end/shops/drawn { drawn_format, with_drawn_shop }
import ./spans { Span }

// Runs a scene on a machine that has reqcost and these files.
pub fn with_files(files: [(Str, [u8])], scene: fn()) {
  scenarios.run(main, autostart: false, files: files, scene)
}

// Runs a scene on a machine that has the recording in `samples`, and its requests in `log`.
pub fn with_recording(
  recording: Recording,
  line_of: fn(Str, Span) -> Text = plain_line_of,
  scene: fn(),
) {
  log = recording.log_lines(line_of).join("\n")
  with_files([("samples", recording.samples_text()), ("log", log)], scene)
}

// Returns what `fit` prints for a plain log. It has to succeed, with no message.
pub fn report_on(recording: Recording, options: Str = "") -> Text {
  var outcome = CommandResult {}
  with_recording(recording, () => { outcome = run_command("fit samples log {options}") })
  expect outcome.exit_code == 0 and outcome.stderr == ""
  outcome.stdout
}

pub fn expect_report(recording: Recording, options: Str = "", report: Str) {
  expect report_on(recording, options) == "{report}\n"
}

test "points out the kinds that last over half a window" with scenarios {
  shop = evenly_working_shop.adding([
    Requests { text: "invoice", length: 750ms, cost: 45ms, starts_ms: invoices },
    Requests { text: "export", length: 1500ms, cost: 30ms, starts_ms: exports },
  ])
  expect_report(shop, report: """
    Windows: 120 sampled, 120 used, 0 excluded
    Measured load: 0.180 cores. The requests explain 100.0% of its variance.

    kind     per second  ms each  95% interval    cores        95% interval
    search         2.00     30.0  30.0 to 30.0   0.0600    0.0600 to 0.0600
    (idle)                                       0.0500    0.0500 to 0.0500
    basket         1.00     40.0  40.0 to 40.0   0.0400    0.0400 to 0.0400
    invoice       0.500     45.0  45.0 to 45.0   0.0225    0.0225 to 0.0225
    export        0.250     30.0  30.0 to 30.0  0.00750  0.00750 to 0.00750

    * Longer than half a window, so the cost may be low: invoice, export. Try a longer --every, or --join.
    """)
}

const combined_format =
  `$remote_addr - $remote_user [$time_local] "$request" $status $body_bytes_sent`
    + ` "$http_referer" "$http_user_agent" $msec $request_time`

test "refuses a format that's wrong, before it reads any file" with scenarios {
  (format, fault) = each(
    (combined_format.trim_suffix(" $request_time"), "needs a length ($request_time)"),
    (
      "$request_time",
      "needs an end ($msec, $time_iso8601 or $time_local) and a path ($request or $request_uri)",
    ),
    ("$msec $request_time $request $", "has a $ without a name"),
    ("$msec $request_time $status$request", "has two fields that touch: $status and $request"),
  )
  with_files([], () => {
    outcome = run_command("fit absent absent --format '{format}'")
    expect outcome.exit_code == 2 and outcome.stdout == ""
    expect outcome.stderr == "reqcost: --format {fault} (see --help)\n"
  })
}

const combined_line =
  `192.0.2.7 - - [07/Jan/2027:00:59:59 +0100] "GET /search HTTP/1.1" 200 512 "-"`
    + ` "Mozilla/5.0 (X11; Linux)" 1799279999.000 0.100`

test "says so if no line matches the format" with scenarios {
  with_recording(pharmacy(), () => {
    log = each(combined_line, "", `1.5 - "GET / HTTP/1.1"`)
    expect run_command(`fit samples - --format '$msec $request_time "$request"'`, input: log)
      == CommandResult {
        exit_code: 1,
        stderr: "reqcost: no line of the log matches --format, with a good time and length\n",
      }
  })
}

test "an access log gives the same report as a plain log of the same requests" (seed: u32)
    with scenarios {
  with_drawn_shop(seed, () => {
    expected = run_command("fit samples log --mix /=9")
    expect expected.stdout.starts_with("Windows: 60 sampled")
    expect run_command("fit samples access --mix /=9 {drawn_format}") == expected
  })
}

test "refuses a bad rule before any output" with scenarios {
  with_recording(pharmacy(), () => {
    write_file("samples", contents("samples") + "\{")
    write_file("kinds", "# kinds\nsearch /search\nbasket\n")
    expect run_command("fit samples log --kinds kinds {each("", "--format '{combined_format}'")}")
      == CommandResult {
        exit_code: 1,
        stderr: "reqcost: line 3 of --kinds isn't KIND PATTERN or KIND METHOD PATTERN\n",
      }

    expect refusal("fit samples log --kinds absent") == `"absent": no such file or folder`
  })
}

test "a kind that's left out passes its cost to the one that it goes with" with scenarios {
  with_recording(pharmacy(), () => {
    write_file("kinds", "- stock\n- refund\nfind s*\nbasket basket")
    expect run_command("fit samples log --kinds kinds").stdout.ends_with("""
      kind    per second  ms each  95% interval   cores      95% interval
      other         10.0     40.0  40.0 to 40.0   0.400    0.400 to 0.400
      basket        9.84     10.0  10.0 to 10.0  0.0984  0.0984 to 0.0984
      (idle)                                     0.0500  0.0500 to 0.0500
      find          10.7     2.00  2.00 to 2.00  0.0214  0.0214 to 0.0214

      """)
  })
}

test "if every request is left out, the whole load is idle" with scenarios {
  with_recording(pharmacy(), () => {
    write_file("kinds", "- *")
    outcome = run_command("fit samples log --kinds kinds")
    expect outcome.exit_code == 0 and outcome.stdout.contains("32 used")
    expect outcome.stdout.lines().first_where(line => line.starts_with("(idle)"))?.words().get(1)
      == "0.570"
  })
}

test "rules treat an access log as they do a plain one" (seed: u32, rules_seed: u32)
    with scenarios {
  with_drawn_shop(seed, rules_seed, () => {
    expect run_command("fit samples access --kinds kinds {drawn_format}")
      == run_command("fit samples log --kinds kinds")
  })
}

fn lines_on_windows(arguments: Str) -> Text {
  output = run_command(arguments).stdout
  expect output.starts_with("Windows: 60 sampled")
  output.cut_text("Requests:").0.cut_text("Measured load:").0
}

test "rules never change what's said of windows, damage or whole seconds" (
  seed: u32,
  rules_seed: u32,
) with scenarios {
  with_drawn_shop(seed, rules_seed, () => {
    expect lines_on_windows("fit samples log --kinds kinds") == lines_on_windows("fit samples log")
  })
}

test "counts the whole log's requests, even if the fit is then refused" with scenarios {
  with_recording(pharmacy(), () => {
    write_file("kinds", "- health\nother help\nsearch search")
    (during, after) = ("1799280001 1799280002", "1799280900 1799280901")
    log =
      "search {after}\n???\nhealth {after}\n# note\nhelp {after}\nb {after}\na {after}\nb {during}"
    expect run_command("fit samples - --kinds kinds --max-silence 2s", input: log)
      == CommandResult {
        exit_code: 1,
        stdout: """
          Windows: 40 sampled, 0 used, 40 excluded
            a worker disappeared: 1
            a gap in the log: 39 (its two ends, a damaged line or a silence over 2s)
          Damaged lines in the log: 1, from line 2
          The log's times are whole seconds, so costs may be far too low. Log fractions of a second, or make windows of 20s with --every or --join.
          Requests: 6 in the log, 2 matched, 1 left out, 3 unmatched
            left out: their cost falls on the other rows
            unmatched: b 2, a 1

          """,
        stderr: "reqcost: too few usable windows: have 0, need 6 (kinds of request: 0)\n",
      }
  })
}

test "the number of windows that are needed goes by the new kinds" with scenarios {
  items = Requests { text: "/item/#", starts_ms: List.filled(50, 5100) }
  with_recording(pharmacy().adding([items]), () => {
    expect refusal("fit samples log").ends_with("need 60 (kinds of request: 54)")

    write_file("kinds", each("product /item/*", "- /item/*", "# no rules"))
    expect run_command("fit samples log --kinds kinds").exit_code == 0
  })
}

fn combined_line_of(request: Str, span: Span) -> Text {
  "192.0.2.7 - - [{local_time(span.end, 1h)} +0100] \"{request}\" 200 512 \"-\" "
    + "\"Mozilla/5.0 (X11; Linux)\" {unix_seconds(span.end)} {in_seconds(span.length())}"
}

test "fits nginx's own log, with kinds that are named by rules" with scenarios {
  with_recording(nginx_shop, combined_line_of, () => {
    write_file(
      "kinds",
      """
        # The first rule that matches wins.
        search   /search
        basket   POST /basket*
        basket   PUT /cart/*

        invoice  /item/*/*.pdf
        product  GET /item/*
        """,
    )
    outcome =
      run_command("fit samples log --format '{combined_format}' --kinds kinds --mix product=2")
    expect outcome == CommandResult {
      stdout: """
        Windows: 50 sampled, 50 used, 0 excluded
        Requests: 156 in the log, 142 matched, 0 left out, 14 unmatched
          unmatched: /basket 4, (malformed) 3, /Search 2, /about 2, /search/ 2
        Measured load: 0.132 cores. The requests explain 100.0% of its variance.

        kind     per second  ms each  95% interval    cores        95% interval
        (idle)                                       0.0500    0.0500 to 0.0500
        invoice       0.300      120    120 to 120   0.0360    0.0360 to 0.0360
        product       0.800     20.0  20.0 to 20.0   0.0160    0.0160 to 0.0160
        basket        0.500     30.0  30.0 to 30.0   0.0150    0.0150 to 0.0150
        search         1.20     10.0  10.0 to 10.0   0.0120    0.0120 to 0.0120
        other         0.280     10.0  10.0 to 10.0  0.00280  0.00280 to 0.00280

        Proposed requests per second: invoice 0.300, product 2.00, basket 0.500, search 1.20, other 0.280
        Predicted load: 0.156 cores (95% interval 0.156 to 0.156)

        """,
    }
  })
}

fn json_line_of(request: Str, span: Span) -> Text {
  (method, some(uri)) = request.cut(' ') else panic("a request has a method")
  "\{\"time\":\"{time.format(span.end + 1h)[..19]}+01:00\",\"method\":\"{method}\",\"uri\":\"{uri}\","
    + "\"took\":\"{in_seconds(span.length())}s\",\"at\":{unix_seconds(span.end)}}"
}

test "without rules, the kinds of an access log are its paths" with scenarios {
  format = `{"time":"$time_iso8601","method":"$request_method","uri":"$request_uri",`
    + `"took":"${request_time}s","at":$msec}`
  with_recording(json_shop, json_line_of, () => {
    var lines = contents("log").lines().map(line => copy line)
    lines.insert(45, lines[45].replace("0.100s", "-s"))
    outcome = run_command("fit samples - --format '{format}'", input: lines.join("\n"))
    expect outcome == CommandResult {
      stdout: """
        Windows: 42 sampled, 41 used, 1 excluded
          a gap in the log: 1 (its two ends, a damaged line or a silence over 9s)
        Damaged lines in the log: 1, from line 46
        Measured load: 0.0949 cores. The requests explain 100.0% of its variance.

        kind     per second  ms each  95% interval   cores      95% interval
        (idle)                                      0.0400  0.0400 to 0.0400
        /a%20b        0.476     80.0  80.0 to 80.0  0.0380  0.0380 to 0.0380
        /search        1.68     10.0  10.0 to 10.0  0.0168  0.0168 to 0.0168

        """,
    }
  })
}

fn coarse_line_of(request: Str, span: Span) -> Text {
  "192.0.2.7 [{local_time(span.end, -330m)} -0530] \"{request}\" 200 {in_seconds(span.length())}"
}

test "a log with only $time_local gets the warning on whole seconds" with scenarios {
  format = `$remote_addr [$time_local] "$request" $status $request_time`
  with_recording(coarse_shop, coarse_line_of, () => {
    write_file("kinds", "search /search\ninvoice /invoice\n")
    outcome = run_command("fit samples log --format '{format}' --kinds kinds")
    expect outcome == CommandResult {
      stdout: """
        Windows: 40 sampled, 40 used, 0 excluded
        The log's times are whole seconds, so costs may be far too low. Log fractions of a second, or make windows of 20s with --every or --join.
        Requests: 90 in the log, 90 matched, 0 left out, 0 unmatched
        Measured load: 0.0790 cores. The requests explain 100.0% of its variance.

        kind     per second  ms each  95% interval   cores      95% interval
        invoice       0.550     60.0  60.0 to 60.0  0.0330  0.0330 to 0.0330
        (idle)                                      0.0300  0.0300 to 0.0300
        search         1.60     10.0  10.0 to 10.0  0.0160  0.0160 to 0.0160

        """,
    }
  })
}

const quiet_shop_report = """
  Windows: 60 sampled, 60 used, 0 excluded
  Requests: 454 in the log, 195 matched, 259 left out, 0 unmatched
    left out: their cost falls on the other rows
  Measured load: 0.155 cores. The requests explain 100.0% of its variance.

  kind    per second  ms each  95% interval   cores      95% interval
  search        2.50     30.0  30.0 to 30.0  0.0750  0.0750 to 0.0750
  (idle)                                     0.0500  0.0500 to 0.0500
  basket       0.750     40.0  40.0 to 40.0  0.0300  0.0300 to 0.0300

  """

// Each request makes a sign-in check. For half a minute, there's nothing but health checks.
fn with_quiet_shop(scene: fn()) {
  var recording = quiet_shop
  checks = recording.traffic.flat_map(requests => requests.starts_ms)
  recording.traffic += [
    Requests { text: "signin", length: 2ms, starts_ms: checks },
    Requests { text: "health", length: 10ms, starts_ms: List.filled_by(64, i => 1000 * i - 1500) },
  ]
  with_recording(recording, () => {
    write_file(
      "kinds",
      """
        - signin
        - health
        never GET *
        search search
        search search?page=*
        basket b*t
        """,
    )
    scene()
  })
}

test "requests that are left out still show that the log was being kept" with scenarios {
  with_quiet_shop(() => {
    expect run_command("fit samples log --kinds kinds --mix basket=2") == CommandResult {
      stdout: """
        {quiet_shop_report}
        Proposed requests per second: search 2.50, basket 2.00
        Predicted load: 0.205 cores (95% interval 0.205 to 0.205)

        """,
    }
  })
}

test "a mix can't name a kind that was left out" with scenarios {
  with_quiet_shop(() => {
    expect run_command("fit samples log --kinds kinds --mix signin=1") == CommandResult {
      exit_code: 1,
      stdout: quiet_shop_report,
      stderr: "reqcost: can't predict a load for signin, since no usable window has any\n",
    }
  })
}

test "refuses to join by anything but a whole number from 1 up" with scenarios {
  with_files([], () => {
    outcome =
      run_command("fit absent absent --join {each("0", "-1", "1.5", "2s", "two", "''", "")}")
    expect outcome.exit_code == 2 and outcome.stdout == "" and outcome.stderr.contains("--join")
  })
}

test "joined windows give the true costs, whatever happened in the excluded ones" with scenarios {
  with_recording(pharmacy(stray: each(0s, 1h)), () => {
    expect run_command("fit samples log --join 2") == CommandResult {
      stdout: """
        Windows: 20 joined from 40 sampled, 14 used, 6 excluded
          a worker disappeared: 1
          a gap in the log: 5 (its two ends, a damaged line or a silence over 2s)
        Measured load: 0.522 cores. The requests explain 100.0% of its variance.

        kind              per second  ms each  95% interval   cores      95% interval
        invoice                 8.93     40.0  40.0 to 40.0   0.357    0.357 to 0.357
        basket + 2 stock        9.46     10.0  10.0 to 10.0  0.0946  0.0946 to 0.0946
        (idle)                                               0.0500  0.0500 to 0.0500
        search                  10.1     2.00  2.00 to 2.00  0.0202  0.0202 to 0.0202

        * basket + 2 stock: these always come in this proportion, so the cost is for the whole set.
        * Not measured, since no usable window has any: refund.

        """,
    }
  })
}

test "gives both numbers of windows whenever it's asked to join, even if they're equal"
    with scenarios {
  with_recording(pharmacy(), () => {
    write_file("samples", contents("samples").lines().first_items(2).join("\n"))
    expect run_command("fit samples log --join 2").stdout
      .starts_with("Windows: 1 joined from 1 sampled, 0 used, 1 excluded\n")
  })
}

test "--join 1 gives the same report as no --join" (seed: u32) with scenarios {
  with_drawn_shop(seed, () => {
    expect run_command("fit samples log --mix /=9 --join 1")
      == run_command("fit samples log --mix /=9")
  })
}

test "joined windows give the report of a recording with just their samples" (
  seed: u32,
  rules_seed: u32,
) with scenarios {
  size = each(2, 4, 7, 61)
  options = "access {drawn_format} --kinds kinds --mix other=9 {each("", "--max-silence 3s")}"
  with_drawn_shop(seed, rules_seed, () => {
    var sparse = ""
    for i, line in contents("samples").lines() {
      if i is 0 | 60 or (i % size == 0 and i + size <= 60) { sparse += "{line}\n" }
    }

    write_file("sparse", sparse)
    expected = run_command("fit sparse {options}")
    expect expected.stdout.starts_with("Windows: ")
    stdout = expected.stdout.replace(" sampled,", " joined from 60 sampled,")
    expect run_command("fit samples {options} --join {size}")
      == CommandResult { ..expected, stdout }
  })
}

test "a prediction goes by the joined windows" with scenarios {
  with_recording(even_shop, () => {
    expect run_command("fit samples log --mix search=20 --join 4") == CommandResult {
      stdout: """
        Windows: 12 joined from 48 sampled, 12 used, 0 excluded
        Measured load: 0.160 cores. The requests explain 100.0% of its variance.

        kind     per second  ms each  95% interval   cores      95% interval
        invoice        1.33     60.0  60.0 to 60.0  0.0800  0.0800 to 0.0800
        (idle)                                      0.0500  0.0500 to 0.0500
        search         3.02     10.0  10.0 to 10.0  0.0302  0.0302 to 0.0302

        Proposed requests per second: invoice 1.33, search 20.0
        Predicted load: 0.330 cores (95% interval 0.330 to 0.330)

        * The busiest window had 0.230 cores, and costs may differ above that.

        """,
    }
  })
}

test "the number of windows that are needed goes by the joined ones" with scenarios {
  with_recording(even_shop, () => {
    expect run_command("fit samples log --join 7") == CommandResult {
      exit_code: 1,
      stdout: "Windows: 6 joined from 48 sampled, 6 used, 0 excluded\n",
      stderr: "reqcost: too few usable windows: have 6, need 8 (kinds of request: 2)\n",
    }
  })
}

test "windows that are left over are fitted too" with scenarios {
  with_recording(odd_shop, () => {
    expect run_command("fit samples log --join 5") == CommandResult {
      stdout: """
        Windows: 11 joined from 59 sampled, 11 used, 0 excluded
        Measured load: 0.138 cores. The requests explain 100.0% of its variance.

        kind     per second  ms each  95% interval   cores      95% interval
        invoice       0.983     60.0  60.0 to 60.0  0.0590  0.0590 to 0.0590
        (idle)                                      0.0500  0.0500 to 0.0500
        search         2.90     10.0  10.0 to 10.0  0.0290  0.0290 to 0.0290

        """,
    }

    expect run_command("fit samples log --join 1000") == CommandResult {
      exit_code: 1,
      stdout: "Windows: 1 joined from 59 sampled, 1 used, 0 excluded\n",
      stderr: "reqcost: too few usable windows: have 1, need 8 (kinds of request: 2)\n",
    }
  })
}

test "joining mends the cost of a slow kind, and ends the note on it" with scenarios {
  with_recording(slow_shop, () => {
    expect run_command("fit samples log --join 1") == CommandResult {
      stdout: """
        Windows: 60 sampled, 60 used, 0 excluded
        Measured load: 0.145 cores. The requests explain 61.2% of its variance.

        kind     per second  ms each  95% interval   cores      95% interval
        invoice       0.683     91.2   69.9 to 113  0.0623  0.0478 to 0.0769
        (idle)                                      0.0466  0.0232 to 0.0701
        search         2.53     14.4  5.19 to 23.5  0.0364  0.0132 to 0.0596

        * Longer than half a window, so the cost may be low: invoice. Try a longer --every, or --join.

        """,
    }

    expect run_command("fit samples log --join 5") == CommandResult {
      stdout: """
        Windows: 12 joined from 60 sampled, 12 used, 0 excluded
        Measured load: 0.145 cores. The requests explain 100.0% of its variance.

        kind     per second  ms each  95% interval   cores      95% interval
        invoice       0.683     80.0  80.0 to 80.0  0.0547  0.0547 to 0.0547
        search         2.53     20.0  20.0 to 20.0  0.0507  0.0507 to 0.0507
        (idle)                                      0.0400  0.0400 to 0.0400

        """,
    }
  })
}

fn bare_line_of(request: Str, span: Span) -> Text {
  "[{local_time(span.end, 1h)} +0100] \"{request}\" {in_seconds(span.length())}"
}

test "joining ends the warning on whole seconds" with scenarios {
  with_recording(long_coarse_shop, bare_line_of, () => {
    write_file("kinds", "product /item/*\nbasket POST /basket\n- /health\n")
    fit_log = `fit samples log --format '[$time_local] "$request" $request_time'`
    expect run_command("{fit_log} --kinds kinds").stdout.contains("times are whole seconds")
    expect run_command("{fit_log} --kinds kinds --join 20") == CommandResult {
      stdout: """
        Windows: 10 joined from 200 sampled, 10 used, 0 excluded
        Requests: 395 in the log, 191 matched, 204 left out, 0 unmatched
          left out: their cost falls on the other rows
        Measured load: 0.0554 cores. The requests explain 100.0% of its variance.

        kind     per second  ms each  95% interval   cores      95% interval
        (idle)                                      0.0300  0.0300 to 0.0300
        product       0.745     20.0  20.0 to 20.0  0.0149  0.0149 to 0.0149
        basket        0.210     50.0  50.0 to 50.0  0.0105  0.0105 to 0.0105

        """,
    }

    expect run_command("{fit_log} --join 0") == CommandResult {
      exit_code: 2,
      stderr: "reqcost: --join: has to be 1 or more (see --help)\n",
    }
  })
}

test "says which kinds were busier in the excluded windows, with rates for a mix" with scenarios {
  expected = """
    Windows: 100 sampled, 80 used, 20 excluded
      a worker disappeared: 20
    Measured load: 0.145 cores. The requests explain 100.0% of its variance.

    kind     per second  ms each  95% interval   cores      95% interval
    invoice       0.250      200    200 to 200  0.0500  0.0500 to 0.0500
    (idle)                                      0.0400  0.0400 to 0.0400
    search         3.00     10.0  10.0 to 10.0  0.0300  0.0300 to 0.0300
    export        0.250     60.0  60.0 to 60.0  0.0150  0.0150 to 0.0150
    basket        0.500     20.0  20.0 to 20.0  0.0100  0.0100 to 0.0100

    * Busier in the excluded windows, so the loads are too low. Rates over the whole recording, for --mix: invoice 0.550, export 0.450.

    """
  with_recording(forking_shop, () => {
    expect run_command("fit samples log") == CommandResult { stdout: expected }
    expect run_command("fit samples log --mix invoice=0.55 --mix export=0.45") == CommandResult {
      stdout: """
        {expected}
        Proposed requests per second: invoice 0.550, search 3.00, export 0.450, basket 0.500
        Predicted load: 0.217 cores (95% interval 0.217 to 0.217)

        """,
    }
  })
}

// Fits a recording whose log is taken to have no gaps.
fn report_without_gaps(recording: Recording, join: Int = 1) -> Text {
  outside = Requests { text: "outside", length: 0s, starts_ms: [0, 9_000_000] }
  shop = Recording { ..recording.adding([outside]), is_log_sorted: false }
  report_on(shop, "--max-silence 3h --join {join}")
}

// Returns what a note lists, or nothing if the report doesn't have that note.
fn listed_after(opening: Str, output: Str) -> List<Text> {
  rest = output.cut_text(opening).1 else return []
  rest.cut('\n').0.cut_text(". ").0.trim_suffix(".").split_text(", ").map(item => copy item)
}

fn in_table_order(names: [Str], output: Str) -> List<Text> {
  output.cut_text("\n* ").0.words().filter(word => names.has(word)).map(word => copy word)
}

test "the note on busier windows comes just when its rule says, whatever is excluded or joined" (
  seed: u32,
) with scenarios {
  // Times are in ticks of half a second, and shares are in eighths of a request.
  var rng = random.new(seed), edges: List<Int> = [20], traffic = List<Requests>()
  for window in 0..40 { edges.push(edges[window] + 1 + rng.below(3)) }

  join = 1 + rng.below(2)
  lost = List.filled_by(rng.below(10), _ => rng.below(40))
  var used_ticks = List<Int>()
  for window in 0..40 {
    if lost.any(other => other / join == window / join) { continue }
    for tick in edges[window]..edges[window + 1] { used_ticks.push(tick) }
  }

  names: List<Str> = ["basket", "export", "search"]
  var rates = Map<Text, F64>()
  for name in names {
    (usual, otherwise) = (1 + rng.below(6), 1 + rng.below(12))
    var in_all = 0, in_used = 0
    for start in 10..edges[40] + 5 {
      for _ in 0..rng.below(if used_ticks.has(start) { usual } else { otherwise }) {
        ticks = [0, 1, 2, 8][rng.below(min(usual, 4))]
        traffic.push(Requests { text: name, length: 500ms * ticks, starts_ms: [500 * start] })
        for tick in start..start + max(ticks, 1) {
          if edges[0] <= tick < edges[40] { in_all += 8 / max(ticks, 1) }
          if used_ticks.has(tick) { in_used += 8 / max(ticks, 1) }
        }
      }
    }

    // These are the two rates, each times both lengths.
    all_ticks = edges[40] - edges[0]
    (overall, measured) = (in_all * used_ticks.size, in_used * all_ticks)
    if 10 * overall > 11 * measured and overall - measured > 80 * used_ticks.size {
      rates[name] = F64(in_all) / 8.0 / (F64(all_ticks) / 2.0)
    }
  }

  shop = Recording { edges: edges.map(tick => 500ms * tick), traffic, lost_workers: lost }
  output = report_without_gaps(shop, join)
  listed = listed_after("for --mix: ", output)
  expected = in_table_order(names, output).filter(name => rates.has(name))
  expect listed.map(item => copy item.cut(' ').0) == expected
  for item in listed {
    (name, figure) = item.cut(' ')
    expect figure?.to_float() is some(shown)
      and rates.get(name) is some(rate)
      and (shown - rate).abs() <= 0.005 * rate
  }
}

test "just a tenth more, or just ten requests more, isn't busier" with scenarios {
  window = each(100ms, 300ms, 1s, 1001ms)
  (in_used, in_excluded) = each((30, 40), (70, 84), (300, 360))
  excess = each(0, 1)
  edges = List.filled_by(21, i => 1s + window * i)
  starts_ms =
    List.filled(in_excluded + excess, edges[0].ms()) + List.filled(in_used, edges[19].ms())
  output = report_without_gaps(Recording {
    edges,
    traffic: [Requests { text: "search", length: 0s, starts_ms }],
    lost_workers: List.filled_by(10, i => i),
  })

  expect listed_after("for --mix: ", output).size == excess
}

test "points out the kinds that often queue for over half a window" with scenarios {
  with_recording(queueing_shop, () => {
    expect run_command("fit samples log") == CommandResult {
      stdout: """
        Windows: 100 sampled, 100 used, 0 excluded
        Measured load: 0.200 cores. The requests explain 100.0% of its variance.

        kind     per second  ms each  95% interval   cores      95% interval
        invoice       0.500      200    200 to 200   0.100    0.100 to 0.100
        (idle)                                      0.0500  0.0500 to 0.0500
        basket         1.00     30.0  30.0 to 30.0  0.0300  0.0300 to 0.0300
        search         2.00     10.0  10.0 to 10.0  0.0200  0.0200 to 0.0200

        * Longer than half a window, so the cost may be low: invoice, search. Try a longer --every, or --join.

        """,
    }
  })
}

test "the note on long requests names a kind just if its mean is long, or over a tenth are" (
  seed: u32,
) with scenarios {
  // Windows of 0.2 and 0.4 seconds alternate, and one of each is excluded.
  var rng = random.new(seed), traffic = List<Requests>(), slow = List<Str>()
  edges = List.filled_by(41, i => 5s + 300ms * i - 100ms * (i % 2))
  join = 1 + rng.below(2)
  half = 150ms * join
  for name in ["basket", "export", "search"] {
    long_count = rng.below(4)
    count = max(10 * long_count + rng.below(5) - 2, 1)
    (short, long) = ([0s, half / 2, half][rng.below(3)], half + [1us, 100ms, 9s][rng.below(3)])
    for i in 0..count {
      length = if i < long_count { long } else { short }
      traffic.push(Requests { text: name, length, starts_ms: [edges[rng.below(20)].ms()] })
    }

    // These reach no used window.
    for _ in 0..rng.below(5) {
      start = [1s, edges[20], edges[40]][rng.below(3)]
      traffic.push(Requests { text: name, length: 600ms * rng.below(2), starts_ms: [start.ms()] })
    }

    total = long * long_count + short * (count - long_count)
    if total > half * count or 10 * long_count > count { slow.push(name) }
  }

  output = report_without_gaps(Recording { edges, traffic, lost_workers: [20, 21] }, join)
  expect listed_after("the cost may be low: ", output) == in_table_order(slow, output)
}

fn path_line_of(path: Str, span: Span) -> Text {
  "[{local_time(span.end, 0s)} +0000] {path} {in_seconds(span.length())}"
}

test "warns of whole seconds though each sample is just before one" with scenarios {
  with_recording(late_sampled_shop, path_line_of, () => {
    outcome = run_command("fit samples log --format '[$time_local] $request_uri $request_time'")
    expect outcome == CommandResult {
      stdout: """
        Windows: 40 sampled, 40 used, 0 excluded
        The log's times are whole seconds, so costs may be far too low. Log fractions of a second, or make windows of 20s with --every or --join.
        Measured load: 0.0440 cores. The requests explain 100.0% of its variance.

        kind      per second  ms each  95% interval    cores        95% interval
        (idle)                                        0.0300    0.0300 to 0.0300
        /search         2.00     5.00  5.00 to 5.00   0.0100    0.0100 to 0.0100
        /invoice       0.500     8.00  8.00 to 8.00  0.00400  0.00400 to 0.00400

        """,
    }
  })
}

test "warns of whole seconds though a line from hours later has fractions" with scenarios {
  with_recording(whole_second_shop, () => {
    write_file("log", contents("log") + "\nsearch 1799289000.125 1799289000.130")
    expect run_command("fit samples log") == CommandResult {
      stdout: """
        Windows: 40 sampled, 40 used, 0 excluded
        The log's times are whole seconds, so costs may be far too low. Log fractions of a second, or make windows of 20s with --every or --join.
        Measured load: 0.100 cores. The requests explain 100.0% of its variance.

        kind     per second  ms each  95% interval   cores      95% interval
        invoice       0.500      100    100 to 100  0.0500  0.0500 to 0.0500
        (idle)                                      0.0300  0.0300 to 0.0300
        search         2.00     10.0  10.0 to 10.0  0.0200  0.0200 to 0.0200

        """,
    }
  })
}

pub fn contents(name: Str) -> Text { scenarios.read_file(name) else panic("the file exists") }

// Returns the message of a command that can't do its work.
pub fn refusal(arguments: Str, input: Str = "") -> Text {
  outcome = run_command(arguments, input: input)
  expect outcome.exit_code == 1
  outcome.stderr.trim_prefix("reqcost: ").trim()
}
