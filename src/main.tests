// These tests run the real main on a simulated machine.
import random
import server/scenarios { CommandResult, run_command, write_file }
import ./end_to_end/recordings {
  Recording, Requests, each_second, in_seconds, local_time, plain_line_of, unix_seconds,
}
import ./end_to_end/shops/joining as joining_shops {
  even_shop, long_coarse_shop, odd_shop, slow_shop,
}
import ./end_to_end/shops/notes as notes_shops {
  coarse_shop, forking_shop, late_sampled_shop, queueing_shop, whole_second_shop,
}
import ./end_to_end/shops/sums as sums_shops { evenly_working_shop, exports, invoices }
import ./end_to_end/shops/pharmacy as pharmacy_shop { pharmacy, pharmacy_report }
import ./end_to_end/shops/drawn { drawn_format, with_drawn_shop }
import ./spans { Span }

// Runs a scene on a machine that has reqcost and these files.
pub fn with_files(files: [(Str, [u8])], scene: fn()) {
  scenarios.run(main, autostart: false, files: files, scene)
}

// Runs a scene on a machine that has the recording in `samples`, and its requests in `log`.
pub fn with_recording(
  recording: Recording,
  line_of: fn(Str, Span) -> Text = plain_line_of,
  scene: fn(),
) {
  log = recording.log_lines(line_of).join("\n")
  with_files([("samples", recording.samples_text()), ("log", log)], scene)
}

// Returns what `fit` prints for a plain log. It has to succeed, with no message.
pub fn report_on(recording: Recording, options: Str = "") -> Text {
  var outcome = CommandResult {}
  with_recording(recording, () => { outcome = run_command("fit samples log {options}") })
  expect outcome.exit_code == 0 and outcome.stderr == ""
  outcome.stdout
}

pub fn expect_report(recording: Recording, options: Str = "", report: Str) {
  expect report_on(recording, options) == "{report}\n"
}

test "points out the kinds that last over half a window" with scenarios {
  shop = evenly_working_shop.adding([
    Requests { text: "invoice", length: 750ms, cost: 45ms, starts_ms: invoices },
    Requests { text: "export", length: 1500ms, cost: 30ms, starts_ms: exports },
  ])
  expect_report(shop, report: """
    Windows: 120 sampled, 120 used, 0 excluded
    Measured load: 0.180 cores. The requests explain 100.0% of its variance.

    kind     per second  ms each  95% interval    cores        95% interval
    search         2.00     30.0  30.0 to 30.0   0.0600    0.0600 to 0.0600
    (idle)                                       0.0500    0.0500 to 0.0500
    basket         1.00     40.0  40.0 to 40.0   0.0400    0.0400 to 0.0400
    invoice       0.500     45.0  45.0 to 45.0   0.0225    0.0225 to 0.0225
    export        0.250     30.0  30.0 to 30.0  0.00750  0.00750 to 0.00750

    * Longer than half a window, so the cost may be low: invoice, export. Try a longer --every, or --join.
    """)
}

fn coarse_line_of(request: Str, span: Span) -> Text {
  "192.0.2.7 [{local_time(span.end, -330m)} -0530] \"{request}\" 200 {in_seconds(span.length())}"
}

test "a log with only $time_local gets the warning on whole seconds" with scenarios {
  format = `$remote_addr [$time_local] "$request" $status $request_time`
  with_recording(coarse_shop, coarse_line_of, () => {
    write_file("kinds", "search /search\ninvoice /invoice\n")
    outcome = run_command("fit samples log --format '{format}' --kinds kinds")
    expect outcome == CommandResult {
      stdout: """
        Windows: 40 sampled, 40 used, 0 excluded
        The log's times are whole seconds, so costs may be far too low. Log fractions of a second, or make windows of 20s with --every or --join.
        Requests: 90 in the log, 90 matched, 0 left out, 0 unmatched
        Measured load: 0.0790 cores. The requests explain 100.0% of its variance.

        kind     per second  ms each  95% interval   cores      95% interval
        invoice       0.550     60.0  60.0 to 60.0  0.0330  0.0330 to 0.0330
        (idle)                                      0.0300  0.0300 to 0.0300
        search         1.60     10.0  10.0 to 10.0  0.0160  0.0160 to 0.0160

        """,
    }
  })
}

test "refuses to join by anything but a whole number from 1 up" with scenarios {
  with_files([], () => {
    outcome =
      run_command("fit absent absent --join {each("0", "-1", "1.5", "2s", "two", "''", "")}")
    expect outcome.exit_code == 2 and outcome.stdout == "" and outcome.stderr.contains("--join")
  })
}

test "joined windows give the true costs, whatever happened in the excluded ones" with scenarios {
  with_recording(pharmacy(stray: each(0s, 1h)), () => {
    expect run_command("fit samples log --join 2") == CommandResult {
      stdout: """
        Windows: 20 joined from 40 sampled, 14 used, 6 excluded
          a worker disappeared: 1
          a gap in the log: 5 (its two ends, a damaged line or a silence over 2s)
        Measured load: 0.522 cores. The requests explain 100.0% of its variance.

        kind              per second  ms each  95% interval   cores      95% interval
        invoice                 8.93     40.0  40.0 to 40.0   0.357    0.357 to 0.357
        basket + 2 stock        9.46     10.0  10.0 to 10.0  0.0946  0.0946 to 0.0946
        (idle)                                               0.0500  0.0500 to 0.0500
        search                  10.1     2.00  2.00 to 2.00  0.0202  0.0202 to 0.0202

        * basket + 2 stock: these always come in this proportion, so the cost is for the whole set.
        * Not measured, since no usable window has any: refund.

        """,
    }
  })
}

test "gives both numbers of windows whenever it's asked to join, even if they're equal"
    with scenarios {
  with_recording(pharmacy(), () => {
    write_file("samples", contents("samples").lines().first_items(2).join("\n"))
    expect run_command("fit samples log --join 2").stdout
      .starts_with("Windows: 1 joined from 1 sampled, 0 used, 1 excluded\n")
  })
}

test "--join 1 gives the same report as no --join" (seed: u32) with scenarios {
  with_drawn_shop(seed, () => {
    expect run_command("fit samples log --mix /=9 --join 1")
      == run_command("fit samples log --mix /=9")
  })
}

test "joined windows give the report of a recording with just their samples" (
  seed: u32,
  rules_seed: u32,
) with scenarios {
  size = each(2, 4, 7, 61)
  options = "access {drawn_format} --kinds kinds --mix other=9 {each("", "--max-silence 3s")}"
  with_drawn_shop(seed, rules_seed, () => {
    var sparse = ""
    for i, line in contents("samples").lines() {
      if i is 0 | 60 or (i % size == 0 and i + size <= 60) { sparse += "{line}\n" }
    }

    write_file("sparse", sparse)
    expected = run_command("fit sparse {options}")
    expect expected.stdout.starts_with("Windows: ")
    stdout = expected.stdout.replace(" sampled,", " joined from 60 sampled,")
    expect run_command("fit samples {options} --join {size}")
      == CommandResult { ..expected, stdout }
  })
}

test "a prediction goes by the joined windows" with scenarios {
  with_recording(even_shop, () => {
    expect run_command("fit samples log --mix search=20 --join 4") == CommandResult {
      stdout: """
        Windows: 12 joined from 48 sampled, 12 used, 0 excluded
        Measured load: 0.160 cores. The requests explain 100.0% of its variance.

        kind     per second  ms each  95% interval   cores      95% interval
        invoice        1.33     60.0  60.0 to 60.0  0.0800  0.0800 to 0.0800
        (idle)                                      0.0500  0.0500 to 0.0500
        search         3.02     10.0  10.0 to 10.0  0.0302  0.0302 to 0.0302

        Proposed requests per second: invoice 1.33, search 20.0
        Predicted load: 0.330 cores (95% interval 0.330 to 0.330)

        * The busiest window had 0.230 cores, and costs may differ above that.

        """,
    }
  })
}

test "the number of windows that are needed goes by the joined ones" with scenarios {
  with_recording(even_shop, () => {
    expect run_command("fit samples log --join 7") == CommandResult {
      exit_code: 1,
      stdout: "Windows: 6 joined from 48 sampled, 6 used, 0 excluded\n",
      stderr: "reqcost: too few usable windows: have 6, need 8 (kinds of request: 2)\n",
    }
  })
}

test "windows that are left over are fitted too" with scenarios {
  with_recording(odd_shop, () => {
    expect run_command("fit samples log --join 5") == CommandResult {
      stdout: """
        Windows: 11 joined from 59 sampled, 11 used, 0 excluded
        Measured load: 0.138 cores. The requests explain 100.0% of its variance.

        kind     per second  ms each  95% interval   cores      95% interval
        invoice       0.983     60.0  60.0 to 60.0  0.0590  0.0590 to 0.0590
        (idle)                                      0.0500  0.0500 to 0.0500
        search         2.90     10.0  10.0 to 10.0  0.0290  0.0290 to 0.0290

        """,
    }

    expect run_command("fit samples log --join 1000") == CommandResult {
      exit_code: 1,
      stdout: "Windows: 1 joined from 59 sampled, 1 used, 0 excluded\n",
      stderr: "reqcost: too few usable windows: have 1, need 8 (kinds of request: 2)\n",
    }
  })
}

test "joining mends the cost of a slow kind, and ends the note on it" with scenarios {
  with_recording(slow_shop, () => {
    expect run_command("fit samples log --join 1") == CommandResult {
      stdout: """
        Windows: 60 sampled, 60 used, 0 excluded
        Measured load: 0.145 cores. The requests explain 61.2% of its variance.

        kind     per second  ms each  95% interval   cores      95% interval
        invoice       0.683     91.2   69.9 to 113  0.0623  0.0478 to 0.0769
        (idle)                                      0.0466  0.0232 to 0.0701
        search         2.53     14.4  5.19 to 23.5  0.0364  0.0132 to 0.0596

        * Longer than half a window, so the cost may be low: invoice. Try a longer --every, or --join.

        """,
    }

    expect run_command("fit samples log --join 5") == CommandResult {
      stdout: """
        Windows: 12 joined from 60 sampled, 12 used, 0 excluded
        Measured load: 0.145 cores. The requests explain 100.0% of its variance.

        kind     per second  ms each  95% interval   cores      95% interval
        invoice       0.683     80.0  80.0 to 80.0  0.0547  0.0547 to 0.0547
        search         2.53     20.0  20.0 to 20.0  0.0507  0.0507 to 0.0507
        (idle)                                      0.0400  0.0400 to 0.0400

        """,
    }
  })
}

fn bare_line_of(request: Str, span: Span) -> Text {
  "[{local_time(span.end, 1h)} +0100] \"{request}\" {in_seconds(span.length())}"
}

test "joining ends the warning on whole seconds" with scenarios {
  with_recording(long_coarse_shop, bare_line_of, () => {
    write_file("kinds", "product /item/*\nbasket POST /basket\n- /health\n")
    fit_log = `fit samples log --format '[$time_local] "$request" $request_time'`
    expect run_command("{fit_log} --kinds kinds").stdout.contains("times are whole seconds")
    expect run_command("{fit_log} --kinds kinds --join 20") == CommandResult {
      stdout: """
        Windows: 10 joined from 200 sampled, 10 used, 0 excluded
        Requests: 395 in the log, 191 matched, 204 left out, 0 unmatched
          left out: their cost falls on the other rows
        Measured load: 0.0554 cores. The requests explain 100.0% of its variance.

        kind     per second  ms each  95% interval   cores      95% interval
        (idle)                                      0.0300  0.0300 to 0.0300
        product       0.745     20.0  20.0 to 20.0  0.0149  0.0149 to 0.0149
        basket        0.210     50.0  50.0 to 50.0  0.0105  0.0105 to 0.0105

        """,
    }

    expect run_command("{fit_log} --join 0") == CommandResult {
      exit_code: 2,
      stderr: "reqcost: --join: has to be 1 or more (see --help)\n",
    }
  })
}

test "says which kinds were busier in the excluded windows, with rates for a mix" with scenarios {
  expected = """
    Windows: 100 sampled, 80 used, 20 excluded
      a worker disappeared: 20
    Measured load: 0.145 cores. The requests explain 100.0% of its variance.

    kind     per second  ms each  95% interval   cores      95% interval
    invoice       0.250      200    200 to 200  0.0500  0.0500 to 0.0500
    (idle)                                      0.0400  0.0400 to 0.0400
    search         3.00     10.0  10.0 to 10.0  0.0300  0.0300 to 0.0300
    export        0.250     60.0  60.0 to 60.0  0.0150  0.0150 to 0.0150
    basket        0.500     20.0  20.0 to 20.0  0.0100  0.0100 to 0.0100

    * Busier in the excluded windows, so the loads are too low. Rates over the whole recording, for --mix: invoice 0.550, export 0.450.

    """
  with_recording(forking_shop, () => {
    expect run_command("fit samples log") == CommandResult { stdout: expected }
    expect run_command("fit samples log --mix invoice=0.55 --mix export=0.45") == CommandResult {
      stdout: """
        {expected}
        Proposed requests per second: invoice 0.550, search 3.00, export 0.450, basket 0.500
        Predicted load: 0.217 cores (95% interval 0.217 to 0.217)

        """,
    }
  })
}

// Fits a recording whose log is taken to have no gaps.
fn report_without_gaps(recording: Recording, join: Int = 1) -> Text {
  outside = Requests { text: "outside", length: 0s, starts_ms: [0, 9_000_000] }
  shop = Recording { ..recording.adding([outside]), is_log_sorted: false }
  report_on(shop, "--max-silence 3h --join {join}")
}

// Returns what a note lists, or nothing if the report doesn't have that note.
fn listed_after(opening: Str, output: Str) -> List<Text> {
  rest = output.cut_text(opening).1 else return []
  rest.cut('\n').0.cut_text(". ").0.trim_suffix(".").split_text(", ").map(item => copy item)
}

fn in_table_order(names: [Str], output: Str) -> List<Text> {
  output.cut_text("\n* ").0.words().filter(word => names.has(word)).map(word => copy word)
}

test "the note on busier windows comes just when its rule says, whatever is excluded or joined" (
  seed: u32,
) with scenarios {
  // Times are in ticks of half a second, and shares are in eighths of a request.
  var rng = random.new(seed), edges: List<Int> = [20], traffic = List<Requests>()
  for window in 0..40 { edges.push(edges[window] + 1 + rng.below(3)) }

  join = 1 + rng.below(2)
  lost = List.filled_by(rng.below(10), _ => rng.below(40))
  var used_ticks = List<Int>()
  for window in 0..40 {
    if lost.any(other => other / join == window / join) { continue }
    for tick in edges[window]..edges[window + 1] { used_ticks.push(tick) }
  }

  names: List<Str> = ["basket", "export", "search"]
  var rates = Map<Text, F64>()
  for name in names {
    (usual, otherwise) = (1 + rng.below(6), 1 + rng.below(12))
    var in_all = 0, in_used = 0
    for start in 10..edges[40] + 5 {
      for _ in 0..rng.below(if used_ticks.has(start) { usual } else { otherwise }) {
        ticks = [0, 1, 2, 8][rng.below(min(usual, 4))]
        traffic.push(Requests { text: name, length: 500ms * ticks, starts_ms: [500 * start] })
        for tick in start..start + max(ticks, 1) {
          if edges[0] <= tick < edges[40] { in_all += 8 / max(ticks, 1) }
          if used_ticks.has(tick) { in_used += 8 / max(ticks, 1) }
        }
      }
    }

    // These are the two rates, each times both lengths.
    all_ticks = edges[40] - edges[0]
    (overall, measured) = (in_all * used_ticks.size, in_used * all_ticks)
    if 10 * overall > 11 * measured and overall - measured > 80 * used_ticks.size {
      rates[name] = F64(in_all) / 8.0 / (F64(all_ticks) / 2.0)
    }
  }

  shop = Recording { edges: edges.map(tick => 500ms * tick), traffic, lost_workers: lost }
  output = report_without_gaps(shop, join)
  listed = listed_after("for --mix: ", output)
  expected = in_table_order(names, output).filter(name => rates.has(name))
  expect listed.map(item => copy item.cut(' ').0) == expected
  for item in listed {
    (name, figure) = item.cut(' ')
    expect figure?.to_float() is some(shown)
      and rates.get(name) is some(rate)
      and (shown - rate).abs() <= 0.005 * rate
  }
}

test "just a tenth more, or just ten requests more, isn't busier" with scenarios {
  window = each(100ms, 300ms, 1s, 1001ms)
  (in_used, in_excluded) = each((30, 40), (70, 84), (300, 360))
  excess = each(0, 1)
  edges = List.filled_by(21, i => 1s + window * i)
  starts_ms =
    List.filled(in_excluded + excess, edges[0].ms()) + List.filled(in_used, edges[19].ms())
  output = report_without_gaps(Recording {
    edges,
    traffic: [Requests { text: "search", length: 0s, starts_ms }],
    lost_workers: List.filled_by(10, i => i),
  })

  expect listed_after("for --mix: ", output).size == excess
}

test "points out the kinds that often queue for over half a window" with scenarios {
  with_recording(queueing_shop, () => {
    expect run_command("fit samples log") == CommandResult {
      stdout: """
        Windows: 100 sampled, 100 used, 0 excluded
        Measured load: 0.200 cores. The requests explain 100.0% of its variance.

        kind     per second  ms each  95% interval   cores      95% interval
        invoice       0.500      200    200 to 200   0.100    0.100 to 0.100
        (idle)                                      0.0500  0.0500 to 0.0500
        basket         1.00     30.0  30.0 to 30.0  0.0300  0.0300 to 0.0300
        search         2.00     10.0  10.0 to 10.0  0.0200  0.0200 to 0.0200

        * Longer than half a window, so the cost may be low: invoice, search. Try a longer --every, or --join.

        """,
    }
  })
}

test "the note on long requests names a kind just if its mean is long, or over a tenth are" (
  seed: u32,
) with scenarios {
  // Windows of 0.2 and 0.4 seconds alternate, and one of each is excluded.
  var rng = random.new(seed), traffic = List<Requests>(), slow = List<Str>()
  edges = List.filled_by(41, i => 5s + 300ms * i - 100ms * (i % 2))
  join = 1 + rng.below(2)
  half = 150ms * join
  for name in ["basket", "export", "search"] {
    long_count = rng.below(4)
    count = max(10 * long_count + rng.below(5) - 2, 1)
    (short, long) = ([0s, half / 2, half][rng.below(3)], half + [1us, 100ms, 9s][rng.below(3)])
    for i in 0..count {
      length = if i < long_count { long } else { short }
      traffic.push(Requests { text: name, length, starts_ms: [edges[rng.below(20)].ms()] })
    }

    // These reach no used window.
    for _ in 0..rng.below(5) {
      start = [1s, edges[20], edges[40]][rng.below(3)]
      traffic.push(Requests { text: name, length: 600ms * rng.below(2), starts_ms: [start.ms()] })
    }

    total = long * long_count + short * (count - long_count)
    if total > half * count or 10 * long_count > count { slow.push(name) }
  }

  output = report_without_gaps(Recording { edges, traffic, lost_workers: [20, 21] }, join)
  expect listed_after("the cost may be low: ", output) == in_table_order(slow, output)
}

fn path_line_of(path: Str, span: Span) -> Text {
  "[{local_time(span.end, 0s)} +0000] {path} {in_seconds(span.length())}"
}

test "warns of whole seconds though each sample is just before one" with scenarios {
  with_recording(late_sampled_shop, path_line_of, () => {
    outcome = run_command("fit samples log --format '[$time_local] $request_uri $request_time'")
    expect outcome == CommandResult {
      stdout: """
        Windows: 40 sampled, 40 used, 0 excluded
        The log's times are whole seconds, so costs may be far too low. Log fractions of a second, or make windows of 20s with --every or --join.
        Measured load: 0.0440 cores. The requests explain 100.0% of its variance.

        kind      per second  ms each  95% interval    cores        95% interval
        (idle)                                        0.0300    0.0300 to 0.0300
        /search         2.00     5.00  5.00 to 5.00   0.0100    0.0100 to 0.0100
        /invoice       0.500     8.00  8.00 to 8.00  0.00400  0.00400 to 0.00400

        """,
    }
  })
}

test "warns of whole seconds though a line from hours later has fractions" with scenarios {
  with_recording(whole_second_shop, () => {
    write_file("log", contents("log") + "\nsearch 1799289000.125 1799289000.130")
    expect run_command("fit samples log") == CommandResult {
      stdout: """
        Windows: 40 sampled, 40 used, 0 excluded
        The log's times are whole seconds, so costs may be far too low. Log fractions of a second, or make windows of 20s with --every or --join.
        Measured load: 0.100 cores. The requests explain 100.0% of its variance.

        kind     per second  ms each  95% interval   cores      95% interval
        invoice       0.500      100    100 to 100  0.0500  0.0500 to 0.0500
        (idle)                                      0.0300  0.0300 to 0.0300
        search         2.00     10.0  10.0 to 10.0  0.0200  0.0200 to 0.0200

        """,
    }
  })
}

pub fn contents(name: Str) -> Text { scenarios.read_file(name) else panic("the file exists") }

// Returns the message of a command that can't do its work.
pub fn refusal(arguments: Str, input: Str = "") -> Text {
  outcome = run_command(arguments, input: input)
  expect outcome.exit_code == 1
  outcome.stderr.trim_prefix("reqcost: ").trim()
}
