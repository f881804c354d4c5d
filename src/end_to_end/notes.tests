// Tests the notes on busier windows and long requests, and the warning on whole seconds.
import random
import server/scenarios { CommandResult, run_command, write_file }
import ../main { contents, expect_report, report_on, with_recording }
import ../spans { Span }
import ./recordings { Recording, Requests, each_second, in_seconds, local_time }
import ./shops/notes {
  coarse_shop, forking_shop, late_sampled_shop, queueing_shop, resumed_shop, whole_second_shop,
}
import ./shops/sums { evenly_working_shop, exports, invoices }

// Fits a recording whose log is taken to have no gaps.
fn report_without_gaps(recording: Recording, join: Int = 1) -> Text {
  outside = Requests { text: "outside", length: 0s, starts_ms: [0, 9_000_000] }
  shop = Recording { ..recording.adding([outside]), is_log_sorted: false }
  report_on(shop, "--max-silence 3h --join {join}")
}

// Returns what a note lists, or nothing if the report doesn't have that note.
fn listed_after(opening: Str, output: Str) -> List<Text> {
  rest = output.cut_text(opening).1 else return []
  rest.cut('\n').0.cut_text(". ").0.trim_suffix(".").split_text(", ").map(item => copy item)
}

fn in_table_order(names: [Str], output: Str) -> List<Text> {
  output.cut_text("\n* ").0.words().filter(word => names.has(word)).map(word => copy word)
}

test "says which kinds were busier in the excluded windows, with rates for a mix" with scenarios {
  expected = """
    Windows: 100 sampled, 80 used, 20 excluded
      a worker disappeared: 20
    Measured load: 0.145 cores. The requests explain 100.0% of its variance.

    kind     per second  ms each  95% interval   cores      95% interval
    invoice       0.250      200    200 to 200  0.0500  0.0500 to 0.0500
    (idle)                                      0.0400  0.0400 to 0.0400
    search         3.00     10.0  10.0 to 10.0  0.0300  0.0300 to 0.0300
    export        0.250     60.0  60.0 to 60.0  0.0150  0.0150 to 0.0150
    basket        0.500     20.0  20.0 to 20.0  0.0100  0.0100 to 0.0100

    * Busier in the excluded windows, so the loads are too low. Rates over the whole recording, for --mix: invoice 0.550, export 0.450.

    """
  with_recording(forking_shop, () => {
    expect run_command("fit samples log") == CommandResult { stdout: expected }
    expect run_command("fit samples log --mix invoice=0.55 --mix export=0.45") == CommandResult {
      stdout: """
        {expected}
        Proposed requests per second: invoice 0.550, search 3.00, export 0.450, basket 0.500
        Predicted load: 0.217 cores (95% interval 0.217 to 0.217)

        """,
    }
  })
}

test "the note on busier windows comes just when its rule says, whatever is excluded or joined" (
  seed: u32,
) with scenarios {
  // Times are in ticks of half a second, and shares are in eighths of a request.
  var rng = random.new(seed), edges: List<Int> = [20], traffic = List<Requests>()
  for window in 0..40 { edges.push(edges[window] + 1 + rng.below(3)) }

  join = 1 + rng.below(2)
  lost = List.filled_by(rng.below(10), _ => rng.below(40))
  var used_ticks = List<Int>()
  for window in 0..40 {
    if lost.any(other => other / join == window / join) { continue }
    for tick in edges[window]..edges[window + 1] { used_ticks.push(tick) }
  }

  names: List<Str> = ["basket", "export", "search"]
  var rates = Map<Text, F64>()
  for name in names {
    (usual, otherwise) = (1 + rng.below(6), 1 + rng.below(12))
    var in_all = 0, in_used = 0
    for start in 10..edges[40] + 5 {
      for _ in 0..rng.below(if used_ticks.has(start) { usual } else { otherwise }) {
        ticks = [0, 1, 2, 8][rng.below(min(usual, 4))]
        traffic.push(Requests { text: name, length: 500ms * ticks, starts_ms: [500 * start] })
        for tick in start..start + max(ticks, 1) {
          if edges[0] <= tick < edges[40] { in_all += 8 / max(ticks, 1) }
          if used_ticks.has(tick) { in_used += 8 / max(ticks, 1) }
        }
      }
    }

    // These are the two rates, each times both lengths.
    all_ticks = edges[40] - edges[0]
    (overall, measured) = (in_all * used_ticks.size, in_used * all_ticks)
    if 10 * overall > 11 * measured and overall - measured > 80 * used_ticks.size {
      rates[name] = F64(in_all) / 8.0 / (F64(all_ticks) / 2.0)
    }
  }

  shop = Recording { edges: edges.map(tick => 500ms * tick), traffic, lost_workers: lost }
  output = report_without_gaps(shop, join)
  listed = listed_after("for --mix: ", output)
  expected = in_table_order(names, output).filter(name => rates.has(name))
  expect listed.map(item => copy item.cut(' ').0) == expected
  for item in listed {
    (name, figure) = item.cut(' ')
    expect figure?.to_float() is some(shown)
      and rates.get(name) is some(rate)
      and (shown - rate).abs() <= 0.005 * rate
  }
}

test "just a tenth more, or just ten requests more, isn't busier" with scenarios {
  window = each(100ms, 300ms, 1s, 1001ms)
  (in_used, in_excluded) = each((30, 40), (70, 84), (300, 360))
  excess = each(0, 1)
  edges = List.filled_by(21, i => 1s + window * i)
  starts_ms =
    List.filled(in_excluded + excess, edges[0].ms()) + List.filled(in_used, edges[19].ms())
  output = report_without_gaps(Recording {
    edges,
    traffic: [Requests { text: "search", length: 0s, starts_ms }],
    lost_workers: List.filled_by(10, i => i),
  })

  expect listed_after("for --mix: ", output).size == excess
}

test "points out the kinds that last over half a window" with scenarios {
  shop = evenly_working_shop.adding([
    Requests { text: "invoice", length: 750ms, cost: 45ms, starts_ms: invoices },
    Requests { text: "export", length: 1500ms, cost: 30ms, starts_ms: exports },
  ])
  expect_report(shop, report: """
    Windows: 120 sampled, 120 used, 0 excluded
    Measured load: 0.180 cores. The requests explain 100.0% of its variance.

    kind     per second  ms each  95% interval    cores        95% interval
    search         2.00     30.0  30.0 to 30.0   0.0600    0.0600 to 0.0600
    (idle)                                       0.0500    0.0500 to 0.0500
    basket         1.00     40.0  40.0 to 40.0   0.0400    0.0400 to 0.0400
    invoice       0.500     45.0  45.0 to 45.0   0.0225    0.0225 to 0.0225
    export        0.250     30.0  30.0 to 30.0  0.00750  0.00750 to 0.00750

    * Longer than half a window, so the cost may be low: invoice, export. Try a longer --every, or --join.
    """)
}

test "points out the kinds that often queue for over half a window" with scenarios {
  expect_report(queueing_shop, report: """
    Windows: 100 sampled, 100 used, 0 excluded
    Measured load: 0.200 cores. The requests explain 100.0% of its variance.

    kind     per second  ms each  95% interval   cores      95% interval
    invoice       0.500      200    200 to 200   0.100    0.100 to 0.100
    (idle)                                      0.0500  0.0500 to 0.0500
    basket         1.00     30.0  30.0 to 30.0  0.0300  0.0300 to 0.0300
    search         2.00     10.0  10.0 to 10.0  0.0200  0.0200 to 0.0200

    * Longer than half a window, so the cost may be low: invoice, search. Try a longer --every, or --join.
    """)
}

test "the note on long requests names a kind just if its mean is long, or over a tenth are" (
  seed: u32,
) with scenarios {
  // Windows of 0.2 and 0.4 seconds alternate, and one of each is excluded.
  var rng = random.new(seed), traffic = List<Requests>(), slow = List<Str>()
  edges = List.filled_by(41, i => 5s + 300ms * i - 100ms * (i % 2))
  join = 1 + rng.below(2)
  half = 150ms * join
  for name in ["basket", "export", "search"] {
    long_count = rng.below(4)
    count = max(10 * long_count + rng.below(5) - 2, 1)
    (short, long) = ([0s, half / 2, half][rng.below(3)], half + [1us, 100ms, 9s][rng.below(3)])
    for i in 0..count {
      length = if i < long_count { long } else { short }
      traffic.push(Requests { text: name, length, starts_ms: [edges[rng.below(20)].ms()] })
    }

    // These reach no used window.
    for _ in 0..rng.below(5) {
      start = [1s, edges[20], edges[40]][rng.below(3)]
      traffic.push(Requests { text: name, length: 600ms * rng.below(2), starts_ms: [start.ms()] })
    }

    total = long * long_count + short * (count - long_count)
    if total > half * count or 10 * long_count > count { slow.push(name) }
  }

  output = report_without_gaps(Recording { edges, traffic, lost_workers: [20, 21] }, join)
  expect listed_after("the cost may be low: ", output) == in_table_order(slow, output)
}

test "a long window can hide the note on long requests, which each recording alone gets"
    with scenarios {
  expect_report(resumed_shop, report: """
    Windows: 61 sampled, 61 used, 0 excluded
    Measured load: 0.130 cores. The requests explain 100.0% of its variance.

    kind     per second  ms each  95% interval   cores      95% interval
    invoice       0.500      120    120 to 120  0.0600  0.0600 to 0.0600
    (idle)                                      0.0500  0.0500 to 0.0500
    search         2.00     10.0  10.0 to 10.0  0.0200  0.0200 to 0.0200
    """)
  for start in [0s, 170s] {
    alone = Recording { ..resumed_shop, edges: each_second(30, from: start) }
    expect listed_after("the cost may be low: ", report_on(alone)) == ["invoice"]
  }
}

fn coarse_line_of(request: Str, span: Span) -> Text {
  "192.0.2.7 [{local_time(span.end, -330m)} -0530] \"{request}\" 200 {in_seconds(span.length())}"
}

test "a log with only $time_local gets the warning on whole seconds" with scenarios {
  format = `$remote_addr [$time_local] "$request" $status $request_time`
  with_recording(coarse_shop, coarse_line_of, () => {
    write_file("kinds", "search /search\ninvoice /invoice\n")
    outcome = run_command("fit samples log --format '{format}' --kinds kinds")
    expect outcome == CommandResult {
      stdout: """
        Windows: 40 sampled, 40 used, 0 excluded
        The log's times are whole seconds, so costs may be far too low. Log fractions of a second, or make windows of 20s with --every or --join.
        Requests: 90 in the log, 90 matched, 0 left out, 0 unmatched
        Measured load: 0.0790 cores. The requests explain 100.0% of its variance.

        kind     per second  ms each  95% interval   cores      95% interval
        invoice       0.550     60.0  60.0 to 60.0  0.0330  0.0330 to 0.0330
        (idle)                                      0.0300  0.0300 to 0.0300
        search         1.60     10.0  10.0 to 10.0  0.0160  0.0160 to 0.0160

        """,
    }
  })
}

fn path_line_of(path: Str, span: Span) -> Text {
  "[{local_time(span.end, 0s)} +0000] {path} {in_seconds(span.length())}"
}

test "warns of whole seconds though each sample is just before one" with scenarios {
  with_recording(late_sampled_shop, path_line_of, () => {
    outcome = run_command("fit samples log --format '[$time_local] $request_uri $request_time'")
    expect outcome == CommandResult {
      stdout: """
        Windows: 40 sampled, 40 used, 0 excluded
        The log's times are whole seconds, so costs may be far too low. Log fractions of a second, or make windows of 20s with --every or --join.
        Measured load: 0.0440 cores. The requests explain 100.0% of its variance.

        kind      per second  ms each  95% interval    cores        95% interval
        (idle)                                        0.0300    0.0300 to 0.0300
        /search         2.00     5.00  5.00 to 5.00   0.0100    0.0100 to 0.0100
        /invoice       0.500     8.00  8.00 to 8.00  0.00400  0.00400 to 0.00400

        """,
    }
  })
}

test "warns of whole seconds though a line from hours later has fractions" with scenarios {
  with_recording(whole_second_shop, () => {
    write_file("log", contents("log") + "\nsearch 1799289000.125 1799289000.130")
    expect run_command("fit samples log") == CommandResult {
      stdout: """
        Windows: 40 sampled, 40 used, 0 excluded
        The log's times are whole seconds, so costs may be far too low. Log fractions of a second, or make windows of 20s with --every or --join.
        Measured load: 0.100 cores. The requests explain 100.0% of its variance.

        kind     per second  ms each  95% interval   cores      95% interval
        invoice       0.500      100    100 to 100  0.0500  0.0500 to 0.0500
        (idle)                                      0.0300  0.0300 to 0.0300
        search         2.00     10.0  10.0 to 10.0  0.0200  0.0200 to 0.0200

        """,
    }
  })
}
