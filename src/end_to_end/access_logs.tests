// Tests `--format`, which reads nginx's log.
import time
import server/scenarios { CommandResult, run_command, write_file }
import ../main { contents, with_files, with_recording }
import ../spans { Span }
import ./recordings { Requests, in_seconds, local_time, unix_seconds }
import ./shops/access_logs { combined_format, json_shop, nginx_shop }
import ./shops/drawn { drawn_format, with_drawn_shop }
import ./shops/pharmacy as pharmacy_shop { pharmacy }

fn combined_line_of(request: Str, span: Span) -> Text {
  "192.0.2.7 - - [{local_time(span.end, 1h)} +0100] \"{request}\" 200 512 \"-\" "
    + "\"Mozilla/5.0 (X11; Linux)\" {unix_seconds(span.end)} {in_seconds(span.length())}"
}

test "fits nginx's own log, with kinds that are named by rules" with scenarios {
  with_recording(nginx_shop, combined_line_of, () => {
    write_file(
      "kinds",
      """
        # The first rule that matches wins.
        search   /search
        basket   POST /basket*
        basket   PUT /cart/*

        invoice  /item/*/*.pdf
        product  GET /item/*
        """,
    )
    outcome =
      run_command("fit samples log --format '{combined_format}' --kinds kinds --mix product=2")
    expect outcome == CommandResult {
      stdout: """
        Windows: 50 sampled, 50 used, 0 excluded
        Requests: 156 in the log, 142 matched, 0 left out, 14 unmatched
          unmatched: /basket 4, (malformed) 3, /Search 2, /about 2, /search/ 2
        Measured load: 0.132 cores. The requests explain 100.0% of its variance.

        kind     per second  ms each  95% interval    cores        95% interval
        (idle)                                       0.0500    0.0500 to 0.0500
        invoice       0.300      120    120 to 120   0.0360    0.0360 to 0.0360
        product       0.800     20.0  20.0 to 20.0   0.0160    0.0160 to 0.0160
        basket        0.500     30.0  30.0 to 30.0   0.0150    0.0150 to 0.0150
        search         1.20     10.0  10.0 to 10.0   0.0120    0.0120 to 0.0120
        other         0.280     10.0  10.0 to 10.0  0.00280  0.00280 to 0.00280

        Proposed requests per second: invoice 0.300, product 2.00, basket 0.500, search 1.20, other 0.280
        Predicted load: 0.156 cores (95% interval 0.156 to 0.156)

        """,
    }
  })
}

fn json_line_of(request: Str, span: Span) -> Text {
  (method, some(uri)) = request.cut(' ') else panic("a request has a method")
  "\{\"time\":\"{time.format(span.end + 1h)[..19]}+01:00\",\"method\":\"{method}\",\"uri\":\"{uri}\","
    + "\"took\":\"{in_seconds(span.length())}s\",\"at\":{unix_seconds(span.end)}}"
}

test "without rules, the kinds of an access log are its paths" with scenarios {
  format = `{"time":"$time_iso8601","method":"$request_method","uri":"$request_uri",`
    + `"took":"${request_time}s","at":$msec}`
  with_recording(json_shop, json_line_of, () => {
    var lines = contents("log").lines().map(line => copy line)
    lines.insert(45, lines[45].replace("0.100s", "-s"))
    outcome = run_command("fit samples - --format '{format}'", input: lines.join("\n"))
    expect outcome == CommandResult {
      stdout: """
        Windows: 42 sampled, 41 used, 1 excluded
          a gap in the log: 1 (its two ends, a damaged line or a silence over 9s)
        Damaged lines in the log: 1, from line 46
        Measured load: 0.0949 cores. The requests explain 100.0% of its variance.

        kind     per second  ms each  95% interval   cores      95% interval
        (idle)                                      0.0400  0.0400 to 0.0400
        /a%20b        0.476     80.0  80.0 to 80.0  0.0380  0.0380 to 0.0380
        /search        1.68     10.0  10.0 to 10.0  0.0168  0.0168 to 0.0168

        """,
    }
  })
}

test "an access log gives the same report as a plain log of the same requests" (seed: u32)
    with scenarios {
  with_drawn_shop(seed, () => {
    expected = run_command("fit samples log --mix /=9")
    expect expected.stdout.starts_with("Windows: 60 sampled")
    expect run_command("fit samples access --mix /=9 {drawn_format}") == expected
  })
}

test "refuses a format that's wrong, before it reads any file" with scenarios {
  (format, fault) = each(
    (combined_format.trim_suffix(" $request_time"), "needs a length ($request_time)"),
    (
      "$request_time",
      "needs an end ($msec, $time_iso8601 or $time_local) and a path ($request or $request_uri)",
    ),
    ("$msec $request_time $request $", "has a $ without a name"),
    ("$msec $request_time $status$request", "has two fields that touch: $status and $request"),
  )
  with_files([], () => {
    outcome = run_command("fit absent absent --format '{format}'")
    expect outcome.exit_code == 2 and outcome.stdout == ""
    expect outcome.stderr == "reqcost: --format {fault} (see --help)\n"
  })
}

const combined_line =
  `192.0.2.7 - - [07/Jan/2027:00:59:59 +0100] "GET /search HTTP/1.1" 200 512 "-"`
    + ` "Mozilla/5.0 (X11; Linux)" 1799279999.000 0.100`

test "says so if no line matches the format" with scenarios {
  with_recording(pharmacy(), () => {
    log = each(combined_line, "", `1.5 - "GET / HTTP/1.1"`)
    expect run_command(`fit samples - --format '$msec $request_time "$request"'`, input: log)
      == CommandResult {
        exit_code: 1,
        stderr: "reqcost: no line of the log matches --format, with a good time and length\n",
      }
  })
}
