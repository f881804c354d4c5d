// Tests how `fit` reads a recording and a plain log.
import server/scenarios { CommandResult, run_command, write_file }
import ../main { contents, expect_report, refusal, with_recording }
import ../spans { Span }
import ./shops/inputs { brief_shop, twice_recorded_shop }
import ./shops/pharmacy as pharmacy_shop { pharmacy, pharmacy_report }

test "takes a log in any order, from standard input" with scenarios {
  with_recording(pharmacy(), () => {
    backward = contents("log").lines().reversed().join("\n")
    expect run_command("fit samples -", input: backward).stdout == pharmacy_report
  })
}

test "points out damaged lines and slow kinds" with scenarios {
  with_recording(pharmacy(), () => {
    write_file("log", "# top\n???\nexport 1799280002 1799280006\n" + contents("log"))
    output = run_command("fit samples log").stdout
    expect output.contains("Damaged lines in the log: 1, from line 2")
    expect output.contains("the cost may be low: export.")
  })
}

test "a recording may be cut short, but not damaged in the middle" with scenarios {
  with_recording(pharmacy(), () => {
    whole = contents("samples")
    write_file("samples", whole + whole[..20])
    expect run_command("fit samples log") == CommandResult {
      stdout: pharmacy_report,
      stderr: "reqcost: the recording's last line is incomplete, and is left out\n",
    }

    write_file("samples", whole + whole[..20] + whole)
    expect refusal("fit samples log") == "line 42 of the recording isn't a sample"
  })
}

test "kinds keep their costs if two recordings are in one file" with scenarios {
  expect_report(twice_recorded_shop, "--mix search=3", report: """
    Windows: 121 sampled, 121 used, 0 excluded
    Measured load: 0.0800 cores. The requests explain 100.0% of its variance.

    kind    per second  ms each  95% interval   cores      95% interval
    (idle)                                     0.0500  0.0500 to 0.0500
    basket       0.500     40.0  40.0 to 40.0  0.0200  0.0200 to 0.0200
    search        1.00     10.0  10.0 to 10.0  0.0100  0.0100 to 0.0100

    Proposed requests per second: basket 0.500, search 3.00
    Predicted load: 0.100 cores (95% interval 0.100 to 0.100)
    """)
}

test "says why it can't fit" with scenarios {
  with_recording(pharmacy(), () => {
    write_file("empty", "")
    expect refusal("fit empty log") == "the recording has fewer than two samples"
    expect refusal("fit samples empty").starts_with("no line of the log is KIND START END")
    expect refusal("fit samples absent") == `"absent": no such file or folder`
    expect refusal("fit samples -", input: "search 1799280900 1799280901")
      == "too few usable windows: have 0, need 6 (kinds of request: 0)"
  })
}

fn zoned_line_of(kind: Str, span: Span) -> Text {
  times = [span.start, span.end].map(at => "{at + 1h}".replace("Z", "+01:00"))
  "{kind} {times.join(" ")}"
}

test "fits a recording that was cut short to a log in RFC 3339, newest first" with scenarios {
  expected = """
    Windows: 30 sampled, 30 used, 0 excluded
    Measured load: 0.130 cores. The requests explain 100.0% of its variance.

    kind     per second  ms each  95% interval   cores      95% interval
    invoice       0.500      120    120 to 120  0.0600  0.0600 to 0.0600
    (idle)                                      0.0500  0.0500 to 0.0500
    search         2.00     10.0  10.0 to 10.0  0.0200  0.0200 to 0.0200
    """
  with_recording(brief_shop, zoned_line_of, () => {
    write_file("samples", contents("samples") + contents("samples")[..30])
    backward = contents("log").lines().reversed().join("\n")
    expect run_command("fit samples -", input: "# newest first\n\n{backward}\n") == CommandResult {
      stdout: "{expected}\n",
      stderr: "reqcost: the recording's last line is incomplete, and is left out\n",
    }
  })
}
