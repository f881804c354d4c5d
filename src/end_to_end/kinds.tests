// Tests `--kinds`, which names the kinds by rules.
import server/scenarios { CommandResult, run_command, write_file }
import ../main { contents, refusal, with_recording }
import ./recordings { Requests }
import ./shops/access_logs { combined_format }
import ./shops/drawn { drawn_format, with_drawn_shop }
import ./shops/kinds { quiet_shop }
import ./shops/pharmacy as pharmacy_shop { pharmacy }

test "a kind that's left out passes its cost to the one that it goes with" with scenarios {
  with_recording(pharmacy(), () => {
    write_file("kinds", "- stock\n- refund\nfind s*\nbasket basket")
    expect run_command("fit samples log --kinds kinds").stdout.ends_with("""
      kind    per second  ms each  95% interval   cores      95% interval
      other         10.0     40.0  40.0 to 40.0   0.400    0.400 to 0.400
      basket        9.84     10.0  10.0 to 10.0  0.0984  0.0984 to 0.0984
      (idle)                                     0.0500  0.0500 to 0.0500
      find          10.7     2.00  2.00 to 2.00  0.0214  0.0214 to 0.0214

      """)
  })
}

test "if every request is left out, the whole load is idle" with scenarios {
  with_recording(pharmacy(), () => {
    write_file("kinds", "- *")
    outcome = run_command("fit samples log --kinds kinds")
    expect outcome.exit_code == 0 and outcome.stdout.contains("32 used")
    expect outcome.stdout.lines().first_where(line => line.starts_with("(idle)"))?.words().get(1)
      == "0.570"
  })
}

const quiet_shop_report = """
  Windows: 60 sampled, 60 used, 0 excluded
  Requests: 454 in the log, 195 matched, 259 left out, 0 unmatched
    left out: their cost falls on the other rows
  Measured load: 0.155 cores. The requests explain 100.0% of its variance.

  kind    per second  ms each  95% interval   cores      95% interval
  search        2.50     30.0  30.0 to 30.0  0.0750  0.0750 to 0.0750
  (idle)                                     0.0500  0.0500 to 0.0500
  basket       0.750     40.0  40.0 to 40.0  0.0300  0.0300 to 0.0300

  """

// Each request makes a sign-in check. For half a minute, there's nothing but health checks.
fn with_quiet_shop(scene: fn()) {
  var recording = quiet_shop
  checks = recording.traffic.flat_map(requests => requests.starts_ms)
  recording.traffic += [
    Requests { text: "signin", length: 2ms, starts_ms: checks },
    Requests { text: "health", length: 10ms, starts_ms: List.filled_by(64, i => 1000 * i - 1500) },
  ]
  with_recording(recording, () => {
    write_file(
      "kinds",
      """
        - signin
        - health
        never GET *
        search search
        search search?page=*
        basket b*t
        """,
    )
    scene()
  })
}

test "requests that are left out still show that the log was being kept" with scenarios {
  with_quiet_shop(() => {
    expect run_command("fit samples log --kinds kinds --mix basket=2") == CommandResult {
      stdout: """
        {quiet_shop_report}
        Proposed requests per second: search 2.50, basket 2.00
        Predicted load: 0.205 cores (95% interval 0.205 to 0.205)

        """,
    }
  })
}

test "a mix can't name a kind that was left out" with scenarios {
  with_quiet_shop(() => {
    expect run_command("fit samples log --kinds kinds --mix signin=1") == CommandResult {
      exit_code: 1,
      stdout: quiet_shop_report,
      stderr: "reqcost: can't predict a load for signin, since no usable window has any\n",
    }
  })
}

test "rules treat an access log as they do a plain one" (seed: u32, rules_seed: u32)
    with scenarios {
  with_drawn_shop(seed, rules_seed, () => {
    expect run_command("fit samples access --kinds kinds {drawn_format}")
      == run_command("fit samples log --kinds kinds")
  })
}

fn lines_on_windows(arguments: Str) -> Text {
  output = run_command(arguments).stdout
  expect output.starts_with("Windows: 60 sampled")
  output.cut_text("Requests:").0.cut_text("Measured load:").0
}

test "rules never change what's said of windows, damage or whole seconds" (
  seed: u32,
  rules_seed: u32,
) with scenarios {
  with_drawn_shop(seed, rules_seed, () => {
    expect lines_on_windows("fit samples log --kinds kinds") == lines_on_windows("fit samples log")
  })
}

test "counts the whole log's requests, even if the fit is then refused" with scenarios {
  with_recording(pharmacy(), () => {
    write_file("kinds", "- health\nother help\nsearch search")
    (during, after) = ("1799280001 1799280002", "1799280900 1799280901")
    log =
      "search {after}\n???\nhealth {after}\n# note\nhelp {after}\nb {after}\na {after}\nb {during}"
    expect run_command("fit samples - --kinds kinds --max-silence 2s", input: log)
      == CommandResult {
        exit_code: 1,
        stdout: """
          Windows: 40 sampled, 0 used, 40 excluded
            a worker disappeared: 1
            a gap in the log: 39 (its two ends, a damaged line or a silence over 2s)
          Damaged lines in the log: 1, from line 2
          The log's times are whole seconds, so costs may be far too low. Log fractions of a second, or make windows of 20s with --every or --join.
          Requests: 6 in the log, 2 matched, 1 left out, 3 unmatched
            left out: their cost falls on the other rows
            unmatched: b 2, a 1

          """,
        stderr: "reqcost: too few usable windows: have 0, need 6 (kinds of request: 0)\n",
      }
  })
}

test "the number of windows that are needed goes by the new kinds" with scenarios {
  items = Requests { text: "/item/#", starts_ms: List.filled(50, 5100) }
  with_recording(pharmacy().adding([items]), () => {
    expect refusal("fit samples log").ends_with("need 60 (kinds of request: 54)")

    write_file("kinds", each("product /item/*", "- /item/*", "# no rules"))
    expect run_command("fit samples log --kinds kinds").exit_code == 0
  })
}

test "refuses a bad rule before any output" with scenarios {
  with_recording(pharmacy(), () => {
    write_file("samples", contents("samples") + "\{")
    write_file("kinds", "# kinds\nsearch /search\nbasket\n")
    expect run_command("fit samples log --kinds kinds {each("", "--format '{combined_format}'")}")
      == CommandResult {
        exit_code: 1,
        stderr: "reqcost: line 3 of --kinds isn't KIND PATTERN or KIND METHOD PATTERN\n",
      }

    expect refusal("fit samples log --kinds absent") == `"absent": no such file or folder`
  })
}
