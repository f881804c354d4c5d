// These tests run the real main on a simulated machine.
import json
import server/scenarios { CommandResult, remove_file, run_command, start_command, wait, write_file }
import ./fixtures { sample, stat_text, traffic, worker }

fn with_server(scene: fn()) {
  stat = stat_text(10, parent: 1, ticks: 7)
  scenarios.run(main, autostart: false, files: [("/proc/10/stat", stat)], scene)
}

fn printed_samples(output: Str) -> List<samples.Sample> {
  output.lines().map(line => json.decode<samples.Sample>(line))
}

test "records a sample at each interval" with scenarios {
  with_server(() => {
    tool = start_command("record 10 --every 2s --for 4s")
    wait(3s)
    write_file("/proc/10/stat", stat_text(10, parent: 1, ticks: 50))
    expect tool.wait_for_exit(2s) == 0

    taken = printed_samples(tool.stdout())
    expect taken.map(sample => sample.workers[0].cpu) == [70ms, 70ms, 500ms]
    expect taken.map(sample => (sample.at - taken[0].at).seconds()) == [0, 2, 4]
  })
}

test "a signal ends a recording cleanly" with scenarios {
  with_server(() => {
    tool = start_command("record 10")
    wait(2500ms)
    tool.signal(:int)
    expect tool.wait_for_exit(100ms) == 0
    expect printed_samples(tool.stdout()).size == 3
  })
}

test "a recording ends when the server does" with scenarios {
  with_server(() => {
    tool = start_command("record 10")
    wait(500ms)
    remove_file("/proc/10/stat")
    expect tool.wait_for_exit(1s) == 0
    expect printed_samples(tool.stdout()).map(sample => sample.workers.size) == [1, 0]
    expect tool.stderr().contains("the server has exited")
  })
}

test "refuses a missing process and wrong options" with scenarios {
  with_server(() => {
    expect run_command("record 10 11") == CommandResult {
      exit_code: 1,
      stderr: "reqcost: there's no process 11 that this user can see\n",
    }

    for arguments in ["record", "record 0", "record 10 --every 1ms", "record 10 --for 0s"] {
      expect run_command(arguments).exit_code == 2
    }
  })
}

// Forty seconds at a pharmacy that idles at 0.05 cores. A search costs 2 ms, an invoice 40 ms, and
// a basket with its two stock checks 10 ms. A worker dies in window 10, and the log loses windows
// 20 to 22. Those four windows get `stray` processor time as well.
fn with_pharmacy(stray: Duration, scene: fn()) {
  kinds: List<(Str, Duration, List<F64>)> = [
    ("search", 2ms, traffic(1).map(count => count + 1.0)),
    ("invoice", 40ms, traffic(2)),
    ("basket", 8ms, traffic(3)),
    ("stock", 1ms, traffic(3).map(count => 2.0 * count)),
  ]
  var recording = sample(0s, [worker(1, 0s), worker(2, 0s)]).line(), log = "", cpu = 0s
  for second in 0..40 {
    is_lost = 20 <= second <= 22
    cpu += if is_lost or second == 10 { 50ms + stray } else { 50ms }
    for (name, cost, counts) in kinds {
      count = counts[second].to_int() else panic("a count is whole")
      cpu += cost * count
      if not is_lost { log += "{name} {second}.5 {second}.51\n".repeat(count) }
    }

    if second == 10 { log += "refund 10.6 10.61\n" }
    workers = [worker(1, cpu), worker(2, 0s)]
    recording += sample(1s * (second + 1), workers[..if second < 10 { 2 } else { 1 }]).line()
  }

  scenarios.run(main, autostart: false, files: [("samples", recording), ("log", log)], scene)
}

const pharmacy_report: Str = embed "../test/pharmacy.txt"

test "reports the true costs, whatever happened in the excluded windows" with scenarios {
  with_pharmacy(each(0s, 1h), () => {
    expect run_command("fit samples log") == CommandResult { stdout: pharmacy_report }
  })
}

test "takes a log in any order, from standard input" with scenarios {
  with_pharmacy(0s, () => {
    backward = contents("log").lines().reversed().join("\n")
    expect run_command("fit samples -", input: backward).stdout == pharmacy_report
  })
}

fn contents(name: Str) -> Text { scenarios.read_file(name) else panic("the file exists") }

test "a silence that's allowed is used, and spoils the fit if it was really a gap" with scenarios {
  with_pharmacy(1h, () => {
    output = run_command("fit samples log --max-silence 10s").stdout
    expect output.contains("37 used") and output.contains("The fit is poor")
  })
}

test "points out damaged lines and slow kinds" with scenarios {
  with_pharmacy(0s, () => {
    write_file("log", "# top\n???\nexport 2 6\n" + contents("log"))
    output = run_command("fit samples log").stdout
    expect output.contains("Damaged lines in the log: 1, from line 2")
    expect output.contains("the cost may be low: export.")
  })
}

test "a recording may be cut short, but not damaged in the middle" with scenarios {
  with_pharmacy(0s, () => {
    whole = contents("samples")
    write_file("samples", whole + whole[..20])
    expect run_command("fit samples log") == CommandResult {
      stdout: pharmacy_report,
      stderr: "reqcost: the recording's last line is incomplete, and is left out\n",
    }

    write_file("samples", whole + whole[..20] + whole)
    expect refusal("fit samples log") == "line 42 of the recording isn't a sample"
  })
}

fn refusal(arguments: Str, input: Str = "") -> Text {
  outcome = run_command(arguments, input: input)
  expect outcome.exit_code == 1
  outcome.stderr.trim_prefix("reqcost: ").trim()
}

test "says why it can't fit" with scenarios {
  with_pharmacy(0s, () => {
    write_file("empty", "")
    expect refusal("fit empty log") == "the recording has fewer than two samples"
    expect refusal("fit samples empty").starts_with("no line of the log is KIND START END")
    expect refusal("fit samples absent") == `"absent": no such file or folder`
    expect refusal("fit samples -", input: "search 900 901")
      == "too few usable windows: have 0, need 6 (kinds of request: 0)"
  })
}

fn proposal_lines(options: Str) -> List<Text> {
  output = run_command("fit samples log {options}").stdout
  output.trim_prefix(pharmacy_report).trim().lines().map(line => copy line)
}

test "predicts the load of a proposed mix" with scenarios {
  with_pharmacy(0s, () => {
    expect proposal_lines("--mix search=500 --mix invoice=5 --mix basket=20 --mix stock=40") == [
      "Proposed requests per second: invoice 5.00, basket 20.0, stock 40.0, search 500",
      "Predicted load: 1.45 cores (95% interval 1.45 to 1.45)",
      "",
      "* The busiest window had 1.09 cores, and costs may differ above that.",
    ]
    expect proposal_lines("--mix search=0 --mix invoice=0 --mix basket=20 --mix stock=0")[1]
      == "Predicted load: 0.0500 to 0.250 cores"
  })
}

test "refuses a mix that it can't predict" with scenarios {
  with_pharmacy(0s, () => {
    expect refusal("fit samples log --mix refund=1")
      == "can't predict a load for refund, since no usable window has any"
    for mix in ["search", "search=-1", "search=nan", "search=1e300", "search=1 --mix search=2"] {
      expect run_command("fit samples log --mix {mix}").exit_code == 2
    }
  })
}
