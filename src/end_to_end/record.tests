// Tests `record`, on a simulated /proc.
import json
import random
import server/scenarios { CommandResult, remove_file, run_command, start_command, wait, write_file }
import ../fixtures { stat_text }
import ../main { with_files }
import ../samples
import ../windows

fn with_server(scene: fn()) {
  with_files([("/proc/10/stat", stat_text(10, parent: 1, ticks: 7))], scene)
}

fn printed_samples(output: Str) -> List<samples.Sample> {
  output.lines().map(line => json.decode<samples.Sample>(line))
}

test "records a sample at each interval" with scenarios {
  with_server(() => {
    tool = start_command("record 10 --every 2s --for 4s")
    wait(3s)
    write_file("/proc/10/stat", stat_text(10, parent: 1, ticks: 50))
    expect tool.wait_for_exit(2s) == 0

    taken = printed_samples(tool.stdout())
    expect taken.map(sample => sample.workers[0].cpu) == [70ms, 70ms, 500ms]
    expect taken.map(sample => (sample.at - taken[0].at).seconds()) == [0, 2, 4]
    expect windows.Timeline(taken).readings == [:cpu(0s), :cpu(430ms)]
  })
}

test "a signal ends a recording cleanly" with scenarios {
  with_server(() => {
    tool = start_command("record 10")
    wait(2500ms)
    tool.signal(:int)
    expect tool.wait_for_exit(100ms) == 0
    expect printed_samples(tool.stdout()).size == 3
  })
}

test "a recording ends when the server does" with scenarios {
  with_server(() => {
    tool = start_command("record 10")
    wait(500ms)
    remove_file("/proc/10/stat")
    expect tool.wait_for_exit(1s) == 0
    expect printed_samples(tool.stdout()).map(sample => sample.workers.size) == [1, 0]
    expect tool.stderr().contains("the server has exited")
  })
}

fn lost_children_warning(pid: Int) -> Text {
  "reqcost: process {pid} ignores SIGCHLD, so the work of any short-lived children isn't counted\n"
}

test "warns of a server whose children's time Linux throws away" with scenarios {
  with_server(() => {
    write_file("/proc/10/stat", stat_text(10, parent: 1, ticks: 7, ignored_signals: 16_846_848))
    outcome = run_command("record 10 --for 3s")
    expect outcome.exit_code == 0 and outcome.stderr == lost_children_warning(10)
  })
}

test "warns once, just if some process of the server's ever ignores SIGCHLD" (seed: u32)
    with scenarios {
  var rng = random.new(seed), ignored_signals: u32 = 0
  numbers = List.filled_by(rng.below(40), _ => 1 + rng.below(31))
  for number in numbers { ignored_signals |= u32(1) << (number - 1) }

  // The process is the server, its child or a stranger.
  (pid, parent) = [(10, 1), (11, 10), (12, 1)][rng.below(3)]
  with_server(() => {
    tool = start_command("record 10 --for 4s")
    wait(500ms + 1s * rng.below(4))
    write_file("/proc/{pid}/stat", stat_text(pid, parent, 7, ignored_signals: ignored_signals))
    expect tool.wait_for_exit(5s) == 0
    expect tool.stderr()
      == if numbers.has(17) and pid != 12 { lost_children_warning(pid) } else { "" }
  })
}

test "refuses a missing process and wrong options" with scenarios {
  with_server(() => {
    expect run_command("record 10 11") == CommandResult {
      exit_code: 1,
      stderr: "reqcost: there's no process 11 that this user can see\n",
    }

    for arguments in ["record", "record 0", "record 10 --every 1ms", "record 10 --for 0s"] {
      expect run_command(arguments).exit_code == 2
    }
  })
}
