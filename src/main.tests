// These tests run the real main on a simulated machine.
import json
import server/scenarios { CommandResult, remove_file, run_command, start_command, wait, write_file }
import ./fixtures { stat_text }

fn with_server(scene: fn()) {
  stat = stat_text(10, parent: 1, ticks: 7)
  scenarios.run(main, autostart: false, files: [("/proc/10/stat", stat)], scene)
}

fn printed_samples(output: Str) -> List<samples.Sample> {
  output.lines().map(line => json.decode<samples.Sample>(line))
}

test "records a sample at each interval" with scenarios {
  with_server(() => {
    tool = start_command("record 10 --every 2s --for 4s")
    wait(3s)
    write_file("/proc/10/stat", stat_text(10, parent: 1, ticks: 50))
    expect tool.wait_for_exit(2s) == 0

    taken = printed_samples(tool.stdout())
    expect taken.map(sample => sample.workers[0].cpu) == [70ms, 70ms, 500ms]
    expect taken.map(sample => (sample.at - taken[0].at).seconds()) == [0, 2, 4]
  })
}

test "a signal ends a recording cleanly" with scenarios {
  with_server(() => {
    tool = start_command("record 10")
    wait(2500ms)
    tool.signal(:int)
    expect tool.wait_for_exit(100ms) == 0
    expect printed_samples(tool.stdout()).size == 3
  })
}

test "a recording ends when the server does" with scenarios {
  with_server(() => {
    tool = start_command("record 10")
    wait(500ms)
    remove_file("/proc/10/stat")
    expect tool.wait_for_exit(1s) == 0
    expect printed_samples(tool.stdout()).map(sample => sample.workers.size) == [1, 0]
    expect tool.stderr().contains("the server has exited")
  })
}

test "refuses a missing process and wrong options" with scenarios {
  with_server(() => {
    expect run_command("record 10 11") == CommandResult {
      exit_code: 1,
      stderr: "reqcost: there's no process 11 that this user can see\n",
    }

    for arguments in ["record", "record 0", "record 10 --every 1ms", "record 10 --for 0s"] {
      expect run_command(arguments).exit_code == 2
    }
  })
}
