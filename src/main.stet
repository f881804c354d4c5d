// The command line of reqcost.
import cli
import io
import sockets
import ./recorder
import ./samples { Pid }

// Works out the processor cost of each kind of request that a server handles.
type Command =
  | record(pids: Pids, Record)  // print samples of these processes and their descendants

type Pids = List<Pid> where it.size > 0
type Interval = Duration where it >= 10ms, "has to be at least 10ms, which /proc counts in"
type Length = Duration where it > 0s, "has to be more than 0s"

data Record {
  interval: Interval = 1s,  // the length of a window
  length: Length?,          // how long to record (until Ctrl-C by default)
}

Command is cli.Cli
Record is cli.Cli { interval as "--every TIME", length as "--for TIME" }

fn run(command: Command) {
  match command {
    :record(pids, options) => sockets.receive_signals([:int, :term], signals => {
      recorder.record(pids, options.interval, options.length, signals)
    })
  }
}

fn main() -> u8 {
  command = cli.read<Command>("reqcost") catch e { return cli.report(e) }
  run(command) catch e { return io.report(1, "reqcost: {e}") }
  0
}
