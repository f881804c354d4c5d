// Samples a running server at a regular interval.
import io
import sockets
import unix { Process }
import ./procfs
import ./samples { Pid, Sample, Worker }

pub data NoSuchProcess { pid: Pid }

NoSuchProcess is Shown {
  fn text(self) -> LogLine { "there's no process {@pid} that this user can see" }
}

fn find_workers(pids: [Pid]) -> List<Worker> {
  running = procfs.list_processes().map(process => process.worker)
  pids.map(pid => running.first_where(worker => worker.pid == pid) else fail NoSuchProcess { pid })
}

fn take_sample(known: [Worker]) -> Sample {
  workers = procfs.read_workers(known, recorder: Process.pid())
  Sample { at: Clock.now(), uptime: 1us * (Process.read_clock(:since_boot) / 1000), workers }
}

// Samples are due at whole intervals from the start, so a late one neither delays the rest nor
// causes a burst of them.
fn time_to_next_sample(elapsed: Duration, interval: Duration) -> Duration {
  require interval > 0s

  elapsed.round_down(interval) + interval - elapsed
}

// Prints samples until `length` has passed, the server has exited or a signal arrives.
pub fn record(pids: [Pid], interval: Duration, length: Duration?, signals: sockets.SignalQueue) {
  require interval > 0s

  var workers = find_workers(pids)
  began = Clock.monotonic()
  loop {
    sample = take_sample(workers)
    io.write_stdout(sample.line())
    workers = sample.workers
    if workers.all(worker => worker.is_zombie) {
      return Log.line("reqcost: the server has exited, so the recording ends here")
    }

    elapsed = Clock.monotonic() - began
    if length is some(limit) and elapsed >= limit { return }
    if signals.next(wait: time_to_next_sample(elapsed, interval)) is not none { return }
  }
}
