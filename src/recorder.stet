// Samples a running server at a regular interval.
import io
import tasks
import unix { Process }
import ./procfs
import ./samples { Pid, Sample, Worker }

pub data NoSuchProcess { pid: Pid }

NoSuchProcess is Shown {
  fn text(self) -> LogLine { "there's no process {@pid} that this user can see" }
}

fn find_workers(pids: [Pid]) -> List<Worker> {
  running = procfs.list_processes().map(process => process.worker)
  pids.map(pid => running.first_where(worker => worker.pid == pid) else fail NoSuchProcess { pid })
}

fn sample_now(take workers: List<Worker>) -> Sample {
  Sample { at: Clock.now(), uptime: 1us * (Process.read_clock(:since_boot) / 1000), workers }
}

fn warn_of_lost_children(pid: Pid) {
  Log.line(
    "reqcost: process {pid} ignores SIGCHLD, so the work of any short-lived children isn't counted"
  )
}

// Samples are due at whole intervals from the start. One that's early or late stands for the
// nearest of those, so that the next doesn't follow at once and make a window of nothing but noise.
fn nearest_due_time(elapsed: Duration, interval: Duration) -> Duration {
  require interval > 0s

  (elapsed + interval / 2).round_down(interval)
}

expect [999ms, 1001ms, 7900ms].map(elapsed => nearest_due_time(elapsed, 1s)) == [1s, 1s, 8s]

// Prints samples until `length` has passed, the server has exited or the task is canceled.
pub fn record(pids: [Pid], interval: Duration, length: Duration?) {
  require interval > 0s

  var workers = find_workers(pids), has_warned = false
  began = Clock.monotonic()
  loop {
    processes = procfs.read_workers(workers, recorder: Process.pid())
    sample = sample_now(processes.map(process => process.worker))
    io.write_stdout(sample.line())
    if not has_warned
        and processes.first_where(process => process.ignores_children) is some(parent) {
      warn_of_lost_children(parent.worker.pid)
      has_warned = true
    }

    workers = sample.workers
    if workers.all(worker => worker.is_zombie) {
      return Log.line("reqcost: the server has exited, so the recording ends here")
    }

    elapsed = Clock.monotonic() - began
    due = nearest_due_time(elapsed, interval)
    if length is some(limit) and due >= limit { return }
    if tasks.sleep(due + interval - elapsed) != :woke { return }
  }
}
