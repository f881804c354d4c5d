// Helpers that several modules' tests share.
import ./request_log { RequestLog }
import ./samples { Sample, Worker }
import ./spans { Span }
import ./windows { Timeline }

// The text of /proc/PID/stat for a process that has used `ticks` of user time.
pub fn stat_text(pid: Int, parent: Int, ticks: Int, started: Int = 0, state: Str = "S") -> Text {
  "{pid} (server) {state} {parent} 1 1 0 -1 0 0 0 0 0 {ticks} 0 0 0 20 0 1 0 {started} 0 0\n"
}

// Tests give their times as offsets from 1970.
pub fn span(start: Duration, end: Duration) -> Span {
  Span { start: Moment.epoch() + start, end: Moment.epoch() + end }
}

pub fn log_of(text: Str) -> RequestLog {
  var log = RequestLog()
  for line in text.lines() { log.add_line(line) }
  log
}

pub fn worker(pid: Int, cpu: Duration) -> Worker { Worker { pid, started: 0s, cpu } }

pub fn sample(at: Duration, take workers: List<Worker>) -> Sample {
  Sample { at: Moment.epoch() + at, uptime: at, workers }
}

// Windows of one second each, from 1970 on.
pub fn idle_timeline(window_count: Size) -> Timeline {
  Timeline(List.filled_by(window_count + 1, i => sample(1s * i, [])))
}

pub fn is_near(actual: F64, expected: F64) -> Bool { (actual - expected).abs() <= 1e-6 }
