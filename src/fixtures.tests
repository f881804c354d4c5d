// Helpers that several modules' tests share.
import random
import ./kind_rules { Rules }
import ./observations { Kind, Observations, SoftCount, Stretch }
import ./request_log { RequestLog }
import ./samples { Sample, Worker }
import ./spans { Span }
import ./windows { Timeline }

// The text of /proc/PID/stat for a process that has used `ticks` of user time.
pub fn stat_text(
  pid: Int,
  parent: Int,
  ticks: Int,
  started: Int = 0,
  state: Str = "S",
  ignored_signals: u32 = 0,
) -> Text {
  "{pid} (server) {state} {parent} 1 1 0 -1 0 0 0 0 0 {ticks} 0 0 0 20 0 1 0 {started} 0 0"
    + " 18446744073709551615 0 0 0 0 0 0 0 {ignored_signals} 0 0 0 0 17\n"
}

// Tests give their times as offsets from 1970.
pub fn span(start: Duration, end: Duration) -> Span {
  Span { start: Moment.epoch() + start, end: Moment.epoch() + end }
}

pub fn log_of(text: Str, take rules: Rules? = none) -> RequestLog {
  var log = RequestLog(rules: rules)
  for line in text.lines() { log.add_line(line) }
  log
}

pub fn rules_of(text: Str) -> Rules {
  var rules = Rules()
  for line in text.lines() { rules.add_line(line) }
  rules
}

pub fn worker(pid: Int, cpu: Duration) -> Worker { Worker { pid, started: 0s, cpu } }

pub fn sample(at: Duration, take workers: List<Worker>) -> Sample {
  Sample { at: Moment.epoch() + at, uptime: at, workers }
}

// Windows of one second each, from 1970 on.
pub fn idle_timeline(window_count: Size) -> Timeline {
  Timeline(List.filled_by(window_count + 1, i => sample(1s * i, [])))
}

pub fn is_near(actual: F64, expected: F64) -> Bool { (actual - expected).abs() <= 1e-6 }

// Numbers of requests for 40 windows. They add up to 400.
pub fn traffic(seed: Int) -> List<F64> {
  var counts = List.filled_by(40, i => F64(i % 5 * 5)), rng = random.new(seed)
  rng.shuffle(edit counts)
  counts
}

pub fn sum_of_traffic(a: [F64], b: [F64]) -> List<F64> { List.filled_by(a.size, i => a[i] + b[i]) }

// A kind whose requests are each within one window.
pub fn brief_kind(name: Str, counts: [F64]) -> Kind {
  starts = counts.map(count => u32(count.to_int() else panic("a count is finite")))
  soft_starts = counts.map(count => SoftCount { amount: F32(count) })
  Kind { name, counts, starts, soft_starts, mean_seconds: 0.01 }
}

// A server that idles at 0.05 cores. Each kind has a name, a cost in seconds and its counts.
pub fn exact_server(kinds: [(Str, F64, List<F64>)]) -> Observations {
  var cpu_seconds = List.filled(40, 0.05)
  for (_, cost, counts) in kinds {
    for i, count in counts { cpu_seconds[i] += cost * count }
  }

  Observations {
    seconds: List.filled(40, 1.0),
    cpu_seconds,
    kinds: kinds.map(((name, _, counts)) => brief_kind(name, counts)),
    stretches: [Stretch { first: 0, last: 39 }],
  }
}
