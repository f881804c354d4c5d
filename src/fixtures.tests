// Helpers that several modules' tests share.
import random { Rng }
import ./kind_rules { Rules }
import ./observations { Kind, Observations }
import ./request_log { RequestLog }
import ./samples { Sample, Worker }
import ./soft_starts { SoftCount }
import ./spans { Span }
import ./stretches { Stretch }
import ./windows { Timeline }

// The text of /proc/PID/stat for a process that has used `ticks` of user time.
pub fn stat_text(
  pid: Int,
  parent: Int,
  ticks: Int,
  started: Int = 0,
  state: Str = "S",
  ignored_signals: u32 = 0,
) -> Text {
  "{pid} (server) {state} {parent} 1 1 0 -1 0 0 0 0 0 {ticks} 0 0 0 20 0 1 0 {started} 0 0"
    + " 18446744073709551615 0 0 0 0 0 0 0 {ignored_signals} 0 0 0 0 17\n"
}

// Tests give their times as offsets from 1970.
pub fn span(start: Duration, end: Duration) -> Span {
  Span { start: Moment.epoch() + start, end: Moment.epoch() + end }
}

pub fn log_of(text: Str, take rules: Rules? = none) -> RequestLog {
  var log = RequestLog(rules: rules)
  for line in text.lines() { log.add_line(line) }
  log
}

pub fn rules_of(text: Str) -> Rules {
  var rules = Rules()
  for line in text.lines() { rules.add_line(line) }
  rules
}

pub fn worker(pid: Int, cpu: Duration) -> Worker { Worker { pid, started: 0s, cpu } }

pub fn sample(at: Duration, take workers: List<Worker>) -> Sample {
  Sample { at: Moment.epoch() + at, uptime: at, workers }
}

// Windows of one second each, from 1970 on.
pub fn idle_timeline(window_count: Size) -> Timeline {
  Timeline(List.filled_by(window_count + 1, i => sample(1s * i, [])))
}

pub fn is_near(actual: F64, expected: F64) -> Bool { (actual - expected).abs() <= 1e-6 }

// Numbers of requests for 40 windows. They add up to 400.
pub fn traffic(seed: Int) -> List<F64> {
  var counts = List.filled_by(40, i => F64(i % 5 * 5)), rng = random.new(seed)
  rng.shuffle(edit counts)
  counts
}

pub fn sum_of_traffic(a: [F64], b: [F64]) -> List<F64> { List.filled_by(a.size, i => a[i] + b[i]) }

// Counts that vary about as much as random arrivals do.
pub fn arrivals(edit rng: Rng, rate: F64, window_count: Size = 100) -> List<F64> {
  List.filled_by(window_count, _ => max(rate + rate.sqrt() * rng.normal(), 0.0).round())
}

// Drops each request with this chance.
pub fn thinned(edit rng: Rng, counts: [F64], loss: F64) -> List<F64> {
  counts.map(count => {
    var kept = 0.0
    for _ in 0..count.to_int_clamped(0, 100) {
      if not rng.chance(loss) { kept += 1.0 }
    }

    kept
  })
}

// Kinds whose requests are each within one window of a second, on a server that does no work. With
// no kinds, there are as many windows as `traffic` has.
pub fn observations_of(counts_by_kind: [List<F64>]) -> Observations {
  window_count = counts_by_kind.first()?.size else 40
  Observations {
    seconds: List.filled(window_count, 1.0),
    cpu_seconds: List.filled(window_count, 0.0),
    kinds: counts_by_kind.map(counts => brief_kind(counts)),
    stretches: [Stretch { first: 0, last: window_count - 1 }],
  }
}

fn brief_kind(counts: [F64]) -> Kind {
  starts = counts.map(count => u32(count.to_int() else panic("a count is finite")))
  soft_starts = counts.map(count => SoftCount { amount: F32(count) })
  request_count = starts.sum(count => Int(count))
  Kind { name: "", counts, starts, soft_starts, request_count, mean_seconds: 0.01 }
}

// A server that idles at 0.05 cores. Each kind has a name, a cost in seconds and its counts.
pub fn exact_server(kinds: [(Str, F64, List<F64>)]) -> Observations {
  var seen = observations_of(kinds.map(((_, _, counts)) => counts))
  seen.cpu_seconds = List.filled(40, 0.05)
  for kind, (name, cost, counts) in kinds {
    seen.kinds[kind].name = name
    for i, count in counts { seen.cpu_seconds[i] += cost * count }
  }

  seen
}
