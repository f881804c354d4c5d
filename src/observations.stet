// Lines up the requests and the processor time of each window that wasn't excluded. The fit sees
// nothing else.
import math
import ./request_log { Request, RequestLog }
import ./shares { Tally, one_request, share_in }
import ./soft_starts { SoftCount, add_soft_start }
import ./spans { Span }
import ./stretches { Stretch, are_stretches_of, long_windows_of, stretches_of }
import ./used_time { UsedTime }
import ./windows { Timeline }

// With no more windows than costs, any data fit perfectly. The rest show how uncertain that is.
const spare_windows = 5

pub data Kind {
  name: Text,
  counts: List<F64>,             // Each request is spread over the windows that it spans.
  starts: List<u32>,             // Each request is in the window where it began.
  soft_starts: List<SoftCount>,  // Each start is divided between the two nearest windows.
  request_count: Size,           // This many reach a used window.
  mean_seconds: F64,             // Their mean length, with each taken whole.
}

pub fn Kind.total(self) -> F64 { math.sum(@counts) }

pub fn Kind.starts_in(self, stretch: Stretch) -> Int {
  @starts[stretch.first..stretch.last + 1].sum(count => Int(count))
}

// Each list of seconds has a number for each window that's used.
pub data Observations {
  seconds: List<F64>,
  cpu_seconds: List<F64>,
  kinds: List<Kind>,
  stretches: List<Stretch>,
  long_windows: List<Int> = [],  // Their positions. There's one between two recordings in a file.
  unmeasured: List<Text> = [],   // These are in the log, but in none of those windows.
}

pub fn Observations.total_seconds(self) -> F64 { math.sum(@seconds) }

pub fn Observations.mean_window_seconds(self) -> F64 {
  mean_seconds_of(math.sum_of(@seconds, seconds => (1e6 * seconds).round()), @seconds.size)
}

// Whole microseconds add up exactly, so rounding can't part two means that are equal.
fn mean_seconds_of(total_micros: F64, count: Size) -> F64 { total_micros / F64(count) / 1e6 }

pub fn Observations.mean_load(self) -> F64 { math.sum(@cpu_seconds) / @total_seconds() }

pub fn Observations.peak_load(self) -> F64 {
  var peak = 0.0
  for i, cpu in @cpu_seconds { peak = max(peak, cpu / @seconds[i]) }
  peak
}

pub data TooFewWindows { usable: Int, needed: Int, kind_count: Int }

TooFewWindows is Shown {
  fn text(self) -> LogLine {
    "too few usable windows: have {@usable}, need {@needed} (kinds of request: {@kind_count})"
  }
}

pub fn Observations.new(timeline: Timeline, log: RequestLog) -> Observations {
  // It isn't refused if it has six more windows than the log has kinds.
  claim if timeline.used_windows().size >= log.kind_names().size + 6 { succeeds }

  // The fit gets the used windows and no others, each with its own length and processor time.
  claim if succeeds {
    spec windows = timeline.used_windows()
    result.seconds.size == windows.size
      and result.cpu_seconds.size == windows.size
      and result.long_windows == long_windows_of(result.seconds)
      and are_stretches_of(result.stretches, windows, result.long_windows)
      and every i, window in windows {
        identical(
          result.seconds[i],
          (timeline.edges[window + 1] - timeline.edges[window]).float_seconds(),
        )
          and timeline.readings[window] is :cpu(time)
          and identical(result.cpu_seconds[i], time.float_seconds())
      }
  }

  // A kind's numbers in each of those windows come from its own requests there, and from them all.
  claim if succeeds {
    every kind in result.kinds { is_measured_from(kind, log, timeline) }
  }

  // Each kind in the log is listed once, and is measured if it has a share in a used window.
  claim if succeeds {
    every name: Text {
      result.kinds.count(kind => kind.name == name) + result.unmeasured.count_of(name)
        == log.kind_names().count_of(name)
    }
  }

  claim if succeeds {
    every number, name in log.kind_names() {
      if occurs(requests_of(number, log), timeline) {
        any kind in result.kinds { kind.name == name }
      }
    }
  }

  var used = List<Int>(), seconds = List<F64>(), cpu_seconds = List<F64>()
  for index, reading in timeline.readings {
    :cpu(time) = reading else continue
    used.push(index)
    seconds.push(timeline.window(index).length().float_seconds())
    cpu_seconds.push(time.float_seconds())
  }

  covered = UsedTime(timeline)
  by_kind = requests_by_kind(log, covered)
  proof pigeonhole_in_range(by_kind.keys(), kind => kind, 0, log.kind_names().size)
  needed = by_kind.size + 1 + spare_windows
  if used.size < needed {
    fail TooFewWindows { usable: used.size, needed, kind_count: by_kind.size }
  }

  long_windows = long_windows_of(seconds)
  stretches = stretches_of(used, long_windows)
  names = log.kind_names()
  var kinds = List<Kind>(), unmeasured = List<Text>()
  for number, name in names {
    invariant every kind in kinds { is_measured_from(kind, log, timeline) }

    invariant every other: Text {
      kinds.count(kind => kind.name == other) + unmeasured.count_of(other)
        == names[..number].count_of(other)
    }

    requests = by_kind.get(number) else []
    proof unused_requests_add_nothing(requests, number, log, timeline, covered)
    if measure(name, requests, timeline, used, stretches) is some(kind) {
      kinds.push(kind)
    } else {
      unmeasured.push(name)
    }
  }

  kinds.sort_by(kind => kind.name[..])
  unmeasured.sort()
  Observations { seconds, cpu_seconds, kinds, stretches, long_windows, unmeasured }
}

// Leaves out the requests that have no kind, or reach no used window.
fn requests_by_kind(log: RequestLog, used: UsedTime) -> Map<Int, List<Request>> {
  claim every kind, _ in result {
    any request in log.requests { request.kind == kind }
  }

  claim every kind: Int {
    (result.get(kind) else [])
      == log.requests.filter(request => request.kind == kind and used.touches(request.span))
  }

  var by_kind = Map<Int, List<Request>>()
  for request in log.requests {
    kind = request.kind else continue
    if used.is_reached_by(request.span) { by_kind.get_or_insert(kind, []).push(request) }
  }

  by_kind
}

// Returns none if no used window has a share of the requests.
fn measure(
  name: Str,
  requests: [Request],
  timeline: Timeline,
  used: [Int],
  stretches: [Stretch],
) -> Kind? {
  proved require used == timeline.used_windows()
  claim (result is not none) == occurs(requests, timeline)
  claim if result is some(kind) {
    kind.name == name and has_counts_of(kind, requests, timeline)
  }

  if requests.is_empty() { return none }

  var tally = Tally(timeline), starts = List.filled(timeline.readings.size, u32(0))
  var soft_starts = List.filled(used.size, SoftCount {})
  for done, request in requests {
    invariant tally.by_window.size == timeline.readings.size, starts.size == timeline.readings.size
    invariant every i in 0..starts.size {
      tally.by_window[i] == total_share(timeline.window(i), requests[..done])
    }

    invariant every i in 0..starts.size {
      starts[i] == start_count(timeline.window(i), requests[..done])
    }

    tally.add(request.span, timeline)
    window = timeline.window_at(request.span.start) else continue
    starts[window] += 1
    fraction = timeline.window(window).fraction_before(request.span.start)
    add_soft_start(edit soft_starts, window, fraction, used, stretches)
  }

  if used.all(window => tally.by_window[window] == 0) { return none }

  total_micros = math.sum_of(requests, request => F64(request.span.length().micros()))
  Kind {
    name,
    counts: used.map(window => F64(tally.by_window[window]) / F64(one_request)),
    starts: used.map(window => starts[window]),
    soft_starts,
    request_count: requests.size,
    mean_seconds: mean_seconds_of(total_micros, requests.size),
  }
}

spec fn has_counts_of(kind: Kind, requests: [Request], timeline: Timeline) -> Bool {
  used = timeline.used_windows()
  kind.counts.size == used.size and kind.starts.size == used.size and every i, window in used {
    Int.of(total_share(timeline.window(window), requests)) is some(total)
      and identical(kind.counts[i], F64(total) / F64(one_request))
      and kind.starts[i] == start_count(timeline.window(window), requests)
  }
}

spec fn total_share(window: Span, requests: [Request]) -> Int {
  requests.sum(request => share_in(window, request.span))
}

spec fn start_count(window: Span, requests: [Request]) -> Int {
  requests.count(request => window.start <= request.span.start < window.end)
}

spec fn requests_of(kind: Int, log: RequestLog) -> [Request] {
  log.requests.filter(request => request.kind == kind)
}

spec fn occurs(requests: [Request], timeline: Timeline) -> Bool {
  any window in timeline.used_windows() { total_share(timeline.window(window), requests) > 0 }
}

spec fn is_measured_from(kind: Kind, log: RequestLog, timeline: Timeline) -> Bool {
  any number, name in log.kind_names() {
    name == kind.name
      and occurs(requests_of(number, log), timeline)
      and has_counts_of(kind, requests_of(number, log), timeline)
  }
}

proof fn unused_requests_add_nothing(
  kept: [Request],
  kind: Int,
  log: RequestLog,
  timeline: Timeline,
  used: UsedTime,
) {
  require used.covers_used_windows(timeline)
  require kept
    == log.requests.filter(request => request.kind == kind and used.touches(request.span))

  claim every window in timeline.used_windows() {
    total_share(timeline.window(window), kept)
        == total_share(timeline.window(window), requests_of(kind, log))
      and start_count(timeline.window(window), kept)
        == start_count(timeline.window(window), requests_of(kind, log))
  }
}
