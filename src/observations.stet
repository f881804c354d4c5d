// Lines up the requests and the processor time of each window that wasn't excluded. The fit sees
// nothing else.
import math
import ./request_log { Request, RequestLog }
import ./shares { Tally, one_request }
import ./spans { Span }
import ./windows { Timeline }

// With no more windows than costs, any data fit perfectly. The rest show how uncertain that is.
const spare_windows = 5

pub data Kind {
  name: Text,
  counts: List<F64>,  // Each request is spread over the windows that it spans.
  starts: List<u32>,  // Each request is in the window where it began.
  mean_seconds: F64,
}

pub fn Kind.total(self) -> F64 { math.sum(@counts) }

// Used windows with no excluded one between them. These are positions among the used windows.
pub data Stretch { first: Size, last: Size } where first <= last

pub fn Stretch.size(self) -> Int { @last - @first + 1 }

pub fn Kind.starts_in(self, stretch: Stretch) -> Int {
  @starts[stretch.first..stretch.last + 1].sum(count => Int(count))
}

// Each list of numbers has one for each window that's used.
pub data Observations {
  seconds: List<F64>,
  cpu_seconds: List<F64>,
  kinds: List<Kind>,
  stretches: List<Stretch>,
  unmeasured: List<Text> = [],  // These are in the log, but in none of those windows.
}

pub fn Observations.total_seconds(self) -> F64 { math.sum(@seconds) }

pub fn Observations.window_seconds(self) -> F64 { @total_seconds() / F64(@seconds.size) }

pub fn Observations.mean_load(self) -> F64 { math.sum(@cpu_seconds) / @total_seconds() }

pub fn Observations.peak_load(self) -> F64 {
  var peak = 0.0
  for i, cpu in @cpu_seconds { peak = max(peak, cpu / @seconds[i]) }
  peak
}

pub data TooFewWindows { usable: Int, needed: Int, kind_count: Int }

TooFewWindows is Shown {
  fn text(self) -> LogLine {
    "too few usable windows: have {@usable}, need {@needed} (kinds of request: {@kind_count})"
  }
}

pub fn Observations.new(timeline: Timeline, log: RequestLog) -> Observations {
  // The fit gets the used windows and no others, each with its own length and processor time.
  claim if succeeds {
    spec windows = timeline.used_windows()
    result.seconds.size == windows.size
      and result.cpu_seconds.size == windows.size
      and are_stretches_of(result.stretches, windows)
      and every i, window in windows {
        identical(
          result.seconds[i],
          (timeline.edges[window + 1] - timeline.edges[window]).float_seconds(),
        )
          and timeline.readings[window] is :cpu(time)
          and identical(result.cpu_seconds[i], time.float_seconds())
      }
  }

  var used = List<Int>()
  var seen = Observations { seconds: [], cpu_seconds: [], kinds: [], stretches: [] }
  for index, reading in timeline.readings {
    invariant used == range_list(0, index).filter(window => timeline.readings[window] is :cpu(_))

    :cpu(time) = reading else continue
    used.push(index)
    seen.seconds.push(timeline.window(index).length().float_seconds())
    seen.cpu_seconds.push(time.float_seconds())
  }

  seen.stretches = stretches_of(used)
  by_kind = requests_by_kind(timeline, log)
  needed = by_kind.size + 1 + spare_windows
  if used.size < needed {
    fail TooFewWindows { usable: used.size, needed, kind_count: by_kind.size }
  }

  used_times = seen.stretches.map(stretch => Span {
    start: timeline.window(used[stretch.first]).start,
    end: timeline.window(used[stretch.last]).end,
  })

  for number, name in log.kind_names() {
    kind = by_kind.get(number).map(requests => {
      measure(name, requests.filter(request => reaches(request.span, used_times)), timeline, used)
    })

    if kind is some(found) and found.total() > 0.0 {
      seen.kinds.push(found)
    } else {
      seen.unmeasured.push(name)
    }
  }

  seen.kinds.sort_by(kind => kind.name[..])
  seen.unmeasured.sort()
  seen
}

fn stretches_of(used: [Int]) -> List<Stretch> {
  claim are_stretches_of(result, used)

  var stretches = List<Stretch>()
  for i, window in used {
    invariant are_stretches_of(stretches, used[..i])

    if i > 0 and used[i - 1] + 1 == window {
      stretches[stretches.size - 1].last = i
    } else {
      stretches.push(Stretch { first: i, last: i })
    }
  }

  stretches
}

// A log may cover far more than the recording, so this leaves out the rest.
fn requests_by_kind(timeline: Timeline, log: RequestLog) -> Map<Int, List<Request>> {
  recording = timeline.span()
  var by_kind = Map<Int, List<Request>>()
  for request in log.requests {
    if recording.start <= request.span.end and request.span.start < recording.end {
      by_kind.get_or_insert(request.kind, []).push(request)
    }
  }

  by_kind
}

// Says whether any share of the request is in one of the spans, which are in order.
fn reaches(request: Span, spans: [Span]) -> Bool {
  next = spans.get(spans.partition_point(span => span.end <= request.start)) else return false
  next.start <= request.start or next.start < request.end
}

fn measure(name: Str, requests: [Request], timeline: Timeline, used: [Int]) -> Kind {
  var tally = Tally(timeline), starts = List.filled(timeline.readings.size, u32(0))
  for request in requests {
    tally.add(request.span, timeline)
    if timeline.window_at(request.span.start) is some(window) { starts[window] += 1 }
  }

  total_seconds = math.sum_of(requests, request => request.span.length().float_seconds())
  Kind {
    name,
    counts: used.map(window => F64(tally.by_window[window]) / F64(one_request)),
    starts: used.map(window => starts[window]),
    mean_seconds: total_seconds / F64(requests.size),
  }
}

// The stretches follow one another through the used windows, and part just where one is skipped.
spec fn are_stretches_of(stretches: [Stretch], used: [Int]) -> Bool {
  (stretches.first()?.first else 0) == 0
    and (if stretches.last() is some(final) { final.last + 1 } else { 0 }) == used.size
    and every k, stretch in stretches {
      stretch.last < used.size
        and (every i in stretch.first..stretch.last { used[i] + 1 == used[i + 1] })
        and if k > 0 {
          stretch.first == stretches[k - 1].last + 1
            and used[stretch.first - 1] + 1 != used[stretch.first]
        }
    }
}
