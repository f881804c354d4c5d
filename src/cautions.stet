// Decides when a report has to warn that its figures may be wrong. The wording is in report.stet.
//
// These rules may look at the whole log and at excluded windows, so the fit mustn't use them.
import ./model { Model }
import ./observations { Observations }
import ./request_log { RequestLog }
import ./shares { one_request, share_during }
import ./spans { Span }
import ./used_time { UsedTime }
import ./windows { Timeline }

// A busier kind's rate over the whole recording exceeds its measured one by more than both of
// these.
const min_excess_percent = 10
const min_excess_requests = 10

// A kind is slow if more than this fraction of its requests are longer than half a window.
const max_long_fraction = 0.1

// A fit is poor if the requests explain less than this fraction of the load's variance.
const min_explained = 0.5

// A log in whole seconds needs windows of 20 seconds, which a late sample may shorten a little.
const min_coarse_window = 19.5s

// What has to be said below the table of costs.
pub data Cautions {
  busier_kinds: Map<Text, F64> = Map(),  // Each has its rate over the whole recording.
  slow_kinds: List<Text> = [],
  is_fit_poor: Bool = false,
}

// `seen` has to come from this timeline and this log.
pub fn Cautions.new(
  model: Model,
  seen: Observations,
  timeline: Timeline,
  log: RequestLog,
) -> Cautions {
  used = UsedTime(timeline)
  Cautions {
    busier_kinds: busier_kinds(timeline.span(), used, log),
    slow_kinds: slow_kinds(seen, used, log),
    is_fit_poor: model.explained < min_explained,
  }
}

// An amount in all the windows, and in just the used ones.
data Totals { overall: Int = 0, used: Int = 0 }

// Finds the kinds whose measured rates are too low, because the excluded windows were their busy
// ones.
fn busier_kinds(recording: Span, used: UsedTime, log: RequestLog) -> Map<Text, F64> {
  names = log.kind_names()
  var by_kind = List.filled(names.size, Totals {})
  for request in log.requests {
    kind = request.kind else continue
    by_kind[kind].overall += share_during(recording, request.span)
    by_kind[kind].used += used.share_of(request.span)
  }

  micros = Totals { overall: recording.length().micros(), used: used.micros() }
  seconds = recording.length().float_seconds()
  var rates = Map<Text, F64>()
  for kind, totals in by_kind {
    if is_busier(totals, micros) {
      rates[names[kind]] = F64(totals.overall) / F64(one_request) / seconds
    }
  }

  rates
}

// Both rates are multiplied by both lengths, so that rounding can't break a tie.
fn is_busier(requests: Totals, micros: Totals) -> Bool {
  measured = i128(requests.used) * i128(micros.overall)
  excess = i128(requests.overall) * i128(micros.used) - measured
  excess > measured * min_excess_percent / 100
    and excess > i128(micros.used) * min_excess_requests * one_request
}

// A request's work is taken to be spread evenly over its length, which matters more if it's long.
// A queue makes some requests long, though their mean may stay short.
fn slow_kinds(seen: Observations, used: UsedTime, log: RequestLog) -> List<Text> {
  half_window = seen.mean_window_seconds() / 2.0
  names = log.kind_names()
  var long_counts = List.filled(names.size, 0)
  for request in log.requests {
    number = request.kind else continue
    if request.span.length().float_seconds() > half_window and used.is_reached_by(request.span) {
      long_counts[number] += 1
    }
  }

  positions = Map.of_pairs(List.filled_by(seen.kinds.size, i => (seen.kinds[i].name, i)))
  var slow = List<Text>()
  for number, name in names {
    kind = seen.kinds[positions.get(name) else continue]
    long_fraction = F64(long_counts[number]) / F64(kind.request_count)
    if kind.mean_seconds > half_window or long_fraction > max_long_fraction { slow.push(name) }
  }

  slow
}

// A time that's cut to a whole second can put its request in the wrong window.
pub fn is_too_coarse(log: RequestLog, timeline: Timeline) -> Bool {
  var has_requests = false, are_starts_whole = true, are_ends_whole = true
  for request in log.requests {
    if not request.ends_during(timeline.span()) { continue }
    has_requests = true
    if not is_whole_second(request.span.start) { are_starts_whole = false }
    if not is_whole_second(request.span.end) { are_ends_whole = false }
    if not are_starts_whole and not are_ends_whole { return false }
  }

  lengths = List.filled_by(timeline.readings.size, i => timeline.window(i).length())
  has_requests and 2 * lengths.count(length => length < min_coarse_window) > lengths.size
}

fn is_whole_second(moment: Moment) -> Bool { moment.micros() % 1_000_000 == 0 }

// Nothing was measured above the busiest window's load.
pub fn is_beyond_peak(cores: F64, seen: Observations) -> Bool { cores > seen.peak_load() }
