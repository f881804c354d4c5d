// Finds the kinds whose measured rates are too low, because the excluded windows were their busy
// ones. This is kept apart from the observations, so that the fit sees nothing of those windows.
import ./request_log { RequestLog }
import ./shares { one_request, share_during }
import ./used_time { UsedTime }
import ./windows { Timeline }

// The rate over the whole recording has to exceed the measured one by more than both of these.
const min_excess_percent = 10
const min_excess_requests = 10

// An amount in all the windows, and in just the used ones.
data Totals { whole: Int = 0, used: Int = 0 }

// Returns each such kind's requests a second over the whole recording.
pub fn overall_rates(timeline: Timeline, log: RequestLog) -> Map<Text, F64> {
  recording = timeline.span()
  used = UsedTime(timeline)
  names = log.kind_names()
  var by_kind = List.filled(names.size, Totals {})
  for request in log.requests {
    kind = request.kind else continue
    by_kind[kind].whole += share_during(recording, request.span)
    by_kind[kind].used += used.share_of(request.span)
  }

  micros = Totals { whole: recording.length().micros(), used: used.micros() }

  var rates = Map<Text, F64>()
  for kind, totals in by_kind {
    if is_busier(totals, micros) {
      rates[names[kind]] = F64(totals.whole) / F64(one_request) / recording.length().float_seconds()
    }
  }

  rates
}

// Both rates are multiplied by both lengths, so that rounding can't break a tie.
fn is_busier(requests: Totals, micros: Totals) -> Bool {
  measured = i128(requests.used) * i128(micros.whole)
  excess = i128(requests.whole) * i128(micros.used) - measured
  excess > measured * min_excess_percent / 100
    and excess > i128(micros.used) * min_excess_requests * one_request
}
