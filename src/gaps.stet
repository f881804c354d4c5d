// Finds the times for which the log may be missing requests. A server writes a request's line as
// it ends, so lines are missing by their end times.
import sorted
import ./request_log { DamagedLine, Request, RequestLog }
import ./spans { Span }

// Requests that arrive at random leave a silence of 20 mean spacings once in 500 million.
const spacings_in_a_gap = 20

// Even a very busy server may pause for this long, as for garbage collection.
const shortest_gap = 2s

// How long before a gap its lost requests may have begun.
type Reach = Duration where it >= 0s

pub fn default_max_silence(log: RequestLog, recording: Span) -> Duration {
  ends = sorted_ends(logged_during(recording, log))
  if ends.size < 3 { return shortest_gap }  // A lone silence has no other to be judged by.

  // Lulls raise the mean, as they should. But so do gaps, and a long one would hide the others.
  mean_spacing = min(recording.length() / (ends.size + 1), usual_spacing(ends) * 2)
  max(shortest_gap, (mean_spacing * spacings_in_a_gap).round_up(1s))
}

// Returns the mean time between lines, without the longest hundredth.
fn usual_spacing(ends: [Moment]) -> Duration {
  require ends.size >= 3

  var spacings = List.filled_by(ends.size - 1, i => ends[i + 1] - ends[i])
  kept = spacings.size * 99 / 100
  sorted.select_nth(edit spacings, kept, (a, b) => a < b)
  1us * spacings[..kept].sum(spacing => spacing.micros()) / kept
}

fn logged_during(recording: Span, log: RequestLog) -> List<Request> {
  log.requests.filter(request => request.ends_during(recording))
}

pub fn find(log: RequestLog, recording: Span, max_silence: Duration) -> List<Span> {
  require max_silence > 0s

  claim if log.requests.is_empty() { result == [recording] }

  // Every time that wasn't logged is in a gap, which reaches back by a slow request's length.
  claim every span: Span {
    if is_unlogged(span, log, recording, max_silence) {
      any gap in result { reaches_back(gap, span, reach_during(recording, log)) }
    }
  }

  // There are no other gaps.
  claim if not log.requests.is_empty() {
    every gap in result {
      any span: Span {
        is_unlogged(span, log, recording, max_silence)
          and reaches_back(gap, span, reach_during(recording, log))
      }
    }
  }

  if log.requests.is_empty() { return [recording] }

  unlogged = silences(log.requests, recording, max_silence)
    + log.damaged_lines.map(line => between_neighbors(line, log.requests))
  prove every span in unlogged { is_unlogged(span, log, recording, max_silence) }

  // A request whose line is missing was already running before the gap began.
  reach = reach_during(recording, log)
  unlogged.map(span => Span { start: span.start - reach, end: span.end })
}

fn silences(requests: [Request], recording: Span, max_silence: Duration) -> List<Span> {
  require requests.size > 0, max_silence > 0s

  claim every span in result {
    is_beyond_log(span, requests, recording) or is_long_silence(span, requests, max_silence)
  }

  claim every span: Span {
    if is_beyond_log(span, requests, recording) { result.has(span) }
  }

  claim every span: Span {
    if is_long_silence(span, requests, max_silence) { result.has(span) }
  }

  ends = sorted_ends(requests)

  // Nothing says that the log was being kept before its first line, or after its last.
  first = ends[0]
  last = ends[ends.size - 1]
  var found: List<Span> = [
    Span { start: min(recording.start, first), end: first },
    Span { start: last, end: max(recording.end, last) },
  ]

  for i in 1..ends.size {
    invariant every span: Span {
      if is_long_silence(span, requests, max_silence) and span.end <= ends[i - 1] {
        found.has(span)
      }
    }

    if ends[i] - ends[i - 1] > max_silence { found.push(Span.between(ends[i - 1], ends[i])) }
  }

  found
}

fn sorted_ends(requests: [Request]) -> List<Moment> {
  claim result.size == requests.size
  claim every j in 0..result.size {
    every i in 0..j { result[i] <= result[j] }
  }

  claim every end in result { has_line_at(end, requests) }
  claim every request in requests { result.has(request.span.end) }

  var ends = requests.map(request => request.span.end)
  ends.sort()
  ends
}

fn between_neighbors(line: DamagedLine, requests: [Request]) -> Span {
  claim every span: Span { surrounds(span, line, requests) == (span == result) }

  above = requests[max(line.position - 1, 0)].span.end
  below = requests[min(line.position, requests.size - 1)].span.end

  // A span stops short of its end, and the lost request may have ended at that very moment.
  Span { start: min(above, below), end: max(above, below) + 1us }
}

// A log may cover far more than the recording, and the traffic may be quite different there.
fn reach_during(recording: Span, log: RequestLog) -> Reach {
  requests = logged_during(recording, log)
  if requests.is_empty() { 0s } else { slow_request_length(requests) }
}

// This is the 99th percentile, so that one stuck request can't stretch every gap.
fn slow_request_length(requests: [Request]) -> Reach {
  var lengths = requests.map(request => request.span.length())
  rank = lengths.size * 99 / 100
  sorted.select_nth(edit lengths, rank, (a, b) => a < b)
  lengths[rank]
}

spec fn reaches_back(gap: Span, unlogged: Span, reach: Reach) -> Bool {
  gap.start == unlogged.start - reach and gap.end == unlogged.end
}

spec fn is_unlogged(span: Span, log: RequestLog, recording: Span, max_silence: Duration) -> Bool {
  is_beyond_log(span, log.requests, recording)
    or is_long_silence(span, log.requests, max_silence)
    or any line in log.damaged_lines { surrounds(span, line, log.requests) }
}

// The span runs from the recording's start to the earliest line, or from the latest to its end.
spec fn is_beyond_log(span: Span, requests: [Request], recording: Span) -> Bool {
  is_before = has_line_at(span.end, requests)
    and span.start == min(recording.start, span.end)
    and every request in requests { request.span.end >= span.end }
  is_after = has_line_at(span.start, requests)
    and span.end == max(recording.end, span.start)
    and every request in requests { request.span.end <= span.start }
  is_before or is_after
}

spec fn is_long_silence(span: Span, requests: [Request], max_silence: Duration) -> Bool {
  span.end - span.start > max_silence
    and has_line_at(span.start, requests)
    and has_line_at(span.end, requests)
    and not any request in requests { span.start < request.span.end < span.end }
}

spec fn has_line_at(moment: Moment, requests: [Request]) -> Bool {
  any request in requests { request.span.end == moment }
}

// A damaged line at the top or the bottom of the log has just one neighbor.
spec fn surrounds(span: Span, line: DamagedLine, requests: [Request]) -> Bool {
  (requests.get(line.position - 1) else requests.first()) is some(above)
    and (requests.get(line.position) else requests.last()) is some(below)
    and span.start == min(above.span.end, below.span.end)
    and span.end == max(above.span.end, below.span.end) + 1us
}

// Kinds play no part in the gaps, so rules for them can't change which windows are used.
pub proof fn kinds_are_ignored(
  a: RequestLog,
  b: RequestLog,
  recording: Span,
  max_silence: Duration,
  gap: Span,
) {
  require have_same_spans(a.requests, b.requests), a.damaged_lines == b.damaged_lines
  require max_silence > 0s

  claim default_max_silence(a, recording) == default_max_silence(b, recording)
  claim if find(a, recording, max_silence).has(gap)
      and find(b, recording, max_silence) returns found {
    found.has(gap)
  }

  same_spans_during(a.requests, b.requests, recording)
  spec one = logged_during(recording, a)
  spec other = logged_during(recording, b)
  prove have_same_spans(one, other)
  prove one.map(request => request.span.end) == other.map(request => request.span.end)
  prove one.map(request => request.span.length()) == other.map(request => request.span.length())
  prove sorted_ends(one) == sorted_ends(other)
  prove reach_during(recording, a) == reach_during(recording, b)
  prove every moment: Moment {
    has_line_at(moment, a.requests) == has_line_at(moment, b.requests)
  }

  prove every span: Span {
    if is_beyond_log(span, a.requests, recording) { is_beyond_log(span, b.requests, recording) }
  }

  prove every span: Span {
    if is_long_silence(span, a.requests, max_silence) {
      is_long_silence(span, b.requests, max_silence)
    }
  }

  prove every span: Span {
    every line in a.damaged_lines {
      if surrounds(span, line, a.requests) { surrounds(span, line, b.requests) }
    }
  }

  prove every span: Span {
    if is_unlogged(span, a, recording, max_silence) { is_unlogged(span, b, recording, max_silence) }
  }

  if a.requests.size > 0
      and find(a, recording, max_silence).has(gap)
      and find(b, recording, max_silence) returns found {
    spec reach = reach_during(recording, a)
    prove any span: Span {
      is_unlogged(span, a, recording, max_silence) and reaches_back(gap, span, reach)
    }

    prove any span: Span {
      is_unlogged(span, b, recording, max_silence) and reaches_back(gap, span, reach)
    }

    prove every span: Span {
      if is_unlogged(span, b, recording, max_silence) and reaches_back(gap, span, reach) {
        found.has(gap)
      }
    }

    prove found.has(gap)
  }
}

proof fn same_spans_during(a: [Request], b: [Request], recording: Span) {
  require have_same_spans(a, b)
  claim have_same_spans(
    a.filter(request => recording.start <= request.span.end <= recording.end),
    b.filter(request => recording.start <= request.span.end <= recording.end),
  )

  if a.size > 0 {
    same_spans_during(a[..a.size - 1], b[..b.size - 1], recording)
  }
}

spec fn have_same_spans(a: [Request], b: [Request]) -> Bool {
  a.size == b.size and every i in 0..a.size { a[i].span == b[i].span }
}
