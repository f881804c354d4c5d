// Finds the times for which the log may be missing requests. A server writes a request's line as
// it ends, so lines are missing by their end times.
import sorted
import ./request_log { DamagedLine, Request, RequestLog }
import ./spans { Span }

// Requests that arrive at random leave a silence of 20 mean spacings once in 500 million.
const spacings_in_a_gap = 20

// Even a very busy server may pause for this long, as for garbage collection.
const shortest_gap = 2s

pub fn default_max_silence(log: RequestLog, recording: Span) -> Duration {
  line_count = log.requests.count(request => recording.start <= request.span.end <= recording.end)
  max(shortest_gap, (recording.length() * spacings_in_a_gap / (line_count + 1)).round_up(1s))
}

pub fn find(log: RequestLog, recording: Span, max_silence: Duration) -> List<Span> {
  if log.requests.is_empty() { return [recording] }

  var ends = log.requests.map(request => request.span.end)
  ends.sort()

  // Nothing says that the log was being kept before its first line, or after its last.
  first = ends[0]
  last = ends[ends.size - 1]
  var unlogged: List<Span> = [
    Span { start: min(recording.start, first), end: first },
    Span { start: last, end: max(recording.end, last) },
  ]

  for i in 1..ends.size {
    if ends[i] - ends[i - 1] > max_silence { unlogged.push(Span.between(ends[i - 1], ends[i])) }
  }

  for line in log.damaged_lines { unlogged.push(between_neighbors(line, log.requests)) }

  // A request whose line is missing was already running before the gap began.
  reach = slow_request_length(log.requests)
  unlogged.map(span => Span { start: span.start - reach, end: span.end })
}

fn between_neighbors(line: DamagedLine, requests: [Request]) -> Span {
  above = requests[max(line.position - 1, 0)].span.end
  below = requests[min(line.position, requests.size - 1)].span.end

  // A span stops short of its end, and the lost request may have ended at that very moment.
  Span { start: min(above, below), end: max(above, below) + 1us }
}

// This is the 99th percentile, so that one stuck request can't stretch every gap.
fn slow_request_length(requests: [Request]) -> Duration {
  var lengths = requests.map(request => request.span.length())
  rank = lengths.size * 99 / 100
  sorted.select_nth(edit lengths, rank, (a, b) => a < b)
  lengths[rank]
}
