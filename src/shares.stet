// Spreads requests over windows. Shares are whole numbers, so that they add up exactly.
import ./spans { Span }
import ./windows { Timeline }

// The shares of one request add up to this.
pub const one_request = 1_000_000_000

// The requests of one kind. `outside` is their share from before or after the recording.
pub type Tally { pub readonly by_window: List<Int>, pub readonly outside: Int = 0 }

pub fn Tally.new(timeline: Timeline) -> Tally {
  Tally { by_window: List.filled(timeline.readings.size, 0) }
}

pub fn Tally.add(edit self, request: Span, timeline: Timeline) {
  require @by_window.size == timeline.readings.size

  // A request counts exactly once, and all of it is in the windows if the recording covers it.
  claim @by_window.sum() + @outside == (old @by_window).sum() + old @outside + one_request
  claim if timeline.edges[0] <= request.start and request.end < timeline.edges[@by_window.size] {
    @outside == old @outside
  }

  // Each window gets the part of the request that ran in it.
  claim @by_window.size == (old @by_window).size
  claim every i in 0..@by_window.size {
    @by_window[i]
      == (old @by_window)[i]
        + share_before(timeline.edges[i + 1], request)
        - share_before(timeline.edges[i], request)
  }

  edges = timeline.edges
  var window = edges[1..].partition_point(end => end <= request.start)
  var spread = share_before(edges[window], request)
  @outside += spread
  while window < @by_window.size and spread < one_request {
    reached = share_before(edges[window + 1], request)
    @by_window[window] += reached - spread
    spread = reached
    window += 1
  }

  @outside += one_request - spread
}

// Rounding this running total, and not each window's share, is what keeps the sum exact. A request
// of no length is all in the window that holds its moment.
fn share_before(moment: Moment, request: Span) -> Int {
  claim 0 <= result <= one_request
  claim if request.start < moment < request.end {
    result
      == one_request * (moment - request.start).micros() / (request.end - request.start).micros()
  }

  if moment <= request.start { return 0 }
  if moment >= request.end { return one_request }
  one_request.mul_div((moment - request.start).micros(), request.length().micros(), :floor)
    else never
}

// Returns the part of a request that ran in a span.
pub fn share_during(span: Span, request: Span) -> Int {
  claim result == share_in(span, request)

  share_before(span.end, request) - share_before(span.start, request)
}

// The part of a request that ran in a window.
pub spec fn share_in(window: Span, request: Span) -> Int {
  // No share is negative, and none goes to a window that the request didn't reach.
  claim result >= 0
  claim if not touches(request, window) { result == 0 }

  share_before(window.end, request) - share_before(window.start, request)
}

// A request of no length touches the span that holds its moment.
pub spec fn touches(request: Span, span: Span) -> Bool {
  request.start < span.end and (span.start <= request.start or span.start < request.end)
}

// The shares of a request that the recording covers add up to exactly one request.
pub proof fn shares_add_up(request: Span, timeline: Timeline) {
  require timeline.edges[0] <= request.start, request.end < timeline.edges[timeline.readings.size]

  claim share_in_first(timeline.readings.size, request, timeline) == one_request
}

spec fn share_in_first(window_count: Int, request: Span, timeline: Timeline) -> Int {
  require 0 <= window_count <= timeline.readings.size

  claim result
    == share_before(timeline.edges[window_count], request)
      - share_before(timeline.edges[0], request)

  if window_count == 0 { return 0 }
  share_in_first(window_count - 1, request, timeline)
    + share_in(timeline.window(window_count - 1), request)
}
