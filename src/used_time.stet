// The time that a recording's used windows cover.
import ./shares { share_during, touches }
import ./spans { Span }
import ./windows { Timeline }

// Used windows that are neighbors make one span, so that there are few to search.
pub type UsedTime { spans: List<Span> }
  claim are_in_order(@spans)

pub fn UsedTime.new(timeline: Timeline) -> UsedTime {
  claim result.covers_used_windows(timeline)

  var spans = List<Span>()
  for index, reading in timeline.readings {
    invariant every earlier in 0..index {
      if timeline.readings[earlier] is :cpu(_) { cover(spans, earlier, timeline) }
    }

    if reading is :excluded(_) { continue }
    window = timeline.window(index)
    if spans.last()?.end == window.start {
      spans[spans.size - 1].end = window.end
    } else {
      spans.push(window)
    }
  }

  UsedTime { spans }
}

pub fn UsedTime.micros(self) -> Int { @spans.sum(span => span.length().micros()) }

pub fn UsedTime.is_reached_by(self, request: Span) -> Bool {
  claim result == @touches(request)

  next = @spans.get(@spans_before(request)) else return false
  next.start <= request.start or next.start < request.end
}

// Returns the part of a request that ran in used windows.
pub fn UsedTime.share_of(self, request: Span) -> Int {
  var share = 0
  for span in @spans[@spans_before(request)..] {
    if span.start > request.end { break }
    share += share_during(span, request)
  }

  share
}

fn UsedTime.spans_before(self, request: Span) -> Size {
  @spans.partition_point(span => span.end <= request.start)
}

pub spec fn UsedTime.touches(self, request: Span) -> Bool {
  any span in @spans { touches(request, span) }
}

pub spec fn UsedTime.covers_used_windows(self, timeline: Timeline) -> Bool {
  every window in timeline.used_windows() { cover(@spans, window, timeline) }
}

spec fn cover(spans: [Span], window: Int, timeline: Timeline) -> Bool {
  any span in spans {
    span.start <= timeline.edges[window] and timeline.edges[window + 1] <= span.end
  }
}

spec fn are_in_order(spans: [Span]) -> Bool {
  every j in 0..spans.size {
    every i in 0..j { spans[i].end <= spans[j].start }
  }
}
