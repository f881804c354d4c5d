// Turns samples into windows, each of which has a processor time or a reason to be excluded.
import ./samples { Sample, Worker }
import ./spans { Span }

// The two clocks are read one after the other, and a busy machine may pause in between.
const clock_tolerance = 50ms

// A worker that's born while a sample is being taken first shows in the next one.
const birth_tolerance = 1s

pub table Exclusion  | phrase: Str {
  worker_disappeared | "a worker disappeared"
  counters_jumped    | "the counters jumped"
  clock_changed      | "the clock was set"
  log_gap            | "a gap in the log"
}

pub type Reading = cpu(Duration) | excluded(Exclusion)

// Window i runs from edges[i] to edges[i + 1].
pub type Timeline { pub readonly edges: List<Moment>, pub readonly readings: List<Reading> }
  claim @edges.size == @readings.size + 1
  claim every j in 0..@edges.size {
    every i in 0..j { @edges[i] <= @edges[j] }
  }

pub fn Timeline.new(samples: [Sample]) -> Timeline {
  require samples.size > 0

  claim result.readings.size == samples.size - 1
  claim every i in 0..result.readings.size {
    if loses_worker(samples[i], samples[i + 1]) {
      result.readings[i] is :excluded(:worker_disappeared)
    }
  }

  var edges: List<Moment> = [samples[0].at], readings = List<Reading>(), misdated = List<Span>()
  for i in 1..samples.size {
    before = samples[i - 1]
    after = samples[i]
    readings.push(read_window(before, after, start: edges[i - 1]))

    // After the clock is set back, windows are empty until it has caught up.
    edges.push(max(edges[i - 1], after.at))
    if misdated_span(before, after) is some(span) { misdated.push(span) }
  }

  var timeline = Timeline { edges, readings }
  timeline.exclude_all(misdated, :clock_changed)
  timeline
}

pub fn Timeline.window(self, index: Int) -> Span {
  Span { start: @edges[index], end: @edges[index + 1] }
}

pub fn Timeline.span(self) -> Span { Span { start: @edges[0], end: @edges[@readings.size] } }

// Returns none for a moment outside the recording.
pub fn Timeline.window_at(self, moment: Moment) -> Int? {
  claim (result is none) == (moment < @edges[0] or moment >= @edges[@readings.size])
  claim if result is some(i) {
    0 <= i < @readings.size and @edges[i] <= moment < @edges[i + 1]
  }

  window = @edges[1..].partition_point(end => end <= moment)
  if moment < @edges[0] or window == @readings.size { none } else { window }
}

pub fn Timeline.used_count(self) -> Int {
  // Every window is used, or is counted under exactly one reason.
  claim result
      + @excluded_count(:worker_disappeared)
      + @excluded_count(:counters_jumped)
      + @excluded_count(:clock_changed)
      + @excluded_count(:log_gap)
    == @readings.size

  @readings.count(reading => reading is :cpu(_))
}

pub fn Timeline.excluded_count(self, reason: Exclusion) -> Int {
  @readings.count(reading => reading == :excluded(reason))
}

// Excludes each window that overlaps one of the spans. A window keeps its first reason, so that
// it's counted once.
pub fn Timeline.exclude_all(edit self, spans: [Span], reason: Exclusion) {
  claim @edges == old @edges
  claim every span in spans {
    every i in 0..@readings.size {
      if overlaps(@edges, i, span) { @readings[i] is :excluded(_) }
    }
  }

  claim every i in 0..@readings.size {
    if (old @readings)[i] is :excluded(_) or not any span in spans { overlaps(@edges, i, span) } {
      @readings[i] == (old @readings)[i]
    }
  }

  for span in spans { @exclude(span, reason) }
}

fn Timeline.exclude(edit self, span: Span, reason: Exclusion) {
  claim @edges == old @edges
  claim every i in 0..@readings.size {
    if overlaps(@edges, i, span) and (old @readings)[i] is :cpu(_) {
      @readings[i] == :excluded(reason)
    } else {
      @readings[i] == (old @readings)[i]
    }
  }

  first = @edges[1..].partition_point(end => end <= span.start)
  for index in first..@readings.size {
    if @edges[index] >= span.end { break }
    if @readings[index] is :cpu(_) { @readings[index] = :excluded(reason) }
  }
}

fn read_window(before: Sample, after: Sample, start: Moment) -> Reading {
  claim (result is :excluded(:worker_disappeared)) == loses_worker(before, after)

  if has_disappearance(before, after) { return :excluded(:worker_disappeared) }
  if before.at != start or after.at <= start { return :excluded(:clock_changed) }
  :cpu(cpu_between(before, after) else return :excluded(:counters_jumped))
}

// A worker can disappear twice. When it exits, its requests in progress are never logged. When its
// parent waits for it, the parent's counter jumps by the worker's whole life.
fn has_disappearance(before: Sample, after: Sample) -> Bool {
  present = Set.of(after.workers.map(worker => (worker.id(), worker.is_zombie)))
  before.workers.any(worker => not present.has((worker.id(), worker.is_zombie)))
}

// Returns none if a counter went backward, or a newcomer brings time from before the window.
fn cpu_between(before: Sample, after: Sample) -> Duration? {
  earlier = Map.of(before.workers, worker => (worker.id(), worker.cpu))
  var total = 0s
  for worker in after.workers {
    if earlier.get(worker.id()) is some(cpu) {
      if worker.cpu < cpu { return none }
      total += worker.cpu - cpu
    } else {
      if worker.started < before.uptime - birth_tolerance { return none }
      total += worker.cpu
    }
  }

  total
}

// If the clock was set between two samples, returns the times that it skipped or showed twice,
// along with the window itself. The log can't say which window a request at such a time was in.
fn misdated_span(before: Sample, after: Sample) -> Span? {
  elapsed = after.uptime - before.uptime
  if (after.at - before.at - elapsed).abs() <= clock_tolerance { return none }

  shown = Span.between(before.at, after.at)
  Span { start: min(shown.start, after.at - elapsed), end: max(shown.end, before.at + elapsed) }
}

spec fn loses_worker(before: Sample, after: Sample) -> Bool {
  any was in before.workers {
    every now in after.workers {
      now.pid != was.pid or now.started != was.started or now.is_zombie != was.is_zombie
    }
  }
}

spec fn overlaps(edges: [Moment], window: Int, span: Span) -> Bool {
  edges[window] < span.end and span.start < edges[window + 1]
}
