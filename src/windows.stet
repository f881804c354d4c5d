// Turns samples into windows, each of which has a processor time or a reason to be excluded.
import ./samples { Sample, Worker, WorkerId }
import ./spans { Span }

// The two clocks are read one after the other, and a busy machine may pause in between.
const clock_tolerance = 50ms

// A worker that's born while a sample is being taken first shows in the next one.
const birth_tolerance = 1s

pub table Exclusion  | phrase: Str {
  worker_disappeared | "a worker disappeared"
  counters_jumped    | "the counters jumped"
  clock_changed      | "the clock was set"
  log_gap            | "a gap in the log"
}

pub type Reading = cpu(Duration) | excluded(Exclusion)

// How many of the recorded windows go into one.
pub type JoinSize = Int where it >= 1, "has to be 1 or more"

// Window i runs from edges[i] to edges[i + 1].
pub type Timeline {
  pub readonly edges: List<Moment>,
  pub readonly readings: List<Reading>,
  pub readonly joined_from: Size? = none,  // If they were joined, this many windows were recorded.
}
  claim @edges.size == @readings.size + 1
  claim every j in 0..@edges.size {
    every i in 0..j { @edges[i] <= @edges[j] }
  }

pub fn Timeline.new(samples: [Sample]) -> Timeline {
  require samples.size > 0

  claim result.readings.size == samples.size - 1
  claim every i in 0..result.readings.size {
    if loses_worker(samples[i], samples[i + 1]) {
      result.readings[i] is :excluded(:worker_disappeared)
    }
  }

  // A used window runs from one sample to the next, and has all that the counters gained.
  claim every i in 0..result.readings.size {
    if result.readings[i] is :cpu(time) {
      result.edges[i] == samples[i].at
        and result.edges[i + 1] == samples[i + 1].at
        and time.micros() == work_micros(samples[i], samples[i + 1])
    }
  }

  // A window is used exactly when there's no reason to exclude it.
  claim every i in 0..result.readings.size {
    (result.readings[i] is :cpu(_)) == is_usable(samples, i)
  }

  var edges: List<Moment> = [samples[0].at], readings = List<Reading>(), misdated = List<Span>()
  for i in 1..samples.size {
    invariant every k in 0..i {
      every j in 0..k + 1 { samples[j].at <= edges[k] }
    }

    invariant every k in 0..i {
      any j in 0..k + 1 { samples[j].at == edges[k] }
    }

    invariant every k in 0..i - 1 {
      readings[k] == read_window(samples[k], samples[k + 1], edges[k])
    }

    invariant every span in misdated {
      any k in 0..i - 1 { misdated_span(samples[k], samples[k + 1]) == span }
    }

    invariant every k in 0..i - 1 {
      if misdated_span(samples[k], samples[k + 1]) is some(span) { misdated.has(span) }
    }

    before = samples[i - 1]
    after = samples[i]
    readings.push(read_window(before, after, start: edges[i - 1]))

    // After the clock is set back, windows are empty until it has caught up.
    edges.push(max(edges[i - 1], after.at))
    if misdated_span(before, after) is some(span) { misdated.push(span) }
  }

  prove every i in 0..readings.size {
    if readings[i] is :cpu(_) {
      edges[i] == samples[i].at and edges[i + 1] == samples[i + 1].at
    }
  }

  prove every i in 0..readings.size {
    (readings[i] is :cpu(_))
      == (not loses_worker(samples[i], samples[i + 1])
        and not counters_jump(samples[i], samples[i + 1])
        and is_in_order(samples, i))
  }

  prove every i in 0..readings.size {
    every span in misdated {
      if readings[i] is :cpu(_) and overlaps(edges, i, span) { is_misdated(samples, i) }
    }
  }

  var timeline = Timeline { edges, readings }
  timeline.exclude_all(misdated, :clock_changed)
  timeline
}

// Joins the recorded windows, `size` at a time.
pub fn Timeline.joined(samples: [Sample], size: JoinSize) -> Timeline {
  require samples.size > 1

  claim if size == 1 { result == Timeline(samples) }
  claim if size > 1 { result.joined_from == samples.size - 1 }

  // Joined window i has the recorded ones from bounds[i] up to bounds[i + 1].
  spec bounds = join_bounds(samples.size - 1, size)
  claim result.readings.size == bounds.size - 1

  // A used window runs from its first sample to its last, and has what the counters gained.
  claim every i in 0..result.readings.size {
    if result.readings[i] is :cpu(time) {
      result.edges[i] == samples[bounds[i]].at
        and result.edges[i + 1] == samples[bounds[i + 1]].at
        and time.micros() == work_micros(samples[bounds[i]], samples[bounds[i + 1]])
    }
  }

  // It's used exactly when it would be if it had been recorded that way, and so is each part.
  claim every i in 0..result.readings.size {
    (result.readings[i] is :cpu(_))
      == (is_usable(bounds.map(bound => samples[bound]), i)
        and every part in bounds[i]..bounds[i + 1] { is_usable(samples, part) })
  }

  // Joining never hides a worker's disappearance.
  claim every i in 0..result.readings.size {
    every part in bounds[i]..bounds[i + 1] {
      if loses_worker(samples[part], samples[part + 1]) { result.readings[i] is :excluded(_) }
    }
  }

  recorded = Timeline(samples)
  if size == 1 { return recorded }

  cuts = cut_points(recorded.readings.size, size)
  outline = Timeline(cuts.map(cut => samples[cut]))
  readings = List.filled_by(outline.readings.size, i => {
    joined_reading(outline.readings[i], parts: recorded.readings[cuts[i]..cuts[i + 1]])
  })

  Timeline { edges: outline.edges, readings, joined_from: recorded.readings.size }
}

// Returns the samples at which the joined windows start, and then the one at which the last ends.
fn cut_points(window_count: Size, size: JoinSize) -> List<Int> {
  claim result == join_bounds(window_count, size)

  List.filled_by(max(window_count / size, 1), i => i * size) + [window_count]
}

// A window's two ends don't show what came and went between them, such as a short-lived worker.
fn joined_reading(by_ends: Reading, parts: [Reading]) -> Reading {
  claim (result is :cpu(_)) == (by_ends is :cpu(_) and every part in parts { part is :cpu(_) })
  claim if result is :cpu(_) { result == by_ends }

  if by_ends is :excluded(_) { return by_ends }

  hidden = Exclusion.all.first_where(reason => parts.has(:excluded(reason))) else return by_ends
  :excluded(hidden)
}

pub fn Timeline.window(self, index: Int) -> Span {
  Span { start: @edges[index], end: @edges[index + 1] }
}

pub fn Timeline.span(self) -> Span { Span { start: @edges[0], end: @edges[@readings.size] } }

// Returns none for a moment outside the recording.
pub fn Timeline.window_at(self, moment: Moment) -> Int? {
  claim (result is none) == (moment < @edges[0] or moment >= @edges[@readings.size])
  claim if result is some(i) {
    0 <= i < @readings.size and @edges[i] <= moment < @edges[i + 1]
  }

  window = @edges[1..].partition_point(end => end <= moment)
  if moment < @edges[0] or window == @readings.size { none } else { window }
}

pub spec fn Timeline.used_windows(self) -> [Int] {
  claim every window in result { 0 <= window < @readings.size }
  claim every j in 0..result.size {
    every i in 0..j { result[i] < result[j] }
  }

  range_list(0, @readings.size).filter(window => @readings[window] is :cpu(_))
}

pub fn Timeline.used_count(self) -> Int {
  // Every window is used, or is counted under exactly one reason.
  claim result
      + @excluded_count(:worker_disappeared)
      + @excluded_count(:counters_jumped)
      + @excluded_count(:clock_changed)
      + @excluded_count(:log_gap)
    == @readings.size

  @readings.count(reading => reading is :cpu(_))
}

pub fn Timeline.excluded_count(self, reason: Exclusion) -> Int {
  @readings.count(reading => reading == :excluded(reason))
}

// Excludes each window that overlaps one of the spans. A window keeps its first reason, so that
// it's counted once.
pub fn Timeline.exclude_all(edit self, spans: [Span], reason: Exclusion) {
  claim @edges == old @edges
  claim every span in spans {
    every i in 0..@readings.size {
      if overlaps(@edges, i, span) { @readings[i] is :excluded(_) }
    }
  }

  claim every i in 0..@readings.size {
    if (old @readings)[i] is :excluded(_) or not any span in spans { overlaps(@edges, i, span) } {
      @readings[i] == (old @readings)[i]
    }
  }

  claim every i in 0..@readings.size {
    @readings[i] == (old @readings)[i] or @readings[i] == :excluded(reason)
  }

  for span in spans { @exclude(span, reason) }
}

fn Timeline.exclude(edit self, span: Span, reason: Exclusion) {
  claim @edges == old @edges
  claim every i in 0..@readings.size {
    if overlaps(@edges, i, span) and (old @readings)[i] is :cpu(_) {
      @readings[i] == :excluded(reason)
    } else {
      @readings[i] == (old @readings)[i]
    }
  }

  first = @edges[1..].partition_point(end => end <= span.start)
  for index in first..@readings.size {
    if @edges[index] >= span.end { break }
    if @readings[index] is :cpu(_) { @readings[index] = :excluded(reason) }
  }
}

fn read_window(before: Sample, after: Sample, start: Moment) -> Reading {
  claim (result is :excluded(:worker_disappeared)) == loses_worker(before, after)
  claim (result is :cpu(_))
    == (not loses_worker(before, after)
      and not counters_jump(before, after)
      and before.at == start
      and start < after.at)
  claim if result is :cpu(time) { time.micros() == work_micros(before, after) }

  if has_disappearance(before, after) { return :excluded(:worker_disappeared) }
  if before.at != start or after.at <= start { return :excluded(:clock_changed) }
  :cpu(cpu_between(before, after) else return :excluded(:counters_jumped))
}

// A worker can disappear twice. When it exits, its requests in progress are never logged. When its
// parent waits for it, the parent's counter jumps by the worker's whole life.
fn has_disappearance(before: Sample, after: Sample) -> Bool {
  present = Set.of(after.workers.map(worker => (worker.id(), worker.is_zombie)))
  before.workers.any(worker => not present.has((worker.id(), worker.is_zombie)))
}

// Returns none if a counter went backward, or a newcomer brings time from before the window.
fn cpu_between(before: Sample, after: Sample) -> Duration? {
  claim (result is none) == counters_jump(before, after)
  claim if result is some(time) { time.micros() == work_micros(before, after) }

  earlier = counters_by_worker(before)
  var total = 0s
  for done, worker in after.workers {
    invariant total.micros()
      == min(after.workers[..done].sum(now => gain_micros(before, now)), 1 << 60)

    if earlier.get(worker.id()) is some(cpu) {
      if worker.cpu < cpu { return none }
      total += worker.cpu - cpu
    } else {
      if worker.started < before.uptime - birth_tolerance { return none }
      total += worker.cpu
    }
  }

  total
}

fn counters_by_worker(sample: Sample) -> Map<WorkerId, Duration> {
  claim every id: WorkerId { result.get(id) == counter_of(sample.workers, id) }

  Map.of(sample.workers, worker => (worker.id(), worker.cpu))
}

// If the clock was set between two samples, returns the times that it skipped or showed twice,
// along with the window itself. The log can't say which window a request at such a time was in.
fn misdated_span(before: Sample, after: Sample) -> Span? {
  claim every start: Moment {
    every end: Moment {
      misdates(before, after, start, end)
        == (result is some(span) and span.start < end and start < span.end)
    }
  }

  elapsed = after.uptime - before.uptime
  if (after.at - before.at - elapsed).abs() <= clock_tolerance { return none }

  shown = Span.between(before.at, after.at)
  Span { start: min(shown.start, after.at - elapsed), end: max(shown.end, before.at + elapsed) }
}

// Joined windows start each `size` windows, while there's room for a whole one. The last runs on to
// the end.
spec fn join_bounds(window_count: Size, size: JoinSize) -> [Int] {
  count = if window_count < size { 1 } else { window_count / size }
  range_list(0, count + 1).map(i => if i < count { i * size } else { window_count })
}

pub proof fn each_window_is_joined_once(window_count: Size, size: JoinSize, window: Int) {
  require 0 <= window < window_count

  spec bounds = join_bounds(window_count, size)
  spec home = min(window / size, bounds.size - 2)
  claim 0 <= home < bounds.size - 1
  claim every i in 0..bounds.size - 1 { (bounds[i] <= window < bounds[i + 1]) == (i == home) }
}

spec fn is_usable(samples: [Sample], window: Int) -> Bool {
  not loses_worker(samples[window], samples[window + 1])
    and not counters_jump(samples[window], samples[window + 1])
    and is_in_order(samples, window)
    and not is_misdated(samples, window)
}

spec fn loses_worker(before: Sample, after: Sample) -> Bool {
  any was in before.workers {
    every now in after.workers {
      now.pid != was.pid or now.started != was.started or now.is_zombie != was.is_zombie
    }
  }
}

spec fn counter_of(workers: [Worker], id: WorkerId) -> Duration? {
  workers.last_where(worker => worker.pid == id.pid and worker.started == id.started)?.cpu
}

spec fn counters_jump(before: Sample, after: Sample) -> Bool {
  any now in after.workers {
    if counter_of(before.workers, now.id()) is some(cpu) {
      now.cpu < cpu
    } else {
      now.started < before.uptime - 1s
    }
  }
}

spec fn gain_micros(before: Sample, now: Worker) -> Int {
  now.cpu.micros() - (counter_of(before.workers, now.id()) else 0s).micros()
}

// A Duration stops at 2^60 microseconds, which is 36,000 years.
spec fn work_micros(before: Sample, after: Sample) -> Int {
  min(after.workers.sum(now => gain_micros(before, now)), 1 << 60)
}

spec fn is_in_order(samples: [Sample], window: Int) -> Bool {
  samples[window].at < samples[window + 1].at
    and every k in 0..window { samples[k].at <= samples[window].at }
}

spec fn is_misdated(samples: [Sample], window: Int) -> Bool {
  any k in 0..samples.size - 1 {
    misdates(samples[k], samples[k + 1], samples[window].at, samples[window + 1].at)
  }
}

// The clock was set between the samples, and by its old setting or its new one, they overlap the
// time from `start` to `end`.
spec fn misdates(before: Sample, after: Sample, start: Moment, end: Moment) -> Bool {
  elapsed = after.uptime - before.uptime
  (after.at - before.at - elapsed).abs() > 50ms
    and min(min(before.at, after.at), after.at - elapsed) < end
    and start < max(max(before.at, after.at), before.at + elapsed)
}

pub spec fn Timeline.excludes(self, span: Span) -> Bool {
  every i, reading in @readings {
    if overlaps(@edges, i, span) { reading is :excluded(_) }
  }
}

spec fn overlaps(edges: [Moment], window: Int, span: Span) -> Bool {
  edges[window] < span.end and span.start < edges[window + 1]
}
