// Describes a made-up server, and writes its samples and its log. Every test of `fit` starts from a
// Recording, and runs it with a helper from ../main.tests.
import time
import ../fixtures { worker }
import ../samples { Sample, Worker }
import ../spans { Span }

// All times count from the start of 2027-01-07.
pub const midnight = Moment.from_seconds(1_799_280_000)

pub data Requests {
  text: Text,  // A kind, or what an access log has. Each request's own number stands for `#`.
  length: Duration = 100ms,
  cost: Duration = 0s,  // This work is spread evenly over each request's length.
  starts_ms: List<Int>,
}

pub data Recording {
  edges: List<Duration>,  // When the samples are taken.
  traffic: List<Requests>,
  idle_ms: Int = 0,  // The server's work each second, beside the requests' costs.
  extra_ms: List<Int> = [],  // Any other work in each window, from the first.
  lost_workers: List<Int> = [],  // Each of these windows loses a short-lived worker.
  clock_step: (Int, Duration)? = none,  // In this window, the clock is set ahead by this much.
  stray_lines: List<(Size, Text)> = [],  // Each goes into the log after this many requests.
  is_log_sorted: Bool = true,  // If not, its lines are in the order of `traffic`.
}

// Returns the edges of this many windows of one second.
pub fn each_second(window_count: Size, from: Duration = 0s) -> List<Duration> {
  List.filled_by(window_count + 1, i => from + 1s * i)
}

pub fn Recording.adding(self, more: [Requests]) -> Recording {
  Recording { ..self, traffic: @traffic + more }
}

// Loses a worker in one window, which gets stray work that would spoil a fit.
pub fn Recording.losing_worker(self, window: Size, stray_ms: Int) -> Recording {
  require @lost_workers.is_empty(), @extra_ms.is_empty()

  Recording { ..self, lost_workers: [window], extra_ms: List.filled(window, 0) + [stray_ms] }
}

pub fn Recording.samples_text(self) -> Text {
  work = @work_by_window()
  var text = "", cpu = 1h  // This leaves room for the counter to go backward.
  for i, at in @edges {
    if i > 0 { cpu += work[i - 1] }
    uptime = if @clock_step is some((window, step)) and i > window { at - step } else { at }
    var workers = List.filled(1, worker(1, cpu))
    if @lost_workers.has(i) { workers.push(Worker { pid: 2, started: uptime, cpu: 0s }) }
    text += Sample { at: midnight + at, uptime, workers }.line()
  }

  text
}

fn Recording.work_by_window(self) -> List<Duration> {
  var work = List.filled_by(@edges.size - 1, i => (@edges[i + 1] - @edges[i]) * @idle_ms / 1000)
  for window, extra in @extra_ms { work[window] += 1ms * extra }
  for requests in @traffic {
    for start_ms in requests.starts_ms {
      start = 1ms * start_ms
      for window in @edges[1..].partition_point(end => end <= start)..work.size {
        done = requests.work_after(@edges[window] - start)
        if done == requests.cost { break }
        work[window] += requests.work_after(@edges[window + 1] - start) - done
      }
    }
  }

  work
}

fn Requests.work_after(self, elapsed: Duration) -> Duration {
  if elapsed <= 0s { return 0s }
  if elapsed >= @length { @cost } else { @cost * elapsed.micros() / @length.micros() }
}

// `line_of` is given each request's text and times.
pub fn Recording.log_lines(self, line_of: fn(Str, Span) -> Text) -> List<Text> {
  var lines = List<(Moment, Text)>()
  for requests in @traffic {
    for number, start_ms in requests.starts_ms {
      start = midnight + 1ms * start_ms
      end = start + requests.length
      lines.push((end, line_of(requests.text.replace("#", "{number}"), Span { start, end })))
    }
  }

  if @is_log_sorted { lines.sort() }
  var log = lines.map(((_, line)) => line)
  for (position, stray) in reverse @stray_lines { log.insert(position, stray) }
  log
}

pub fn plain_line_of(kind: Str, span: Span) -> Text {
  "{kind} {unix_seconds(span.start)} {unix_seconds(span.end)}"
}

pub fn unix_seconds(moment: Moment) -> Text { in_seconds(moment - Moment.epoch()) }

// Gives three places, as nginx does, or six if they're needed.
pub fn in_seconds(length: Duration) -> Text {
  "{length.seconds()}.{(length.micros() % 1_000_000).zero_pad(6)}".trim_suffix("000")
}

// Gives a time in January 2027 on a clock that's ahead of UTC by `offset`.
pub fn local_time(moment: Moment, offset: Duration) -> Text {
  written = time.format(moment + offset)
  "{written[8..10]}/Jan/2027:{written[11..19]}"
}
