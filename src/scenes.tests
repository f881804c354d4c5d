// Draws whole logs, for the tests of which kinds share a row.
import random { Rng }
import ./fixtures { idle_timeline, sample, span }
import ./model { Model }
import ./observations { Observations }
import ./request_log { RequestLog }
import ./spans { Span }
import ./windows { Timeline }

const drawn_seconds = 240

pub type Shape = level | rush_hour | swell | uneven

fn Shape.factor(self, edit rng: Rng, second: Int) -> F64 {
  match self {
    :level => 1.0
    :rush_hour => if 100 <= second < 130 { 5.0 } else { 0.5 }
    :swell => 1.0 + 0.8 * (F64(second) / 10.0).sin()
    :uneven => 0.5 + rng.float()
  }
}

// A server's traffic. Every kind follows the same `rates`, which begin before the recording does.
pub data Scene { timeline: Timeline, rates: List<F64>, largest_burst: Int }

pub fn draw_scene(edit rng: Rng, shape: Shape, rate: F64) -> Scene {
  var timeline = idle_timeline(drawn_seconds)
  for _ in 0..rng.below(10) {
    second = rng.below(drawn_seconds)
    timeline.exclude_all([span(1s * second, 1s * (second + 1))], :log_gap)
  }

  rates = List.filled_by(drawn_seconds + 4, second => rate * shape.factor(edit rng, second))
  Scene { timeline, rates, largest_burst: if rate > 1.0 and rng.chance(0.3) { 6 } else { 1 } }
}

pub fn Scene.draw_starts(self, edit rng: Rng) -> List<Duration> {
  var starts = List<Duration>()
  for second, rate in @rates {
    var fraction = 0.0
    loop {
      fraction -= (1.0 - rng.float()).ln() / rate
      if fraction >= 1.0 { break }
      start = 1s * (second - 3) + 1us * (1e6 * fraction).to_int_clamped(0, 999_999)
      starts.grow_by(1 + rng.below(@largest_burst), start)
    }
  }

  starts
}

// A length or a delay, of up to a window.
type Timing = fixed(Duration) | varying

fn draw_timing(edit rng: Rng) -> Timing {
  match rng.below(4) {
    0 => :fixed(0s)
    1 => :fixed(1s)
    2 => :fixed(1ms * rng.below(1000))
    else => :varying
  }
}

fn Timing.draw(self, edit rng: Rng) -> Duration {
  if self is :fixed(time) { time } else { 1ms * rng.below(1001) }
}

// Each kind is given by its name, and when its requests start.
pub fn Scene.observe(self, edit rng: Rng, kinds: [(Str, List<Duration>)]) -> Observations {
  var log = RequestLog()
  for (name, starts) in kinds {
    length = draw_timing(edit rng)
    for start in starts {
      at = Moment.epoch() + start
      log.add_line("{name} {at} {at + length.draw(edit rng)}")
    }
  }

  Observations(@timeline, log)
}

// Returns the kinds of each row of the report.
pub fn Scene.rows(self, edit rng: Rng, kinds: [(Str, List<Duration>)]) -> List<Text> {
  rows = Model(@observe(edit rng, kinds)).rows
  rows.map(row => row.bundle.kinds.map(kind => kind.name).sorted().join(" ")).sorted()
}

// Each of the leaders is followed by `count` companions.
pub fn draw_companions(edit rng: Rng, leaders: [Duration], count: Size) -> List<Duration> {
  delay = draw_timing(edit rng)
  leaders.flat_map(start => List.filled_by(count, _ => start + delay.draw(edit rng)))
}

// Each of the requests makes `count` checks, up to a tenth of a window after it starts.
pub fn draw_checks(edit rng: Rng, requests: [Duration], count: Size = 1) -> List<Duration> {
  delay = draw_timing(edit rng)
  requests.flat_map(start => List.filled_by(count, _ => start + delay.draw(edit rng) / 10))
}

// Returns the same traffic, with just these of its windows used.
pub fn Scene.using(self, is_used: fn(Int) -> Bool) -> Scene {
  var timeline = idle_timeline(drawn_seconds)
  for second in 0..drawn_seconds {
    if not is_used(second) { timeline.exclude_all([timeline.window(second)], :log_gap) }
  }

  Scene { ..self, timeline }
}

pub fn Scene.times(self, factor: F64) -> Scene {
  Scene { ..self, rates: @rates.map(rate => factor * rate) }
}

// Returns the same traffic as several recordings in one file. Between each two is a long window,
// with requests at this rate.
pub fn Scene.split(self, recording_count: Int, pause: Duration, rate: F64) -> Scene {
  var edges: List<Duration> = [0s], rates = copy @rates[..3], excluded = List<Span>()
  for window, reading in @timeline.readings {
    var at = edges[edges.size - 1]
    if window > 0 and window % (drawn_seconds / recording_count) == 0 {
      at += pause
      edges.push(at)
      rates.grow_by(pause.seconds(), rate)
    }

    edges.push(at + 1s)
    rates.push(@rates[window + 3])
    if reading is :excluded(_) { excluded.push(span(at, at + 1s)) }
  }

  var timeline = Timeline(edges.map(at => sample(at, [])))
  timeline.exclude_all(excluded, :log_gap)
  Scene { ..self, timeline, rates: rates + @rates.last_items(1) }
}

// A timer makes one each second.
pub fn Scene.health_checks(self) -> List<Duration> {
  List.filled_by(@rates.size, second => 1s * second - 2700ms)
}

// Gives each request to one of several kinds at random, in proportion to their weights.
pub fn divide(edit rng: Rng, starts: [Duration], weights: [Size]) -> List<List<Duration>> {
  lots = List.filled_by(weights.size, kind => List.filled(weights[kind], kind)).flat_map(lot => lot)
  var by_kind = List.filled(weights.size, List<Duration>())
  for start in starts { by_kind[lots[rng.below(lots.size)]].push(start) }
  by_kind
}
