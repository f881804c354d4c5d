import random
import ./fixtures { idle_timeline, log_of, span }

// Shows the windows, with an x for each that has a gap.
fn picture_of(log: RequestLog, window_count: Size, max_silence: Duration) -> Text {
  var timeline = idle_timeline(window_count)
  timeline.exclude_all(find(log, timeline.span(), max_silence), :log_gap)
  timeline.readings.map(reading => if reading is :cpu(_) { "." } else { "x" }).join("")
}

// Shows eight windows. The lines are separated by commas.
fn picture(lines: Str, max_silence: Duration = 5s) -> Text {
  picture_of(log_of(lines.replace(",", "\n")), 8, max_silence)
}

test "a long silence is a gap, in whatever order the lines come" {
  expect picture("a 0 0, a 2.5 2.5, a 5.5 5.5, a 8 8", max_silence: 3s) == "........"
  expect picture("a 0 0, a 2.5 2.5, a 5.6 5.6, a 8 8", max_silence: 3s) == "..xxxx.."
  expect picture("a 8 8, a 2.5 2.5, a 0 0, a 5.6 5.6", max_silence: 3s) == "..xxxx.."
}

test "a request that runs through a silence doesn't hide it" {
  expect picture("a 0 0, slow 0 6, a 9 9, a 14 14") == "xxxxxx.."
}

test "the time before the log and after it is a gap" {
  expect picture("a 1.5 1.5, a 6 6") == "xx....xx"
  expect picture("") == "xxxxxxxx"
}

test "a damaged line is a gap between its neighbors" {
  expect picture("a 0 0, a 3.5 3.5, ???, a 4.5 4.5, a 8 8") == "...xx..."
  expect picture("a 0 0, a 4 4, ???, a 4 4, a 8 8") == "....x..."
  expect picture("???, a 0 0, a 4 4, a 8 8, ???") == "x......."
}

test "a gap reaches back to when its lost requests would have begun" {
  expect picture("a 0 0, a 2.2 4.2, ???, a 4.5 4.5, a 9 9") == "..xxx..x"
}

test "a quiet log may be silent for longer" {
  recording = span(0s, 100s)
  expect default_max_silence(log_of(each_second(0, 100)), recording) == 20s
  expect default_max_silence(log_of(each_second(0, 100).repeat(50)), recording) == 2s
}

test "the default silence is rounded up, and ignores lines from outside the recording" {
  log = log_of("a 1 1\n".repeat(500) + each_second(100, 200).repeat(3) + "a 201 201\n".repeat(500))
  expect default_max_silence(log, span(100s, 200s)) == 7s
}

fn picture_by_default(log: RequestLog, window_count: Size) -> Text {
  picture_of(log, window_count, default_max_silence(log, span(0s, 1s * window_count)))
}

// A line for each second from `first` to `last`.
fn each_second(first: Int, last: Int) -> Text {
  List.filled_by(last - first + 1, i => "a {first + i} {first + i}\n").join("")
}

test "a gap is found in a log that covers just the end of the recording" {
  log = log_of(each_second(900, 930) + each_second(971, 1000))
  expect picture_by_default(log, 1000)[900..] == ".".repeat(30) + "x".repeat(41) + ".".repeat(29)
}

test "a recording that's all inside a gap has no usable window" {
  log = log_of("a 1969-12-31T23:59:59Z 1969-12-31T23:59:59Z\n" + each_second(31, 100))
  expect picture_by_default(log, 30) == "x".repeat(30)
}

test "the default finds every outage and no other, however much of the log is lost" (seed: u32) {
  var rng = random.new(seed), text = "", expected = "x".repeat(rng.below(3) * 1000)
  for _ in 0..=rng.below(5) {
    logged = rng.between(100, 200)
    text += each_second(expected.size, expected.size + logged)
    expected += ".".repeat(logged) + "x".repeat(40 + 2.pow(rng.below(13)))
  }

  expect picture_by_default(log_of(text), expected.size) == expected
}

test "the short lulls between bursts still count toward the default silence" {
  // These 400 lines have three spacings of 31 seconds, which is under a hundredth of them.
  log = log_of([0, 130, 260, 390].map(first => each_second(first, first + 99)).join(""))
  expect default_max_silence(log, span(0s, 489s)) == 25s
}

test "a slow request from hours later doesn't make the log's end reach the recording" {
  expect picture("a 0 0, a 4 4, a 8 8, a 12 12, export 9000 9900") == "........"
}

test "requests from other times, slow or quick, don't change which windows have gaps" (seed: u32) {
  var rng = random.new(seed)
  text = each_second(0, 20) + "slow {rng.between(15, 20)} 20\n???\n" + each_second(21, 50)
  var others = ""
  for _ in 0..rng.below(500) {
    start = Moment.epoch() + (if rng.chance(0.5) { 2h } else { -2h }) + 1ms * rng.below(1000)
    others += "other {start} {start + if seed % 2 == 0 { 0s } else { 1s * rng.below(3600) }}\n"
  }

  expect picture_by_default(log_of(text + others), 40) == picture_by_default(log_of(text), 40)
}

test "a gap's reach leaves out just the slowest hundredth of the requests" (seed: u32) {
  var rng = random.new(seed)
  lengths = List.filled_by(1 + rng.below(500), _ => 1ms * rng.below(1000))
  reach = slow_request_length(lengths.map(length => Request { kind: 0, span: span(0s, length) }))
  expect 100 * lengths.count(length => length > reach) < lengths.size
  expect 100 * lengths.count(length => length >= reach) >= lengths.size
}

// Times are in halves of a second, so that many are equal or fall on an edge.
type Half = Int where 0 <= it <= 18
type HalfLength = Int where 0 <= it <= 3
type Line = request(start: Half, length: HalfLength) | damaged
type ShortLog = List<Line> where it.size <= 100  // So its slowest request sets the reach.

test "the gaps are those of a plain model" (lines: ShortLog, allowed: Half) {
  var text = "", ends = List<Int>(), damaged_after = List<Int>(), reach = 0
  for line in lines {
    if line is :request(start, length) {
      text += "a {F64(start) / 2.0} {F64(start + length) / 2.0},"
      ends.push(start + length)
      if start + length <= 16 { reach = max(reach, length) }
    } else {
      text += "???,"
      damaged_after.push(ends.size)
    }
  }

  // This says whether the half second that begins at each time is unlogged.
  is_unlogged = List.filled_by(20, half => {
    previous = ends.filter(end => end <= half).max() else return true
    next = ends.filter(end => end > half).min() else return true
    next - previous > allowed + 1 or damaged_after.any(count => {
      neighbors = ends[..count].last_items(1) + ends[count..].first_items(1)
      neighbors.any(end => end <= half) and neighbors.any(end => end >= half)
    })
  })

  expected = List.filled_by(8, window => {
    if is_unlogged[2 * window..2 * window + 2 + reach].has(true) { "x" } else { "." }
  })

  expect picture(text, 500ms * (allowed + 1)) == expected.join("")
}

test "no window that a lost request ran in is used" (from: u8, count: u8, is_garbled: Bool) {
  // A request of 1.5 seconds begins every half second. A silence has to be long to be noticed.
  first_lost = Int(from % 60)
  last_lost = first_lost + Int(count % 10) + if is_garbled { 0 } else { 3 }
  var log = RequestLog(), timeline = idle_timeline(32)
  for half in 0..60 {
    if half < first_lost or half > last_lost {
      log.add_line("a {F64(half) / 2.0} {F64(half + 3) / 2.0}")
    } else if is_garbled {
      log.add_line("???")
    }
  }

  timeline.exclude_all(find(log, timeline.span(), 2s), :log_gap)
  for window in first_lost / 2..=(min(last_lost, 59) + 2) / 2 {
    expect timeline.readings[window] == :excluded(:log_gap)
  }

  expect timeline.used_count() >= 18
}
