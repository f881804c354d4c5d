import ./fixtures { idle_timeline, log_of, span }

// Shows eight windows, with an x for each that has a gap. The lines are separated by commas.
fn picture(lines: Str, max_silence: Duration = 5s) -> Text {
  var timeline = idle_timeline(8)
  timeline.exclude_all(
    find(log_of(lines.replace(",", "\n")), timeline.span(), max_silence),
    :log_gap,
  )
  timeline.readings.map(reading => if reading is :cpu(_) { "." } else { "x" }).join("")
}

test "a long silence is a gap, in whatever order the lines come" {
  expect picture("a 0 0, a 2.5 2.5, a 5.5 5.5, a 8 8", max_silence: 3s) == "........"
  expect picture("a 0 0, a 2.5 2.5, a 5.6 5.6, a 8 8", max_silence: 3s) == "..xxxx.."
  expect picture("a 8 8, a 2.5 2.5, a 0 0, a 5.6 5.6", max_silence: 3s) == "..xxxx.."
}

test "a request that runs through a silence doesn't hide it" {
  expect picture("a 0 0, slow 0 6, a 9 9, a 14 14") == "xxxxxx.."
}

test "the time before the log and after it is a gap" {
  expect picture("a 1.5 1.5, a 6 6") == "xx....xx"
  expect picture("") == "xxxxxxxx"
}

test "a damaged line is a gap between its neighbors" {
  expect picture("a 0 0, a 3.5 3.5, ???, a 4.5 4.5, a 8 8") == "...xx..."
  expect picture("a 0 0, a 4 4, ???, a 4 4, a 8 8") == "....x..."
  expect picture("???, a 0 0, a 4 4, a 8 8, ???") == "x......."
}

test "a gap reaches back to when its lost requests would have begun" {
  expect picture("a 0 0, a 2.2 4.2, ???, a 4.5 4.5, a 9 9") == "..xxx..x"
}

test "a quiet log may be silent for longer" {
  recording = span(0s, 100s)
  expect default_max_silence(log_of("a 1 1\n".repeat(99)), recording) == 20s
  expect default_max_silence(log_of("a 1 1\n".repeat(5000)), recording) == 2s
}
