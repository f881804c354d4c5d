import ./fixtures { idle_timeline, span }

fn spread_over_three(start: Duration, end: Duration) -> Tally {
  timeline = idle_timeline(3)
  var tally = Tally(timeline)
  tally.add(span(start, end), timeline)
  tally
}

test "a request is spread by the time that it spent in each window" {
  expect spread_over_three(750ms, 1750ms).by_window == [250_000_000, 750_000_000, 0]
  expect spread_over_three(0s, 3s).by_window == [333_333_333, 333_333_333, 333_333_334]
  expect spread_over_three(1s, 2s).by_window == [0, one_request, 0]
}

test "a request of no length on an edge is in the later window" {
  expect spread_over_three(1s, 1s).by_window == [0, one_request, 0]
  expect spread_over_three(3s, 3s) == Tally { by_window: [0, 0, 0], outside: one_request }
}

test "time outside the recording isn't moved into it" {
  expect spread_over_three(-1s, 4s)
    == Tally { by_window: [200_000_000, 200_000_000, 200_000_000], outside: 400_000_000 }
}
