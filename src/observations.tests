import ./fixtures { idle_timeline, log_of, span }

test "a request's share in an excluded window is left out, and isn't moved to another" {
  var timeline = idle_timeline(9)
  timeline.exclude_all([span(1s, 2s)], :log_gap)
  seen = Observations(timeline, log_of("search 0.5 2.5\nrefund 1.2 1.3\nexport 50 51"))
  expect seen.seconds == List.filled(8, 1.0)
  expect seen.kinds == [
    Kind { name: "search", counts: [0.25, 0.25, 0.0, 0.0, 0.0, 0.0, 0.0, 0.0], mean_seconds: 2.0 },
  ]
  expect seen.unmeasured == ["export", "refund"]
}

test "refuses to fit too few windows" {
  expect Observations(idle_timeline(6), log_of("search 1 2")) fails TooFewWindows {
    usable: 6,
    needed: 7,
    kind_count: 1,
  }
}
