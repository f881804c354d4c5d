import ./fixtures { sample, span, worker }

const lost: Reading = :excluded(:worker_disappeared)
const misdated: Reading = :excluded(:clock_changed)
const idle: Reading = :cpu(0s)

test "a window has the time of all its workers, and all of a new one's" {
  timeline = Timeline([
    sample(0s, [worker(1, 5s), worker(2, 7s)]),
    sample(1s, [worker(2, 7200ms), worker(1, 5100ms), worker(3, 40ms)]),
  ])
  expect timeline.readings == [:cpu(340ms)]
}

test "a worker's exit and its parent's wait are both excluded" {
  zombie = Worker { ..worker(2, 9s), is_zombie: true }
  timeline = Timeline([
    sample(0s, [worker(1, 0s), worker(2, 9s)]),
    sample(1s, [worker(1, 0s), zombie]),
    sample(2s, [worker(1, 0s), zombie]),
    sample(3s, [worker(1, 9s)]),
    sample(4s, [worker(1, 9s)]),
  ])
  expect timeline.readings == [lost, idle, lost, idle]
  expect timeline.excluded_count(:worker_disappeared) == 2
}

test "a reused pid doesn't hide a disappearance" {
  successor = Worker { pid: 1, started: 500ms, cpu: 20ms }
  expect Timeline([sample(0s, [worker(1, 10ms)]), sample(1s, [successor])]).readings == [lost]
}

test "a counter that goes backward, or an adopted process, excludes its window" {
  timeline = Timeline([
    sample(60s, [worker(1, 5s)]),
    sample(61s, [worker(1, 4s)]),
    sample(62s, [worker(1, 4s), worker(2, 30s)]),
  ])
  expect timeline.excluded_count(:counters_jumped) == 2
}

// The samples are really a second apart, whatever the clock shows.
fn readings_with_clock(seconds_shown: [Int]) -> List<Reading> {
  taken = List.filled_by(seconds_shown.size, i => {
    Sample { at: Moment.from_seconds(seconds_shown[i]), uptime: 1s * i, workers: [] }
  })

  Timeline(taken).readings
}

test "times that the clock skipped, or showed twice, are excluded" {
  expect readings_with_clock([0, 1, 9, 10]) == [idle, misdated, idle]
  expect readings_with_clock([0, 1, 2, 3, 2, 3, 4, 5])
    == [idle, misdated, misdated, misdated, misdated, misdated, idle]
}

test "a span excludes the windows that it overlaps, and each is counted once" {
  taken = List.filled_by(6, i => sample(1s * i, if i < 3 { [worker(1, 0s)] } else { [] }))
  var timeline = Timeline(taken)
  timeline.exclude_all([span(1s, 3s), span(1500ms, 2s), span(4500ms, 4500ms)], :log_gap)
  expect timeline.readings == [idle, :excluded(:log_gap), lost, idle, :excluded(:log_gap)]
}
