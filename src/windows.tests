import ./fixtures { sample, span, worker }

const lost: Reading = :excluded(:worker_disappeared)
const misdated: Reading = :excluded(:clock_changed)
const idle: Reading = :cpu(0s)

test "a window has the time of all its workers, and all of a new one's" {
  timeline = Timeline([
    sample(0s, [worker(1, 5s), worker(2, 7s)]),
    sample(1s, [worker(2, 7200ms), worker(1, 5100ms), worker(3, 40ms)]),
  ])
  expect timeline.readings == [:cpu(340ms)]
}

test "a worker's exit and its parent's wait are both excluded" {
  zombie = Worker { ..worker(2, 9s), is_zombie: true }
  timeline = Timeline([
    sample(0s, [worker(1, 0s), worker(2, 9s)]),
    sample(1s, [worker(1, 0s), zombie]),
    sample(2s, [worker(1, 0s), zombie]),
    sample(3s, [worker(1, 9s)]),
    sample(4s, [worker(1, 9s)]),
  ])
  expect timeline.readings == [lost, idle, lost, idle]
  expect timeline.excluded_count(:worker_disappeared) == 2
}

test "a reused pid doesn't hide a disappearance" {
  successor = Worker { pid: 1, started: 500ms, cpu: 20ms }
  expect Timeline([sample(0s, [worker(1, 10ms)]), sample(1s, [successor])]).readings == [lost]
}

test "a counter that goes backward, or an adopted process, excludes its window" {
  timeline = Timeline([
    sample(60s, [worker(1, 5s)]),
    sample(61s, [worker(1, 4s)]),
    sample(62s, [worker(1, 4s), worker(2, 30s)]),
  ])
  expect timeline.excluded_count(:counters_jumped) == 2
}

// The samples are really a second apart, whatever the clock shows.
fn readings_with_clock(seconds_shown: [Int]) -> List<Reading> {
  taken = List.filled_by(seconds_shown.size, i => {
    Sample { at: Moment.from_seconds(seconds_shown[i]), uptime: 1s * i, workers: [] }
  })

  Timeline(taken).readings
}

test "times that the clock skipped, or showed twice, are excluded" {
  expect readings_with_clock([0, 1, 9, 10]) == [idle, misdated, idle]
  expect readings_with_clock([0, 1, 2, 3, 2, 3, 4, 5])
    == [idle, misdated, misdated, misdated, misdated, misdated, idle]
}

test "a span excludes the windows that it overlaps, and each is counted once" {
  taken = List.filled_by(6, i => sample(1s * i, if i < 3 { [worker(1, 0s)] } else { [] }))
  var timeline = Timeline(taken)
  timeline.exclude_all([span(1s, 3s), span(1500ms, 2s), span(4500ms, 4500ms)], :log_gap)
  expect timeline.readings == [idle, :excluded(:log_gap), lost, idle, :excluded(:log_gap)]
}

// Each number picks one of the processes. The first is the parent of the rest, and never exits.
type Event = work(u8, u8) | fork | exit(u8) | wait_for(u8)

// Returns the samples of a server that does these things, and what each window should read.
fn play(windows: [List<Event>]) -> (List<Sample>, List<Reading>) {
  var workers: List<Worker> = [worker(1, 1h), worker(2, 1h)], next_pid = 3
  var taken: List<Sample> = [sample(0s, workers)], expected = List<Reading>()
  for second, events in windows {
    first_unseen = next_pid
    var work = 0s, is_lost = false
    for event in events {
      match event {
        :work(pick, ticks) => if not workers[pick % workers.size].is_zombie {
          workers[pick % workers.size].cpu += 10ms * ticks
          work += 10ms * ticks
        }
        :fork => {
          workers.push(Worker { pid: next_pid, started: 1s * second, cpu: 0s })
          next_pid += 1
        }
        :exit(pick) => {
          child = pick % workers.size
          if child == 0 or workers[child].is_zombie { continue }
          workers[child].is_zombie = true
          is_lost = is_lost or workers[child].pid < first_unseen
        }
        :wait_for(pick) => if workers[pick % workers.size].is_zombie {
          child = workers.remove(pick % workers.size)
          workers[0].cpu += child.cpu
          is_lost = is_lost or child.pid < first_unseen
        }
      }
    }

    taken.push(sample(1s * (second + 1), workers))
    expected.push(if is_lost { lost } else { :cpu(work) })
  }

  (taken, expected)
}

test "a used window has just the work that was done in it" (windows: List<List<Event>>) {
  (taken, expected) = play(windows)
  expect Timeline(taken).readings == expected
}

// Window i has 2^i ms of work, so a total says which windows are in it.
fn doubling_samples(window_count: Size) -> List<Sample> {
  List.filled_by(window_count + 1, i => sample(1s * i, [worker(1, 1ms * (2.pow(i) - 1))]))
}

test "windows are joined from the first, and those left over go into the last" {
  timeline = Timeline.joined(doubling_samples(8), 3)
  expect timeline.edges == [0, 3, 8].map(Moment.from_seconds)[..]
  expect timeline.readings == [:cpu(7ms), :cpu(248ms)]
  expect timeline.joined_from == 8
}

test "too few windows to join make one" {
  expect Timeline.joined(doubling_samples(3), each(3, 4, Int.max_value())).readings == [:cpu(7ms)]
}

test "a worker that comes and goes inside a joined window excludes it" {
  helper = Worker { pid: 2, started: 500ms, cpu: 0s }
  taken = List.filled_by(7, i => sample(1s * i, if i == 1 { [helper] } else { [] }))
  expect Timeline.joined(taken, 3).readings == [lost, idle]
}

test "a counter that goes backward and recovers inside a joined window excludes it" {
  taken = List.filled_by(7, i => sample(1s * i, [worker(1, if i == 4 { 0s } else { 5s })]))
  expect Timeline.joined(taken, 3).readings == [idle, :excluded(:counters_jumped)]
}

test "a joined window is counted under its ends' reason, or else its parts' first in the summary" {
  jumped: Reading = :excluded(:counters_jumped)
  expect joined_reading(misdated, parts: [lost, misdated]) == misdated
  expect joined_reading(idle, parts: [misdated, jumped, lost]) == lost
  expect joined_reading(idle, parts: [misdated, jumped, idle]) == jumped
}

// The clock is ahead by these numbers of milliseconds.
fn joined_with_clock(errors_ms: [Int]) -> List<Reading> {
  taken = List.filled_by(errors_ms.size, i => {
    Sample { ..sample(1s * i + 1ms * errors_ms[i], []), uptime: 1s * i }
  })

  Timeline.joined(taken, 3).readings
}

test "a joined window is excluded if its clock is set and put back, or by too much in small steps" {
  expect joined_with_clock([0, 200, 0, 0, 0, 0, 0]) == [misdated, idle]
  expect joined_with_clock([0, 30, 60, 60, 60, 90, 90]) == [misdated, idle]
}

test "a joined window has the work of its parts, unless one lost a worker" (
  first: List<Event>,
  rest: List<List<Event>>,
) {
  size = each(1..=5)
  (taken, parts) = play([first] + rest)
  var expected = List<Reading>()
  for i, part in parts {
    if i == 0 or (i % size == 0 and i + size <= parts.size) { expected.push(idle) }
    edit total = expected[expected.size - 1]
    total = if total is :cpu(sum) and part is :cpu(work) { :cpu(sum + work) } else { lost }
  }

  expect Timeline.joined(taken, size).readings == expected
}
