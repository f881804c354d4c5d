import random
import ./fixtures { log_of, sample, worker }
import ./report { costs, window_summary }

fn warns_of_whole_seconds(log: Str, first_sample: Duration, window: Duration) -> Bool {
  timeline = Timeline(List.filled_by(30, i => sample(first_sample + window * i, [])))
  window_summary(timeline, log_of(log), 2s).contains("The log's times are whole seconds")
}

test "warns of a log that's in whole seconds" {
  expect warns_of_whole_seconds("search 1 1\ninvoice 2 3", first_sample: 800ms, window: 1s)
}

test "the warning on whole seconds comes just when its rule says, wherever the samples fall" (
  seed: u32,
) {
  var rng = random.new(seed), log = "", during = List<(Duration, Duration)>()
  lengths = List.filled_by(1 + rng.below(6), _ => [1s, 19.5s - 1us, 19.5s, 1h][rng.below(4)])
  first = 10s + [0s, 2ms, 500ms, 990ms][rng.below(4)]

  // Each window is joined from two, and some lose a worker.
  var last = first, taken = List.filled(1, sample(first, []))
  for length in lengths {
    taken.push(sample(last + length / 2, List.filled(rng.below(2), worker(1, 0s))))
    last += length
    taken.push(sample(last, []))
  }

  for _ in 0..=rng.below(4) {
    near = [first - 1us, first, first + 1s, last, last + 1us, last + 3h][rng.below(6)]
    end = if rng.chance(0.6) { near.round_down(1s) } else { near }
    start = if rng.chance(0.6) { end.round_down(1s) - 1s * rng.below(3) } else { end - 5ms }
    log += "search {Moment.epoch() + start} {Moment.epoch() + end}\n"
    if first <= end <= last { during.push((start, end)) }
  }

  is_coarse = during.all(((start, _)) => start == start.round_down(1s))
    or during.all(((_, end)) => end == end.round_down(1s))
  is_short = lengths.count(length => length < 19.5s) > lengths.count(length => length >= 19.5s)
  expect window_summary(Timeline.joined(taken, 2), log_of(log), 2s).contains("whole seconds")
    == (during.size > 0 and is_coarse and is_short)
}

// The windows and the requests both vary in length, about means that floats can't hold exactly.
test "if few requests are long, their note comes just when the mean is over half a window's" (
  seed: u32,
) {
  var rng = random.new(seed), log = ""
  half = 1us * rng.between(5000, 2_000_000)
  timeline = Timeline(List.filled_by(31, i => {
    sample(half * 2 * i + 1us * if i is 0 | 30 { 0 } else { rng.below(4000) }, [])
  }))

  excess = each(-1000, -1, 0, 1, 1000, 9_000_000)
  spreads = List.filled_by(rng.below(20), _ => rng.below(4000))
  extras = spreads.flat_map(spread => List.filled(9, -spread) + [9 * spread])
  for extra in extras + List.filled(9, 0) + [excess] {
    start = Moment.epoch() + half * rng.below(50)
    log += "invoice {start} {start + half + 1us * extra}\n"
  }

  seen = Observations(timeline, log_of(log))
  model = Model(seen)
  cautions = Cautions(model, seen, timeline, log_of(log))
  expect costs(model, seen, cautions).contains("the cost may be low: invoice.") == (excess > 0)
}
