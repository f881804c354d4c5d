import random
import ./fixtures { idle_timeline, log_of, sample, span }
import ./observations { Observations }
import ./windows { Timeline }

// Windows 0 to 3 are one stretch, with a mark each 0.8 seconds, and window 5 is another.
fn soft_starts_of(start: Str) -> List<SoftCount> {
  var timeline = idle_timeline(9)
  timeline.exclude_all([span(4s, 5s), span(6s, 7s)], :log_gap)
  Observations(timeline, log_of("search {start} 9")).kinds[0].soft_starts
}

fn soft_amounts_of(start: Str) -> List<F32> { soft_starts_of(start).map(count => count.amount) }

test "a soft start is divided between the nearest marks, and fades at a stretch's ends" {
  expect soft_amounts_of("0") == [0.0, 0.0, 0.0, 0.0, 0.0, 0.0, 0.0]
  expect soft_amounts_of("0.8") == [1.25, 0.0, 0.0, 0.0, 0.0, 0.0, 0.0]
  expect soft_amounts_of("1") == [0.9375, 0.3125, 0.0, 0.0, 0.0, 0.0, 0.0]
  expect soft_amounts_of("3.6") == [0.0, 0.0, 0.0, 0.625, 0.0, 0.0, 0.0]
  expect soft_amounts_of("4.5") == [0.0, 0.0, 0.0, 0.0, 0.0, 0.0, 0.0]
  expect soft_amounts_of("5.25") == [0.0, 0.0, 0.0, 0.0, 1.0, 0.0, 0.0]
  expect soft_amounts_of("5.5") == [0.0, 0.0, 0.0, 0.0, 2.0, 0.0, 0.0]
}

test "a soft start's slope says what a delay would do, short of the next mark" {
  second = each(0, 1, 2, 4, 5)
  expect soft_starts_of("{second}").map(count => count.amount + 0.125 * count.slope)
    == soft_amounts_of("{second}.125")
}

test "a timer's soft starts follow the soft seconds, however uneven the windows are" (seed: u32) {
  var rng = random.new(seed), taken = List.filled(1, sample(0s, [])), end = 0
  for _ in 0..12 {
    end += 1 + rng.below(3)
    taken.push(sample(1s * end, []))
  }

  var timeline = Timeline(taken)
  for _ in 0..rng.below(4) {
    timeline.exclude_all([timeline.window(rng.below(12))], :log_gap)
  }

  ticks = List.filled_by(50 * end, i => Moment.from_ms(20 * i + 10))
  seen = Observations(timeline, log_of(ticks.map(at => "health {at} {at}").join("\n")))
  for i, seconds in soft_seconds_of(seen.seconds, seen.stretches) {
    expect (F64(seen.kinds[0].soft_starts[i].amount) - 50.0 * seconds).abs() < 0.02
  }
}

expect pooled([1.0, 2.0, 4.0], 3) == [1.0, 2.0, 4.0]
expect pooled([1.0, 2.0, 4.0, 8.0, 16.0], 3) == [2.0, 9.0, 20.0]
