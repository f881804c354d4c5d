import random
import ./cautions { Cautions }
import ./fixtures { idle_timeline, log_of, sample, span }
import ./model { Model }

test "a request's share in an excluded window is left out, and isn't moved to another" {
  var timeline = idle_timeline(9)
  timeline.exclude_all([span(1s, 2s)], :log_gap)
  seen = Observations(timeline, log_of("search 0.5 2.5\nrefund 1.2 1.3\nexport 50 51"))
  expect seen.seconds == List.filled(8, 1.0)
  expect seen.kinds == [
    Kind {
      name: "search",
      counts: [0.25, 0.25, 0.0, 0.0, 0.0, 0.0, 0.0, 0.0],
      starts: [1, 0, 0, 0, 0, 0, 0, 0],
      soft_starts: [SoftCount { amount: 2.0, slope: -4.0 }] + List.filled(7, SoftCount {}),
      request_count: 1,
      mean_seconds: 2.0,
    },
  ]
  expect seen.stretches == [Stretch { first: 0, last: 0 }, Stretch { first: 1, last: 7 }]
  expect seen.unmeasured == ["export", "refund"]
}

test "a request starts in the window that holds its first moment, if that one is used" {
  var timeline = idle_timeline(9)
  timeline.exclude_all([span(1s, 2s)], :log_gap)
  log = log_of("a 1.9 2.5\na 3 3\na 3.9 6\na 8.9 12\na 9 9")
  expect Observations(timeline, log).kinds[0].starts == [0, 0, 2, 0, 0, 0, 0, 1]
}

test "refuses to fit too few windows" {
  expect Observations(idle_timeline(6), log_of("search 1 2")) fails TooFewWindows {
    usable: 6,
    needed: 7,
    kind_count: 1,
  }
}

test "kinds from outside the recording don't call for more windows" {
  seen = Observations(idle_timeline(7), log_of("search 1 2\nexport 7 8\nrefund 50 51"))
  expect seen.kinds.size == 1 and seen.unmeasured == ["export", "refund"]
}

test "kinds that are only in an excluded window don't call for more windows" {
  var timeline = idle_timeline(8)
  timeline.exclude_all([span(4s, 5s)], :worker_disappeared)
  seen = Observations(timeline, log_of("search 1 2\nprobe 4.5 4.6"))
  expect seen.kinds.size == 1 and seen.unmeasured == ["probe"]
}

test "the fit and the note on long requests see nothing of those that reach no used window" (
  excluded: List<u8>,
  requests: List<(u8, u8)>,
) {
  var timeline = idle_timeline(16)
  lost = excluded.first_items(8).map(window => Int(window % 16))
  timeline.exclude_all(lost.map(window => span(1s * window, 1s * (window + 1))), :log_gap)

  // Times are in halves of a second, so that many fall on an edge.
  var whole = "", reaching = ""
  for (offset, length) in requests {
    start = Int(offset % 36)
    end = start + Int(length % 8)
    line = "search {F64(start) / 2.0} {F64(end) / 2.0}\n"
    whole += line
    for window in start / 2..=max(start, end - 1) / 2 {
      if window < 16 and not lost.has(window) {
        reaching += line
        break
      }
    }
  }

  expect Observations(timeline, log_of(whole)).kinds
    == Observations(timeline, log_of(reaching)).kinds
  expect slow_kinds_of(timeline, log_of(whole)) == slow_kinds_of(timeline, log_of(reaching))
}

fn slow_kinds_of(timeline: Timeline, log: RequestLog) -> List<Text> {
  seen = Observations(timeline, log)
  Cautions(Model(seen), seen, timeline, log).slow_kinds
}

test "a fit is refused just if its used windows are too few for the kinds in them" (seed: u32) {
  var rng = random.new(seed), timeline = idle_timeline(16), text = "", present = Set<Int>()
  lost = List.filled_by(rng.below(12), _ => rng.below(16))
  timeline.exclude_all(lost.map(window => span(1s * window, 1s * (window + 1))), :log_gap)
  for _ in 0..rng.below(20) {
    kind = rng.below(12)
    window = rng.below(18)
    text += "kind{kind} {window} {window + rng.below(2)}\n"
    if window < 16 and not lost.has(window) { present.add(kind) }
  }

  usable = timeline.used_count()
  needed = present.size + 6
  var refusal: TooFewWindows? = none
  _ = Observations(timeline, log_of(text)) catch e { refusal = e }
  expect refusal
    == if usable < needed {
      TooFewWindows { usable, needed, kind_count: present.size }
    } else {
      none
    }
}

test "a window over twice the median is long, and is cut out of its stretch" {
  lengths = [9s, 1s, 1s, 2s, 1s, 2s + 1us, 1h, 1s, 1h, 1s, 1s, 3s]
  var timeline = Timeline(List.filled_by(13, i => {
    sample(1us * lengths[..i].sum(length => length.micros()), [])
  }))

  timeline.exclude_all([timeline.window(8)], :log_gap)
  seen = Observations(timeline, log_of("search 1 2"))
  expect seen.long_windows == [0, 5, 6, 10]
  expect seen.stretches.map(stretch => (stretch.first, stretch.last)) == [(1, 4), (7, 7), (8, 9)]
}
