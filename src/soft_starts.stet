// Counts starts in a way that a short delay hardly changes, which the search for sums needs.
//
// Such a delay can move a whole start across an edge, but moves only a little of a soft start.
// Each window of a stretch has a mark, and a request counts toward a mark by how near it starts.
// The marks are evenly spaced between the stretch's ends, where a request counts for nothing, since
// a delay could have moved it from or to a window that's excluded or long.
import ./stretches { Stretch }

// The starts at one mark. The slope is how fast a delay would change the amount, by the window.
pub data SoftCount { amount: F32 = 0.0, slope: F32 = 0.0 }

fn SoftCount.add(edit self, amount: F64, slope: F64) {
  @amount += F32(amount)
  @slope += F32(slope)
}

// Counts a request that starts this fraction of the way through a window of the timeline. `used`
// has each used window's index there.
pub fn add_soft_start(
  edit soft_starts: [SoftCount],
  window: Int,
  fraction: F64,
  used: [Int],
  stretches: [Stretch],
) {
  stretch =
    stretches.get(stretches.partition_point(earlier => used[earlier.last] < window)) else return
  if window < used[stretch.first] { return }

  spaces_per_window = F64(stretch.size() + 1) / F64(stretch.size())
  place = spaces_per_window * (F64(window - used[stretch.first]) + fraction)
  marks_passed = place.floor().to_int() else panic("a used window has a length")
  toward_next = place - F64(marks_passed)

  // The factor makes up for what's lost at the ends, so that an even rate looks even.
  next = stretch.first + marks_passed
  slope = spaces_per_window.powi(2)
  if stretch.has(next - 1) {
    soft_starts[next - 1].add(spaces_per_window * (1.0 - toward_next), -slope)
  }

  if stretch.has(next) {
    soft_starts[next].add(spaces_per_window * toward_next, slope)
  }
}

// Returns the soft starts that a steady request each second would have. A mark reaches into the
// windows on each side of its own, so these differ from the lengths wherever those are uneven.
pub fn soft_seconds_of(seconds: [F64], stretches: [Stretch]) -> List<F64> {
  var soft = List.filled(seconds.size, 0.0)
  for stretch in stretches {
    for window in stretch.first..=stretch.last { soft[window] = seconds[window] }
    for later in stretch.first + 1..=stretch.last {
      // The edge before this window is this far from the earlier one's mark to its own.
      place = F64(later - stretch.first) / F64(stretch.size())
      growth = seconds[later] - seconds[later - 1]
      soft[later - 1] += growth * (1.0 - place).powi(2) / 2.0
      soft[later] -= growth * place.powi(2) / 2.0
    }
  }

  soft
}

// Divides each window's amount between the two nearest of some evenly spaced points.
pub fn pooled(amounts: [F64], point_count: Size) -> List<F64> {
  require 2 <= point_count <= amounts.size

  steps = amounts.size - 1
  var points = List.filled(point_count, 0.0), point = 0, beyond = 0
  for amount in amounts {
    if beyond > steps {
      point += 1
      beyond -= steps
    }

    passed_on = amount * F64(beyond) / F64(steps)
    points[point] += amount - passed_on
    points[point + 1] += passed_on
    beyond += point_count - 1
  }

  points
}
