// Divides the used windows into the stretches in which pairs and sums are looked for. A window is
// given by its position among the used ones.

// A window is long if it's over this many times the median. Joining leaves the last one under that.
const long_window_ratio = 2.0

// Neighboring windows, of which none is excluded or long. A long one would drown out the others'
// ups and downs.
pub data Stretch { first: Size, last: Size } where first <= last

pub fn Stretch.size(self) -> Int { @last - @first + 1 }

pub fn Stretch.has(self, position: Int) -> Bool { @first <= position <= @last }

pub fn median_of(seconds: [F64]) -> F64 { seconds.sorted()[seconds.size / 2] }

pub fn long_windows_of(seconds: [F64]) -> List<Int> {
  limit = long_window_ratio * median_of(seconds)
  List.filled_by(seconds.size, i => i).filter(i => seconds[i] > limit)
}

// `used` has each used window's index in the timeline.
pub fn stretches_of(used: [Int], long_windows: [Int]) -> List<Stretch> {
  claim are_stretches_of(result, used, long_windows)

  long = Set.of(long_windows)
  var stretches = List<Stretch>()
  for i, window in used {
    if long.has(i) { continue }
    if stretches.last() is some(open) and open.last + 1 == i and used[i - 1] + 1 == window {
      stretches[stretches.size - 1].last = i
    } else {
      stretches.push(Stretch { first: i, last: i })
    }
  }

  stretches
}

// The stretches have just the used windows that aren't long, in order. They part just where a
// window is excluded or long.
pub spec fn are_stretches_of(stretches: [Stretch], used: [Int], long_windows: [Int]) -> Bool {
  (every i in 0..used.size {
    long_windows.has(i) != any stretch in stretches { stretch.first <= i <= stretch.last }
  })
    and every k, stretch in stretches {
      stretch.last < used.size
        and (every i in stretch.first..stretch.last { used[i] + 1 == used[i + 1] })
        and if k > 0 {
          stretches[k - 1].last < stretch.first
            and (long_windows.has(stretch.first - 1)
              or used[stretch.first - 1] + 1 != used[stretch.first])
        }
    }
}
