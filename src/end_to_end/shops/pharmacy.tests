// The made-up server that tests on several subjects share.
import ../../fixtures { traffic }
import ../recordings { Recording, Requests, each_second }

// Forty seconds at a pharmacy that idles at 0.05 cores. A search costs 2 ms, an invoice 40 ms, and
// a basket with its two stock checks 10 ms. A worker dies in window 10, and the log loses windows
// 20 to 22. Those four windows get `stray` processor time as well.
pub fn pharmacy(stray: Duration = 0s) -> Recording {
  kinds: List<(Str, Duration, List<F64>)> = [
    ("search", 2ms, traffic(1).map(count => count + 1.0)),
    ("invoice", 40ms, traffic(2)),
    ("basket", 8ms, traffic(3)),
    ("stock", 1ms, traffic(3).map(count => 2.0 * count)),
  ]
  var extra_ms = List.filled_by(40, window => if window is 10 | 20..=22 { stray.ms() } else { 0 })
  var logged: List<Requests> = [Requests { text: "refund", length: 10ms, starts_ms: [10_600] }]
  for (text, cost, counts) in kinds {
    var starts_ms = List<Int>()
    for window in 0..40 {
      count = counts[window].to_int() else panic("a count is whole")
      if window is 20..=22 {
        extra_ms[window] += cost.ms() * count
      } else {
        starts_ms.grow_by(count, 1000 * window + 500)
      }
    }

    logged.push(Requests { text, length: 10ms, cost, starts_ms })
  }

  Recording { edges: each_second(40), traffic: logged, idle_ms: 50, extra_ms, lost_workers: [10] }
}

pub const pharmacy_report: Str = embed "../../../test/pharmacy.txt"
