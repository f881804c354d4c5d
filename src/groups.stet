// Finds the kinds that always occur in the same proportion.
//
// No real pair is exact, since a window's edge sometimes falls between a basket and its stock
// check. And with heavy traffic, even unrelated kinds are within a percent of a fixed proportion.
// So a mismatch is judged against what unrelated arrivals would give. Where edges often split a
// pair, it's the companions module that finds it.
import math
import ./companions { Companions }
import ./observations { Kind, Observations }

// Kinds are in proportion if their mismatch is at most this fraction of that.
const tolerance = 0.1

// Where running totals can find the pairs that edges split, no room has to be left for those. This
// is the mismatch of a companion that's missing one time in twenty.
const strict_tolerance = 0.025

// Kinds are given by their positions in the observations, and each is listed once.
pub data Groups {
  steady: List<Int>,  // These are in proportion to time itself, as the idle baseline is.
  varying: List<List<Int>>,
}

data Pattern {
  fractions: List<F64>,  // How much of the kind's total is in each window.
  variation: F64,        // The mismatch between that and a perfectly steady rate.
  chance: F64,           // The mismatch that arriving at random would cause.
}

pub fn Groups.new(seen: Observations) -> Groups {
  patterns = seen.kinds.map(kind => pattern_of(kind, seen))
  companions = Companions(seen)
  allowed = if companions.has_enough_windows() { strict_tolerance } else { tolerance }
  sets = linked_sets(patterns.size, (a, b) => {
    are_in_proportion(patterns[a], patterns[b], allowed) or companions.has(a, b)
  })

  var groups = Groups { steady: [], varying: [] }
  for members in take sets {
    if members.all(kind => is_steady(patterns[kind])) {
      groups.steady.append(members)
    } else {
      groups.varying.push(members)
    }
  }

  groups
}

pub fn as_fractions(amounts: [F64]) -> List<F64> {
  total = math.sum(amounts)
  amounts.map(amount => amount / total)
}

fn pattern_of(kind: Kind, seen: Observations) -> Pattern {
  fractions = as_fractions(kind.counts)

  // Spreading a request over several windows smooths away some of its randomness.
  windows_spanned = 1.0 + kind.mean_seconds / seen.window_seconds()
  Pattern {
    variation: mismatch(fractions, as_fractions(seen.seconds)),
    chance: 1.0 / (kind.total() * windows_spanned),
    fractions,
  }
}

fn mismatch(a: [F64], b: [F64]) -> F64 { math.sum_of_pairs(a, b, (x, y) => (x - y) * (x - y)) }

fn is_steady(pattern: Pattern) -> Bool {
  // Where only a sliver of one request was seen, chance would excuse any pattern at all.
  pattern.variation
    <= tolerance * min(pattern.chance, math.dot(pattern.fractions, pattern.fractions))
}

// The variation matters for a kind that's rare but regular, whose chance is large enough to hide
// all of a busy kind's ups and downs.
fn are_in_proportion(a: Pattern, b: Pattern, allowed: F64) -> Bool {
  mismatch(a.fractions, b.fractions)
    <= allowed * min(a.chance + b.chance, a.variation + b.variation)
}

// Two kinds that are linked always share a set, even if each is also close to a third.
fn linked_sets(kind_count: Size, are_linked: fn(Int, Int) -> Bool) -> List<List<Int>> {
  var sets = List<List<Int>>()
  for kind in 0..kind_count {
    var joined: List<Int> = [kind], apart = List<List<Int>>()
    for set in take sets {
      if set.any(other => are_linked(kind, other)) { joined.append(set) } else { apart.push(set) }
    }

    sets = apart + [joined.sorted()]
  }

  sets
}
