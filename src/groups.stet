// Finds the kinds that always occur in the same proportion.
//
// No real pair is exact, since a window's edge sometimes falls between a basket and its stock
// check. And with heavy traffic, even unrelated kinds are within a percent of a fixed proportion.
// So a mismatch is judged against what unrelated arrivals would give. Where edges often split a
// pair, it's the companions module that finds it.
import math
import ./companions { Companions }
import ./observations { Kind, Observations }
import ./partitions { are_together, lists_each_once, times_listed }
import ./stretches { median_of }
import ./sums { Sum }

// Kinds are in proportion if their mismatch is at most this fraction of that.
const tolerance = 0.1

// Where running totals can find the pairs that edges split, no room has to be left for those. This
// is the mismatch of a companion that's missing one time in twenty.
const strict_tolerance = 0.025

// Kinds are given by their positions in the observations, and each is listed once.
pub data Groups {
  steady: List<Int>,  // These are in proportion to time itself, as the idle baseline is.
  varying: List<List<Int>>,
}

data Pattern {
  fractions: List<F64>,  // How much of the kind's total is in each window, with equal say.
  variation: F64,        // The mismatch between that and a perfectly steady rate.
  chance: F64,           // The mismatch that arriving at random would cause.
  size: F64,             // Its mismatch with no requests at all, once long windows are shrunk.
}

// Judges which pairs of kinds keep a fixed proportion, and which kinds keep one to time itself.
pub type Links { patterns: List<Pattern>, companions: Companions, known_sums: [Sum] }

pub fn Links.new(seen: Observations, known_sums: [Sum]) -> Links {
  Links { patterns: patterns_of(seen), companions: Companions(seen), known_sums }
}

pub fn Links.has(self, a: Int, b: Int) -> Bool {
  @look_alike(a, b) and not @has_more_parts(a, b) and not @has_more_parts(b, a)
}

fn Links.look_alike(self, a: Int, b: Int) -> Bool {
  allowed = if @companions.has_enough_windows() { strict_tolerance } else { tolerance }
  are_in_proportion(@patterns[a], @patterns[b], allowed) or @companions.has(a, b)
}

// A check looks like the main kind that makes it if the others are rare, but a mix needn't keep
// that proportion. It's the sum that puts them in one row. So this says whether a sum has `kind` on
// its left, something like `other` on its right, and more besides.
fn Links.has_more_parts(self, kind: Int, other: Int) -> Bool {
  @known_sums.any(sum => {
    if not sum.left.any(part => part.kind == kind) { return false }
    alike_count = sum.right.count(part => @look_alike(part.kind, other))
    alike_count > 0 and (sum.left.size > 1 or sum.right.size > alike_count)
  })
}

pub fn Groups.new(seen: Observations, known_sums: [Sum]) -> Groups {
  claim lists_each_once([result.steady] + result.varying, seen.kinds.size)

  // Kinds that are linked share a group.
  claim every a in 0..seen.kinds.size {
    every b in 0..a {
      if Links(seen, known_sums).has(a, b) { are_together([result.steady] + result.varying, a, b) }
    }
  }

  // Kinds that vary share a group only if a chain of links joins them.
  claim every side: List<Int> {
    if no_link_leaves(side, seen.kinds.size, (a, b) => Links(seen, known_sums).has(a, b)) {
      every group in result.varying { is_on_one_side(group, side) }
    }
  }

  // Only steady kinds go with the baseline, and no group of just those is kept from it.
  claim every kind in result.steady { Links(seen, known_sums).is_steady(kind) }
  claim every group in result.varying {
    any kind in group { not Links(seen, known_sums).is_steady(kind) }
  }

  links = Links(seen, known_sums)
  sets = linked_sets(seen.kinds.size, (a, b) => links.has(a, b))
  var groups = Groups { steady: [], varying: [] }
  for done, members in sets {
    invariant every kind: Int {
      groups.steady.count_of(kind) + times_listed(kind, groups.varying)
        == times_listed(kind, sets[..done])
    }

    invariant every set in sets[..done] {
      groups.varying.has(set) or every kind in set { groups.steady.has(kind) }
    }

    invariant every group in groups.varying { sets.has(group) }

    if members.all(kind => links.is_steady(kind)) {
      groups.steady.append(members)
    } else {
      groups.varying.push(members)
    }
  }

  prove every a in 0..seen.kinds.size {
    every b in 0..a {
      if are_together(sets, a, b) {
        (groups.steady.has(a) and groups.steady.has(b)) or are_together(groups.varying, a, b)
      }
    }
  }

  prove every group in groups.varying { ([groups.steady] + groups.varying).has(group) }
  prove ([groups.steady] + groups.varying).has(groups.steady)

  groups
}

fn as_fractions(amounts: [F64]) -> List<F64> {
  total = math.sum(amounts)
  amounts.map(amount => amount / total)
}

fn patterns_of(seen: Observations) -> List<Pattern> {
  // These would shrink each long window to the median.
  var scales = List.filled(seen.seconds.size, 1.0)
  median = median_of(seen.seconds)
  for window in seen.long_windows { scales[window] = median / seen.seconds[window] }

  steady = with_equal_say(as_fractions(seen.seconds), scales)
  window_seconds = math.dot(seen.seconds, scales) / F64(scales.size)
  seen.kinds.map(kind => {
    plain = as_fractions(kind.counts)
    fractions = with_equal_say(plain, scales)

    // Spreading a request over several windows smooths away some of its randomness.
    windows_spanned = 1.0 + kind.mean_seconds / window_seconds
    Pattern {
      variation: mismatch(fractions, steady),
      chance: math.dot(plain, scales) / (kind.total() * windows_spanned),
      size: math.sum_of_pairs(plain, scales, (fraction, scale) => (fraction * scale).powi(2)),
      fractions,
    }
  })
}

// Variance grows with a window's length, so this leaves a long one as much say as any other.
fn with_equal_say(fractions: [F64], scales: [F64]) -> List<F64> {
  List.filled_by(fractions.size, i => fractions[i] * scales[i].sqrt())
}

fn mismatch(a: [F64], b: [F64]) -> F64 { math.sum_of_pairs(a, b, (x, y) => (x - y) * (x - y)) }

pub fn Links.is_steady(self, kind: Int) -> Bool {
  pattern = @patterns[kind]

  // Where only a sliver of one request was seen, chance would excuse any pattern at all.
  pattern.variation <= tolerance * min(pattern.chance, pattern.size)
}

// The variation matters for a kind that's rare but regular, whose chance is large enough to hide
// all of a busy kind's ups and downs.
fn are_in_proportion(a: Pattern, b: Pattern, allowed: F64) -> Bool {
  mismatch(a.fractions, b.fractions)
    <= allowed * min(a.chance + b.chance, a.variation + b.variation)
}

// Two kinds that are linked always share a set, even if each is also close to a third.
fn linked_sets(kind_count: Size, are_linked: fn(Int, Int) -> Bool) -> List<List<Int>> {
  claim lists_each_once(result, kind_count)
  claim every a in 0..kind_count {
    every b in 0..a {
      if are_linked(a, b) { are_together(result, a, b) }
    }
  }

  claim every side: List<Int> {
    if no_link_leaves(side, kind_count, are_linked) {
      every set in result { is_on_one_side(set, side) }
    }
  }

  var sets = List<List<Int>>()
  for kind in 0..kind_count {
    invariant lists_each_once(sets, kind)
    invariant every a in 0..kind {
      every b in 0..a {
        if are_linked(a, b) { are_together(sets, a, b) }
      }
    }

    prove every other in 0..kind {
      any set in sets { set.has(other) }
    }

    sets = with_kind(sets, kind, other => are_linked(kind, other))
  }

  sets
}

// Adds a kind, and joins it with each set that it's linked to.
fn with_kind(sets: [List<Int>], kind: Int, is_linked: fn(Int) -> Bool) -> List<List<Int>> {
  claim every member: Int {
    times_listed(member, result) == times_listed(member, sets) + if member == kind { 1 } else { 0 }
  }

  claim result.size > 0
  claim every set in result[..result.size - 1] { sets.has(set) }
  claim every set in sets { set.any(is_linked) or result.has(set) }
  claim every member: Int {
    result[result.size - 1].has(member)
      == (member == kind or any set in sets { set.has(member) and set.any(is_linked) })
  }

  var joined: List<Int> = [kind], apart = List<List<Int>>()
  for done, set in sets {
    invariant every other in sets[..done] { other.any(is_linked) or apart.has(other) }
    invariant every member: Int {
      times_listed(member, apart) + joined.count_of(member)
        == times_listed(member, sets[..done]) + if member == kind { 1 } else { 0 }
    }

    invariant every member: Int {
      joined.has(member)
        == (member == kind
          or any other in sets[..done] { other.has(member) and other.any(is_linked) })
    }

    if set.any(is_linked) { joined.extend(set) } else { apart.push(set) }
  }

  apart + [joined.sorted()]
}

spec fn no_link_leaves(side: [Int], kind_count: Int, are_linked: fn(Int, Int) -> Bool) -> Bool {
  every a in 0..kind_count {
    every b in 0..a {
      if are_linked(a, b) { side.has(a) == side.has(b) }
    }
  }
}

spec fn is_on_one_side(set: [Int], side: [Int]) -> Bool {
  every a in set {
    every b in set { side.has(a) == side.has(b) }
  }
}
