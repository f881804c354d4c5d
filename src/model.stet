// Fits a load to each group of kinds, and to the idle baseline. A load is in cores, which is
// processor seconds each second.
import ./groups { Groups, Links }
import ./loads { Loads }
import ./observations { Observations }
import ./partitions {
  are_together, is_in_one_set, lists_each_once, regrouped_sum, sum_at, times_listed,
}
import ./regression { Estimate }
import ./sums { Sum }

pub data KindRate { name: Text, per_second: F64 }

// Things that share one load. The rarest kind comes first.
pub data Bundle { has_baseline: Bool, kinds: List<KindRate> }

fn Bundle.new(has_baseline: Bool, kinds: [KindRate]) -> Bundle {
  claim result.has_baseline == has_baseline, is_permutation(result.kinds, kinds)
  claim every name: Text {
    result.times_named(name) == kinds.count(kind => kind.name == name)
  }

  Bundle { has_baseline, kinds: kinds.sorted_by(kind => kind.per_second) }
}

// A line of the results. It has one term, unless several are tied by a sum, as when each search and
// each basket makes one sign-in check. The data then fix only their total.
pub data Row { terms: List<Int>, bundle: Bundle, load: Estimate }

// Returns the processor seconds for one request of the rarest kind, and the others that go with it.
pub fn Row.cost(self) -> Estimate? {
  if @bundle.has_baseline { return none }
  @load.times(1.0 / @bundle.kinds[0].per_second)
}

// A term is a group of kinds, and has one load. The first is the baseline's.
pub type Model {
  pub readonly kinds: List<KindRate>,  // A sum gives its kinds by their positions here.
  pub readonly terms: List<Bundle>,
  pub readonly ties: List<Sum>,  // The sums that span several terms.
  pub readonly loads: Loads,
  pub readonly rows: List<Row>,  // The heaviest comes first.
  pub readonly explained: F64,   // The requests explain this much of the load's variance.
}
  claim rows_hold_terms(@rows, @terms)

pub fn Model.new(seen: Observations) -> Model {
  // Each kind is in exactly one row, and so is the idle baseline.
  claim every name: Text {
    result.rows.sum(row => row.bundle.times_named(name))
      == seen.kinds.count(kind => kind.name == name)
  }

  claim result.rows.count(row => row.bundle.has_baseline) == 1

  // Kinds that are linked share a row.
  claim every a in 0..seen.kinds.size {
    every b in 0..a {
      if Links(seen, sums.find(seen)).has(a, b) {
        any row in result.rows {
          row.bundle.has(seen.kinds[a].name) and row.bundle.has(seen.kinds[b].name)
        }
      }
    }
  }

  // Each sum that spans several terms is a tie, and one row has all of the terms that it involves.
  spec grouped = Groups(seen, sums.find(seen))
  spec members = [grouped.steady] + grouped.varying
  claim identical(result.ties, ties_between(members, sums.find(seen)))
  claim identical(result.kinds, rates_of(seen))
  claim every tie in result.ties {
    every a in 0..members.size {
      every b in 0..members.size {
        if involves(tie, a, members) and involves(tie, b, members) {
          any row in result.rows { row.terms.has(a) and row.terms.has(b) }
        }
      }
    }
  }

  // Each term is one of the groups. A row has several only if none of them is separable.
  claim are_terms_of(result.terms, members, seen)
  claim every row in result.rows {
    row.bundle.is_drawn_from(row.terms, result.terms) and every term in row.terms {
      row.terms.size == 1 or not is_separable(term, members, result.ties, result.loads)
    }
  }

  // The terms, which a prediction goes by, also have each kind once.
  claim every name: Text {
    result.terms.sum(term => term.times_named(name)) == seen.kinds.count(kind => kind.name == name)
  }

  found = sums.find(seen)
  groups = Groups(seen, found)
  sets = [groups.steady] + groups.varying
  terms = terms_of(sets, seen)
  loads = Loads(sets, seen)
  ties = ties_between(sets, found)
  rows = rows_of(terms, loads, term => is_separable(term, sets, ties, loads))
  prove every tie in ties {
    every term in 0..sets.size {
      if involves(tie, term, sets) { not is_separable(term, sets, ties, loads) }
    }
  }

  prove every a in 0..seen.kinds.size {
    every b in 0..a {
      if are_together(sets, a, b) {
        any term in terms {
          term.has(seen.kinds[a].name) and term.has(seen.kinds[b].name)
        }
      }
    }
  }

  Model {
    explained: loads.explained_fraction(seen),
    kinds: rates_of(seen),
    terms,
    ties,
    loads,
    rows,
  }
}

// A sum that's all in one term says no more than that term's proportion does.
fn ties_between(sets: [List<Int>], found: [Sum]) -> List<Sum> {
  terms = List.filled_by(sets.size, term => term)
  found.filter(sum => terms.count(term => involves(sum, term, sets)) > 1)
}

// Each term has one of the sets of kinds. A sum's timer is in the first, with the baseline.
fn involves(sum: Sum, term: Int, sets: [List<Int>]) -> Bool {
  (term == 0 and sum.steady_rate != 0.0)
    or (sets.get(term) is some(set) and set.any(kind => sum.has(kind)))
}

// The first set of kinds goes with the baseline.
fn terms_of(sets: [List<Int>], seen: Observations) -> List<Bundle> {
  proved require lists_each_once(sets, seen.kinds.size)
  claim are_terms_of(result, sets, seen)
  claim every name: Text {
    result.sum(term => term.times_named(name)) == seen.kinds.count(kind => kind.name == name)
  }

  terms = List.filled_by(sets.size, i => term_of(sets[i], i == 0, seen))
  prove every name: Text {
    terms.sum(term => term.times_named(name)) == seen.kinds.count(kind => kind.name == name)
  } by {
    regrouped_sum(sets, name_marks(seen, name))
  }

  terms
}

fn term_of(members: [Int], has_baseline: Bool, seen: Observations) -> Bundle {
  claim result.has_baseline == has_baseline
  claim every own in result.kinds {
    any kind in members { seen.kinds.get(kind)?.name == own.name }
  }

  claim every kind in members {
    0 <= kind < seen.kinds.size and result.has(seen.kinds[kind].name)
  }

  claim every name: Text {
    result.times_named(name) == sum_at(members, name_marks(seen, name))
  }

  Bundle(has_baseline, members.map(kind => rate_of(kind, seen)))
}

fn rates_of(seen: Observations) -> List<KindRate> {
  List.filled_by(seen.kinds.size, kind => rate_of(kind, seen))
}

fn rate_of(kind: Int, seen: Observations) -> KindRate {
  KindRate {
    name: seen.kinds[kind].name,
    per_second: seen.kinds[kind].total() / seen.total_seconds(),
  }
}

fn rows_of(terms: [Bundle], loads: Loads, stands_alone: fn(Int) -> Bool) -> List<Row> {
  proved require terms.size > 0, every i, term in terms { term.has_baseline == (i == 0) }
  claim result.count(row => row.bundle.has_baseline) == 1
  claim every name: Text {
    result.sum(row => row.bundle.times_named(name)) == terms.sum(term => term.times_named(name))
  }

  claim rows_hold_terms(result, terms)
  claim every term in terms {
    any row in result { row.bundle.includes(term) }
  }

  claim every row in result {
    row.bundle.is_drawn_from(row.terms, terms)
      and every term in row.terms { row.terms.size == 1 or not stands_alone(term) }
  }

  claim every a in 0..terms.size {
    every b in 0..terms.size {
      if not stands_alone(a) and not stands_alone(b) {
        any row in result { row.terms.has(a) and row.terms.has(b) }
      }
    }
  }

  sets = separable_sets(terms.size, stands_alone)
  rows = sets.map(set => row_of(set, terms, loads))

  prove every name: Text {
    rows.sum(row => row.bundle.times_named(name)) == terms.sum(term => term.times_named(name))
  } by {
    regrouped_sum(sets, terms.map(term => term.times_named(name)))
    prove every i in 0..sets.size {
      rows[i].bundle.times_named(name) == sum_at(sets[i], terms.map(term => term.times_named(name)))
    }
  }

  prove every i in 0..sets.size { rows[i].bundle.has_baseline == sets[i].has(0) }
  proof one_row_has_the_baseline(rows, sets)

  prove every i in 0..terms.size {
    any row in rows { row.terms.has(i) }
  } by {
    is_in_one_set(i, sets)
  }

  // A term is in the row that lists its number.
  prove every i in 0..terms.size {
    any row in rows { row.bundle.includes(terms[i]) }
  }

  rows.sorted_by(row => -row.load.value)
}

// Each term that can stand alone has a set of its own, and the rest share one.
fn separable_sets(term_count: Size, stands_alone: fn(Int) -> Bool) -> List<List<Int>> {
  claim lists_each_once(result, term_count)
  claim every set in result {
    every term in set { set.size == 1 or not stands_alone(term) }
  }

  claim every a in 0..term_count {
    every b in 0..term_count {
      if not stands_alone(a) and not stands_alone(b) { are_together(result, a, b) }
    }
  }

  var sets = List<List<Int>>(), tied = List<Int>()
  for term in 0..term_count {
    invariant every other: Int {
      times_listed(other, sets) + tied.count_of(other) == if 0 <= other < term { 1 } else { 0 }
    }

    invariant every other in 0..term { stands_alone(other) or tied.has(other) }

    if stands_alone(term) { sets.push([term]) } else { tied.push(term) }
  }

  // The whole load is always determined, and so is what's left of it after the other rows.
  if not tied.is_empty() { sets.push(tied) }
  sets
}

// The fit can seem to determine a tied term, since window edges divide long and short requests
// differently. But that only shows when in a request the work is done, and not which kind does it.
fn is_separable(term: Int, sets: [List<Int>], ties: [Sum], loads: Loads) -> Bool {
  not ties.any(tie => involves(tie, term, sets)) and loads.determines(selecting([term], sets.size))
}

fn row_of(set: [Int], terms: [Bundle], loads: Loads) -> Row {
  claim result.terms == set, identical(result.bundle, combined(set, terms))

  load = loads.estimate(selecting(set, terms.size))
  Row { terms: set, bundle: combined(set, terms), load }
}

fn combined(set: [Int], terms: [Bundle]) -> Bundle {
  claim every term in set { 0 <= term < terms.size and result.includes(terms[term]) }
  claim result.is_drawn_from(set, terms)
  claim result.has_baseline == any term in set { terms[term].has_baseline }
  claim every name: Text {
    result.times_named(name) == sum_at(set, terms.map(term => term.times_named(name)))
  }

  Bundle(set.any(term => terms[term].has_baseline), set.flat_map(term => terms[term].kinds))
}

fn selecting(chosen: [Int], term_count: Size) -> List<F64> {
  List.filled_by(term_count, term => if chosen.has(term) { 1.0 } else { 0.0 })
}

pub spec fn Bundle.times_named(self, name: Str) -> Int { @kinds.count(kind => kind.name == name) }

pub spec fn Bundle.has(self, name: Str) -> Bool {
  any kind in @kinds { kind.name == name }
}

pub spec fn Bundle.includes(self, other: Bundle) -> Bool {
  (@has_baseline or not other.has_baseline) and every kind in other.kinds {
    any own in @kinds { identical(own, kind) }
  }
}

spec fn Bundle.is_drawn_from(self, set: [Int], terms: [Bundle]) -> Bool {
  every kind in @kinds {
    any i in set { terms.get(i) is some(term) and term.has(kind.name) }
  }
}

spec fn rows_hold_terms(rows: [Row], terms: [Bundle]) -> Bool {
  (every i in 0..terms.size {
    any row in rows { row.terms.has(i) }
  })
    and every row in rows {
      every i in row.terms { 0 <= i < terms.size and row.bundle.includes(terms[i]) }
    }
}

spec fn are_terms_of(terms: [Bundle], sets: [List<Int>], seen: Observations) -> Bool {
  terms.size == sets.size and every i, term in terms {
    term.has_baseline == (i == 0)
      and (every member in sets[i] { seen.kinds.get(member) is some(kind) and term.has(kind.name) })
      and every kind in term.kinds {
        any member in sets[i] { seen.kinds.get(member)?.name == kind.name }
      }
  }
}

spec fn name_marks(seen: Observations, name: Str) -> [Int] {
  seen.kinds.map(kind => if kind.name == name { 1 } else { 0 })
}

proof fn one_row_has_the_baseline(rows: [Row], sets: [List<Int>]) {
  require rows.size == sets.size, times_listed(0, sets) == 1
  require every i in 0..sets.size { rows[i].bundle.has_baseline == sets[i].has(0) }
  claim rows.count(row => row.bundle.has_baseline) == 1
}
