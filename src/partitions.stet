// Terms and lemmas for claims about dividing numbered things, such as kinds, into sets.

// The sets have each number below `count` once between them, and no other.
pub spec fn lists_each_once(sets: [List<Int>], count: Int) -> Bool {
  (every set in sets {
    every member in set { 0 <= member < count }
  }) and every member in 0..count { times_listed(member, sets) == 1 }
}

pub spec fn times_listed(member: Int, sets: [List<Int>]) -> Int {
  sets.sum(set => set.count_of(member))
}

pub spec fn are_together(sets: [List<Int>], a: Int, b: Int) -> Bool {
  any set in sets { set.has(a) and set.has(b) }
}

pub spec fn sum_at(positions: [Int], amounts: [Int]) -> Int {
  positions.sum(at => amounts.get(at) else 0)
}

pub proof fn is_in_one_set(member: Int, sets: [List<Int>]) {
  require times_listed(member, sets) == 1
  claim sets.count(set => set.has(member)) == 1, any set in sets { set.has(member) }
}

// Adding up some amounts a set at a time gives their total.
pub proof fn regrouped_sum(sets: [List<Int>], amounts: [Int]) {
  require every at in 0..amounts.size { times_listed(at, sets) == 1 }
  claim sets.sum(set => sum_at(set, amounts)) == amounts.sum()

  if amounts.size > 0 {
    regrouped_sum(sets, amounts[..amounts.size - 1])
    last_amount_in_sets(sets, amounts)
  }
}

proof fn last_amount_in_sets(sets: [List<Int>], amounts: [Int]) {
  require amounts.size > 0

  spec last = amounts.size - 1
  claim sets.sum(set => sum_at(set, amounts))
    == sets.sum(set => sum_at(set, amounts[..last])) + times_listed(last, sets) * amounts[last]

  if sets.last() is some(set) {
    last_amount_in_sets(sets[..sets.size - 1], amounts)
    last_amount_in_set(set, amounts)
  }
}

proof fn last_amount_in_set(set: [Int], amounts: [Int]) {
  require amounts.size > 0

  spec last = amounts.size - 1
  claim sum_at(set, amounts) == sum_at(set, amounts[..last]) + set.count_of(last) * amounts[last]
}
