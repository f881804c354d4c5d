// Counts what the rules for kinds made of a log's requests.
import sorted
import ./kind_rules { Verdict }

pub type Coverage {
  pub readonly matched: Int = 0,
  pub readonly left_out: Int = 0,
  unmatched_by_path: Map<Text, Int> = Map(),
}

pub fn Coverage.new() -> Coverage { Coverage {} }

pub fn Coverage.add(edit self, verdict: Verdict, path: Str) {
  claim @matched == old @matched + if verdict is :matched(_) { 1 } else { 0 }
  claim @left_out == old @left_out + if verdict is :left_out { 1 } else { 0 }
  claim @unmatched_total()
    == (old self).unmatched_total() + if verdict is :unmatched { 1 } else { 0 }

  match verdict {
    :matched(_) => @matched += 1
    :left_out => @left_out += 1
    :unmatched => @unmatched_by_path.get_or_insert(path, 0) += 1
  }
}

pub fn Coverage.unmatched(self) -> Int {
  claim result == @unmatched_total()

  @unmatched_by_path.values().sum()
}

// Returns paths with their counts. Ties are in byte order.
pub fn Coverage.commonest_unmatched(self, limit: Size) -> List<(Str, Int)> {
  var ranked = @unmatched_by_path.map((path, count) => (-count, path[..]))

  // If the paths have ids, there may be millions, which would take seconds to sort.
  if ranked.size > limit { sorted.select_nth(edit ranked, limit, (a, b) => a < b) }
  ranked.first_items(limit).sorted().map(((negated, path)) => (path, -negated))
}

pub spec fn Coverage.unmatched_total(self) -> Int { @unmatched_by_path.values().sum() }
