// Predicts the load of a proposed mix of traffic.
//
// Each kind's rate is scaled by some factor. If a group's kinds are all scaled alike, so is its
// load. If they aren't, nobody knows which of them the load belongs to. But no cost is negative, so
// it's scaled by something between their least factor and their greatest.
import ./model { Bundle, KindRate, Model }
import ./regression { Estimate }
import ./sums { Sum, total_of }

// Typed rates never match a measured proportion exactly. A single figure is still given if the
// mismatch can move the load by no more than this fraction.
const proportion_slack = 0.05

// Rates that are copied from the report have three digits, so a sum can be out by this fraction.
const sum_slack = 0.01

pub type Rate = F64 where 0.0 <= it <= 1e12

// A kind that isn't named keeps its measured rate.
pub type Mix = Map<Text, Rate>

pub data Prediction {
  rates: List<KindRate>,
  load: Estimate,
  splits_a_group: Bool,  // If so, only the interval means anything.
}

pub data UnmeasuredKind { name: Text }

UnmeasuredKind is Shown {
  fn text(self) -> LogLine {
    "can't predict a load for {@name}, since no usable window has any"
  }
}

pub fn predict(model: Model, mix: Mix) -> Prediction {
  claim succeeds == every name, _ in mix {
    any term in model.terms {
      any kind in term.kinds { kind.name == name }
    }
  }

  // The load is midway between those at the least scales and the most, and its interval has both.
  claim if succeeds {
    spec bounds = determined_scales(model, mix)
    spec lower = model.loads.estimate(bounds.map(scale => scale.least))
    spec upper = model.loads.estimate(bounds.map(scale => scale.most))
    result.load.value == (lower.value + upper.value) / 2.0
      and result.load.low == min(lower.low, upper.low)
      and result.load.high == max(lower.high, upper.high)
      and result.splits_a_group == (upper.value - lower.value > 0.05 * upper.value)
  }

  // If a mix keeps the proportions in each row, it gets one figure, from each load times its
  // factor.
  claim every factors: List<F64> {
    if succeeds and scales_rows_by(factors, model, mix) {
      spec scaled = model.loads.estimate(factors)
      not result.splits_a_group
        and result.load.value == (scaled.value + scaled.value) / 2.0
        and result.load.low == scaled.low
        and result.load.high == scaled.high
    }
  }

  for name, _ in mix {
    is_measured = model.terms.any(term => term.kinds.any(kind => kind.name == name))
    if not is_measured { fail UnmeasuredKind { name } }
  }

  scales = determined_scales(model, mix)
  prove every factors: List<F64> {
    if scales_rows_by(factors, model, mix) {
      identical(scales.map(scale => scale.least), factors)
        and identical(scales.map(scale => scale.most), factors)
    }
  } by {
    prove every i, scale in scales {
      identical(scale.least, factors[i]) and identical(scale.most, factors[i])
    }
  }

  least = model.loads.estimate(scales.map(scale => scale.least))
  most = model.loads.estimate(scales.map(scale => scale.most))
  Prediction {
    rates: model.rows.flat_map(row => row.bundle.kinds).map(kind => proposed(kind, mix)),
    load: Estimate {
      value: (least.value + most.value) / 2.0,
      low: min(least.low, most.low),
      high: max(least.high, most.high),
    },
    splits_a_group: most.value - least.value > proportion_slack * most.value,
  }
}

fn proposed(measured: KindRate, mix: Mix) -> KindRate {
  KindRate { name: measured.name, per_second: mix.get(measured.name) else return measured }
}

data Scale { least: F64, most: F64 }

fn scale_of(bundle: Bundle, mix: Mix) -> Scale {
  claim result.encloses(bundle, mix), result.is_reached_by(bundle, mix)

  var factors = bundle.kinds.map(kind => proposed(kind, mix).per_second / kind.per_second)
  if bundle.has_baseline { factors.push(1.0) }
  factors.sort()
  Scale { least: factors[0], most: factors[factors.size - 1] }
}

// Returns a scale for each term. Terms that are tied by a sum can have their own only if the mix
// keeps that sum. Otherwise they're treated as one group.
fn determined_scales(model: Model, mix: Mix) -> List<Scale> {
  // Each scale allows for all of its term, and for nothing outside that term's row.
  claim result.size == model.terms.size
  claim every i, scale in result { scale.encloses(model.terms[i], mix) }
  claim every i, scale in result {
    any row in model.rows { row.terms.has(i) and scale.is_reached_by(row.bundle, mix) }
  }

  // If the mix breaks a tie, each scale allows for all of its row.
  claim if model.ties.any(tie => not keeps(mix, tie, model.kinds)) {
    every i, scale in result { allows_for_row(scale, i, model, mix) }
  }

  var scales = model.terms.map(term => scale_of(term, mix))
  keeps_sums = model.ties.all(tie => keeps(mix, tie, model.kinds))
    and model.loads.determines(scales.map(scale => scale.least))
    and model.loads.determines(scales.map(scale => scale.most))
  if keeps_sums { return scales }

  for done, row in model.rows {
    invariant every earlier in model.rows[..done] {
      every i in earlier.terms { allows_for_row(scales[i], i, model, mix) }
    }

    for term in row.terms { scales[term] = scale_of(row.bundle, mix) }
  }

  scales
}

// The measured rates are a little out too, since the recording's ends cut through some requests.
fn keeps(mix: Mix, sum: Sum, kinds: [KindRate]) -> Bool {
  measured_surplus = sum.surplus(1.0, kind => kinds[kind].per_second)
  slack = sum_slack * total_of(sum.left, kind => proposed(kinds[kind], mix).per_second)
  surplus = sum.surplus(1.0, kind => proposed(kinds[kind], mix).per_second)
  surplus.abs() <= measured_surplus.abs() + slack
}

spec fn factor_of(kind: KindRate, mix: Mix) -> F64 {
  (if mix.get(kind.name) is some(rate) { F64(rate) } else { kind.per_second }) / kind.per_second
}

// No mix changes the baseline.
spec fn is_factor_of(factor: F64, bundle: Bundle, mix: Mix) -> Bool {
  (bundle.has_baseline and identical(factor, 1.0))
    or any kind in bundle.kinds { identical(factor, factor_of(kind, mix)) }
}

spec fn Scale.encloses(self, bundle: Bundle, mix: Mix) -> Bool {
  not any factor: F64 {
    is_factor_of(factor, bundle, mix) and (factor < @least or factor > @most)
  }
}

spec fn allows_for_row(scale: Scale, term: Int, model: Model, mix: Mix) -> Bool {
  any row in model.rows { row.terms.has(term) and scale.encloses(row.bundle, mix) }
}

spec fn Scale.is_reached_by(self, bundle: Bundle, mix: Mix) -> Bool {
  is_factor_of(@least, bundle, mix) and is_factor_of(@most, bundle, mix)
}

// Each term has a factor, by which the mix scales everything in that term's row.
spec fn scales_rows_by(factors: [F64], model: Model, mix: Mix) -> Bool {
  factors.size == model.terms.size and every row in model.rows {
    every term in row.terms {
      every factor: F64 {
        if is_factor_of(factor, row.bundle, mix) { identical(factor, factors[term]) }
      }
    }
  }
}
