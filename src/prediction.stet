// Predicts the load of a proposed mix of traffic.
//
// Each kind's rate is scaled by some factor. If a group's kinds are all scaled alike, so is its
// load. If they aren't, nobody knows which of them the load belongs to. But no cost is negative, so
// it's scaled by something between their least factor and their greatest.
import ./model { Bundle, KindRate, Model }
import ./regression { Estimate }

// Typed rates never match a measured proportion exactly. A single figure is still given if the
// mismatch can move the load by no more than this fraction.
const proportion_slack = 0.05

pub type Rate = F64 where 0.0 <= it <= 1e12, "has to be from 0 to 1e12 requests a second"

// A kind that isn't named keeps its measured rate.
pub type Mix = Map<Text, Rate>

pub data Prediction {
  rates: List<KindRate>,
  load: Estimate,
  splits_a_group: Bool,  // If so, only the interval means anything.
}

pub data UnmeasuredKind { name: Text }

UnmeasuredKind is Shown {
  fn text(self) -> LogLine {
    "can't predict a load for {@name}, since no usable window has any"
  }
}

pub fn predict(model: Model, mix: Mix) -> Prediction {
  claim succeeds == every name, _ in mix {
    any term in model.terms {
      any kind in term.kinds { kind.name == name }
    }
  }

  for name, _ in mix {
    is_measured = model.terms.any(term => term.kinds.any(kind => kind.name == name))
    if not is_measured { fail UnmeasuredKind { name } }
  }

  scales = determined_scales(model, mix)
  least = model.regression.estimate(scales.map(scale => scale.least))
  most = model.regression.estimate(scales.map(scale => scale.most))
  Prediction {
    rates: model.rows.flat_map(row => row.bundle.kinds).map(kind => proposed(kind, mix)),
    load: Estimate {
      value: (least.value + most.value) / 2.0,
      low: min(least.low, most.low),
      high: max(least.high, most.high),
    },
    splits_a_group: most.value - least.value > proportion_slack * most.value,
  }
}

fn proposed(measured: KindRate, mix: Mix) -> KindRate {
  KindRate { name: measured.name, per_second: mix.get(measured.name) else return measured }
}

data Scale { least: F64, most: F64 }

fn scale_of(bundle: Bundle, mix: Mix) -> Scale {
  var factors = bundle.kinds.map(kind => proposed(kind, mix).per_second / kind.per_second)
  if bundle.has_baseline { factors.push(1.0) }
  factors.sort()
  Scale { least: factors[0], most: factors[factors.size - 1] }
}

// Returns a scale for each term. Terms that are tied by a sum can have their own only if the mix
// keeps that sum. Otherwise they're treated as one group.
fn determined_scales(model: Model, mix: Mix) -> List<Scale> {
  var scales = model.terms.map(term => scale_of(term, mix))
  keeps_sums = model.regression.determines(scales.map(scale => scale.least))
    and model.regression.determines(scales.map(scale => scale.most))
  if keeps_sums { return scales }

  for row in model.rows {
    for term in row.terms { scales[term] = scale_of(row.bundle, mix) }
  }

  scales
}
