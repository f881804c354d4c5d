// Words the results for the developer who reads them.
import unicode
import ./cautions { Cautions, is_beyond_peak, is_too_coarse }
import ./model { Bundle, Model, Row }
import ./observations { Observations }
import ./prediction { Prediction }
import ./regression { Estimate }
import ./request_log { RequestLog }
import ./windows { Exclusion, Timeline }

const max_unmatched_paths = 5

pub fn window_summary(timeline: Timeline, log: RequestLog, max_silence: Duration) -> Text {
  total = timeline.readings.size
  used = timeline.used_count()
  origin = if timeline.joined_from is some(recorded) { " joined from {recorded}" } else { "" }
  var text = "Windows: {total}{origin} sampled, {used} used, {total - used} excluded\n"
  for reason in Exclusion.all {
    count = timeline.excluded_count(reason)
    if count == 0 { continue }
    text += "  {reason.phrase}: {count}"
    if reason == :log_gap {
      text += " (its two ends, a damaged line or a silence over {max_silence})"
    }

    text += "\n"
  }

  if log.damaged_lines.first() is some(first) {
    text += "Damaged lines in the log: {log.damaged_lines.size}, from line {first.line_number}\n"
  }

  if is_too_coarse(log, timeline) {
    text += "The log's times are whole seconds, so costs may be far too low. Log fractions of a second, or make windows of 20s with --every or --join.\n"
  }

  if log.rules is not none { text += request_summary(log) }
  text
}

fn request_summary(log: RequestLog) -> Text {
  coverage = log.coverage
  var text = "Requests: {log.requests.size} in the log, {coverage.matched} matched, "
    + "{coverage.left_out} left out, {coverage.unmatched()} unmatched\n"
  if coverage.left_out > 0 { text += "  left out: their cost falls on the other rows\n" }

  paths = coverage.commonest_unmatched(max_unmatched_paths).map(((path, count)) => "{path} {count}")
  if not paths.is_empty() { text += "  unmatched: {paths.join(", ")}\n" }
  text
}

pub fn costs(model: Model, seen: Observations, cautions: Cautions) -> Text {
  heading: List<Text> = ["kind", "per second", "ms each", "95% interval", "cores", "95% interval"]
  rows = [heading] + model.rows.map(cells)
  percent = (100.0 * model.explained).to_fixed(1)
  "Measured load: {figure(seen.mean_load())} cores. The requests explain {percent}% of its variance.\n\n"
    + unicode.format_table(rows, [:left, :right, :right, :right, :right, :right])
    + as_notes(model.rows.filter_map(grouping_note) + caution_notes(model, seen, cautions))
}

fn cells(row: Row) -> List<Text> {
  name = label(row.bundle)
  load = row.load
  cost =
    row.cost()?.times(1000.0) else return [name, "", "", "", figure(load.value), interval(load)]
  rate = row.bundle.kinds[0].per_second
  [name, figure(rate), figure(cost.value), interval(cost), figure(load.value), interval(load)]
}

// Returns a name such as "basket + 3 stock" or "(idle) + health".
fn label(bundle: Bundle) -> Text {
  if bundle.has_baseline {
    return "(idle)" + bundle.kinds.map(kind => " + {kind.name}").join("")
  }

  parts = bundle.kinds.map(kind => {
    multiple = (10.0 * kind.per_second / bundle.kinds[0].per_second).round() / 10.0
    if multiple == 1.0 { "{kind.name}" } else { "{multiple} {kind.name}" }
  })

  parts.join(" + ")
}

fn grouping_note(row: Row) -> Text? {
  name = label(row.bundle)
  if row.terms.size > 1 {
    "{name}: some of these always add up to the others, so only their total is known."
  } else if row.bundle.has_baseline and row.bundle.kinds.size > 0 {
    "{name}: requests at a steady rate can't be told from the idle load."
  } else if row.bundle.kinds.size > 1 {
    "{name}: these always come in this proportion, so the cost is for the whole set."
  } else {
    none
  }
}

fn caution_notes(model: Model, seen: Observations, cautions: Cautions) -> List<Text> {
  var notes = List<Text>()
  if not seen.unmeasured.is_empty() {
    notes.push("Not measured, since no usable window has any: {seen.unmeasured.join(", ")}.")
  }

  listed = model.rows.flat_map(row => row.bundle.kinds).map(kind => kind.name)
  rates =
    listed.filter_map(name => cautions.busier_kinds.get(name).map(rate => "{name} {figure(rate)}"))
  if not rates.is_empty() {
    notes.push(
      "Busier in the excluded windows, so the loads are too low. "
        + "Rates over the whole recording, for --mix: {rates.join(", ")}."
    )
  }

  if not cautions.slow_kinds.is_empty() {
    names = listed.filter(name => cautions.slow_kinds.has(name)).join(", ")
    notes.push(
      "Longer than half a window, so the cost may be low: {names}. Try a longer --every, or --join."
    )
  }

  if cautions.is_fit_poor {
    notes.push("The fit is poor. The server may be saturated, or doing work that isn't logged.")
  }

  notes
}

pub fn proposal(predicted: Prediction, seen: Observations) -> Text {
  rates = predicted.rates.map(kind => "{kind.name} {figure(kind.per_second)}").join(", ")
  load = predicted.load
  var text = "\nProposed requests per second: {rates}\n", notes = List<Text>()
  if predicted.splits_a_group {
    text += "Predicted load: {interval(load)} cores\n"
    notes.push("The mix separates things that were only measured together, so this is a range.")
  } else {
    text += "Predicted load: {figure(load.value)} cores (95% interval {interval(load)})\n"
  }

  if is_beyond_peak(load.value, seen) {
    peak = figure(seen.peak_load())
    notes.push("The busiest window had {peak} cores, and costs may differ above that.")
  }

  text + as_notes(notes)
}

fn as_notes(notes: [Text]) -> Text {
  if notes.is_empty() { return "" }
  "\n" + notes.map(note => "* {note}\n").join("")
}

fn interval(estimate: Estimate) -> Text { "{figure(estimate.low)} to {figure(estimate.high)}" }

// Gives three significant digits, down to a millionth. A light kind uses only thousandths of a
// core.
fn figure(value: F64) -> Text {
  for places in 0..6 {
    if (value * F64(10.pow(places))).round() >= 100.0 { return value.to_fixed(places) }
  }

  if value < 5e-7 { "0" } else { value.to_fixed(6) }
}

expect [0.0, 0.000463, 0.05, 9.999, 12_345.6].map(figure)
  == ["0", "0.000463", "0.0500", "10.0", "12346"]
