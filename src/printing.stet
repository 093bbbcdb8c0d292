// Writes a report for people to read. Whatever qualifies a number is printed with it.
import printf
import unicode
import ./options { Drawn }
import ./report { Counts, Estimate, Figure, Finding, Interval, Report, RowReport }

// How many digits follow the decimal point. `to_fixed` writes at most 100.
type Places = Int where 0 <= it <= 100

// The column of customers comes after that of cases, if any case names one.
const customers_column = 3

pub fn report_text(report: Report) -> Text {
  overall = RowReport {
    name: "(overall)",
    action: "",
    counts: report.counts,
    customers: report.customers,
    finding: report.finding,
    unsupported_cases: [],
  }

  lines = report.rows + [overall]
  estimates = lines.filter_map(line => estimate_in(line.finding))
  places = max(decimal_places(estimates, finest_detail, has_intervals), reward_places(estimates))
  interval = "{printf.format_double(report.confidence * 100.0, 'g', 15)}% interval"
  var cells: List<List<Text>> = [
    [
      "Row",
      "Action",
      "Cases",
      "Agreed",
      "Unsupported",
      "Logged",
      "Estimate",
      interval,
      "Gain",
      interval,
    ],
  ]

  var notes = ""
  refused = report.refused_cases.size
  for at, line in lines {
    is_overall = at == report.rows.size
    own_notes = notes_for(line, if is_overall { refused } else { 0 }, places)
    cells.push(cells_for(line, places, not own_notes.is_empty()))
    for note in own_notes {
      notes.add("* {printf.replace_control_chars(line.name)}: {note}\n")
    }
  }

  if report.drawn is some(drawn) {
    cells[0].insert(customers_column, "Customers")
    for at, line in lines { cells[at + 1].insert(customers_column, "{line.customers}") }
    notes.add("The estimates assume that actions were drawn {drawn_text(drawn)}.\n")
  }

  if refused > 0 {
    notes.add("The counts leave out {refused.with_noun("refused case")}.\n")
  }

  if report.weight_cap is some(cap) {
    notes.add("Weights are capped at {cap}, except in the intervals.\n")
  }

  if report.expected_cases is some(expected) {
    projected_places = decimal_places(estimates, projected_detail, has_projected_interval)
    cells[0] += ["Projected gain", interval]
    for at, line in lines {
      projection = estimate_in(line.finding)?.projection else continue
      cells[at + 1] += figure_cells(projection.gain, projected_places)
    }

    notes.add("{projection_note(report, expected)}\n")
  }

  notes.add(range_note(report.reward_range, estimates))
  alignments: List<unicode.Align> =
    [:left, :left] + List.filled(cells[0].size - 2, unicode.Align.right)
  "{unicode.format_table(cells, alignments)}\n{notes}"
}

table drawn_text(drawn: Drawn) -> Str {
  :per_case     => "afresh for each case"
  :per_customer => "once for each customer"
}

fn cells_for(line: RowReport, places: Places, has_notes: Bool) -> List<Text> {
  var cells: List<Text> = [
    if has_notes { "{line.name} *" } else { line.name },
    line.action,
    "{line.counts.cases}",
    "{line.counts.agreed}",
    "{line.counts.unsupported}",
  ]

  if estimate_in(line.finding) is some(estimate) {
    cells.push(number_text(estimate.logged_reward, places))
    for figure in [estimate.reward, estimate.gain] { cells += figure_cells(figure, places) }
  }

  cells
}

fn figure_cells(figure: Figure, places: Places) -> List<Text> {
  [number_text(figure.value, places), interval_text(figure, places)]
}

fn interval_text(figure: Figure, places: Places) -> Text {
  interval = figure.interval else return "unknown"
  "{number_text(interval.low, places)} to {number_text(interval.high, places)}"
}

// A number that rounds to 0 has no minus sign.
fn number_text(number: F64, places: Places) -> Text {
  unsigned = number.abs().to_fixed(places)
  if number < 0.0 and unsigned.to_float() != 0.0 { "-{unsigned}" } else { unsigned }
}

fn notes_for(line: RowReport, refused: Size, places: Places) -> List<Text> {
  match line.finding {
    :no_evidence(:no_cases) => ["No evidence. There are no cases."]
    :no_evidence(:unsupported) => ["No evidence. The proposed action never had a chance."]
    :no_evidence(:never_tried) => [
      "No evidence. The proposed action had a chance, but was never taken.",
    ]
    :partial(estimate) =>
      [partial_note(line.counts, refused, estimate.cases)] + caveats(estimate, places)
    :complete(estimate) => caveats(estimate, places)
  }
}

fn partial_note(counts: Counts, refused: Size, estimated: Size) -> Text {
  untried = counts.cases - estimated - counts.unsupported
  var left_out = List<Text>()
  if refused > 0 { left_out.push("{refused} refused") }
  if counts.unsupported > 0 { left_out.push("{counts.unsupported} unsupported") }
  if untried > 0 {
    left_out.push("{untried} in rows whose action was never taken")
  }

  offered = counts.cases + refused
  "Covers only {estimated} of {offered} cases, leaving out {left_out.join(" and ")}."
}

fn caveats(estimate: Estimate, places: Places) -> List<Text> {
  var notes = estimate.warnings.map(warning => match warning {
    :few_cases_dominate(position, share) => {
      "A few cases dominate ({estimate.effective_cases.to_fixed(1)} effective). "
        + "{who_is_at(position, estimate)} has {percent(share)} of the weight."
    }
    :one_reward_dominates(position, part) => {
      "One reward dominates. "
        + "{who_is_at(position, estimate)} has {percent(part)} of the weighted rewards."
    }
    :weights_dont_add_up(mismatch) => {
      "The weights are off by {percent(mismatch)}. "
        + "Some kind of case was hardly tried, or the probabilities are wrong."
    }
    :gain_understated(shrinkage) => {
      "The gain is understated, since leaving out untried rows shrinks it by {percent(shrinkage)}. "
        + "Judge the plan with fewer rows."
    }
  })

  if estimate.capping is some(capping) {
    notes.push(
      "The cap cut {capping.cases.size.with_noun("case", "cases")}, and {percent(capping.removed_weight)} "
        + "of the weight. Uncapped, the estimate is {number_text(capping.uncapped_reward, places)}."
    )
  }

  notes
}

fn who_is_at(position: Size, estimate: Estimate) -> Text {
  name = estimate.dominant_customer else return "Case {position}"
  "Customer \"{printf.replace_control_chars(name)}\" (case {position})"
}

fn projection_note(report: Report, expected: Int) -> Text {
  has_refusals = not report.refused_cases.is_empty()
  mix = if has_refusals { "those offered, including the refused ones" } else { "those counted" }
  note = "{expected.with_noun("case is", "cases are")} expected, in the same mix as {mix}."
  if has_refusals or report.finding is :partial(_) {
    return "{note} A projected gain is only for the part that its estimate covers."
  }

  note
}

fn range_note(reward_range: Interval?, estimates: [Estimate]) -> Text {
  range = reward_range
    else return "There are no intervals, since the log doesn't show how far rewards vary (see reward_range)."

  assumption = "The intervals assume that rewards are from {range.low} to {range.high}."
  if estimates.all(has_intervals) { return assumption }
  "{assumption}\nThey're unknown where too few cases bear that out (see reward_range)."
}

fn percent(fraction: F64) -> Text { "{(fraction * 100.0).to_fixed(1)}%" }

// Returns enough places to show two digits of every estimate's finest detail, or six if there are
// no intervals to say how many matter.
fn decimal_places(
  estimates: [Estimate],
  detail_of: fn(Estimate) -> F64,
  has_interval: fn(Estimate) -> Bool,
) -> Places {
  digits = if estimates.any(has_interval) { 2.0 } else { 6.0 }
  finest = estimates.map(detail_of).filter(detail => detail > 0.0).min() else return 0
  (digits - 1.0 - finest.log10().floor()).to_int_clamped(0, 100)
}

// Returns enough places to show two digits of the largest logged or estimated reward, up to six.
fn reward_places(estimates: [Estimate]) -> Places {
  largest = estimates.map(larger_reward).filter(reward => reward > 0.0).max() else return 0

  // From 0.995, a number's two digits are those of 1.0.
  (1.0 - (largest / 0.995).log10().floor()).to_int_clamped(0, 6)
}

fn larger_reward(estimate: Estimate) -> F64 {
  max(estimate.reward.value.abs(), estimate.logged_reward.abs())
}

// It's the narrower interval's width, and the gain's is far narrower if the table changes little.
// With no intervals, it's the larger reward.
fn finest_detail(estimate: Estimate) -> F64 {
  reward = estimate.reward.interval else return larger_reward(estimate)
  gain = estimate.gain.interval else reward
  min(reward.high - reward.low, gain.high - gain.low)
}

// It's the interval's width. With none, the gain's own size won't do, since it may be only what's
// left by rounding.
fn projected_detail(estimate: Estimate) -> F64 {
  projection = estimate.projection else return 0.0
  interval = projection.gain.interval else return finest_detail(estimate) * projection.cases
  interval.high - interval.low
}

fn has_intervals(estimate: Estimate) -> Bool { estimate.reward.interval is not none }

fn has_projected_interval(estimate: Estimate) -> Bool {
  estimate.projection?.gain.interval is not none
}

fn estimate_in(finding: Finding) -> Estimate? {
  match finding {
    :complete(estimate) | :partial(estimate) => estimate
    :no_evidence(_) => none
  }
}
