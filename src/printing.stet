// Writes a report for people to read. Whatever qualifies a number is printed with it.
import printf
import unicode
import ./decimals { Decimals, Places }
import ./options { Drawn }
import ./report { Counts, Estimate, Figure, Finding, Interval, Report, RowReport }

// A line of the table, with the notes that its star points to.
data Line { row: read RowReport, notes: List<Text> }

pub fn report_text(report: Report) -> Text {
  rows = report.rows + [overall_row(report)]
  estimates = rows.filter_map(row => estimate_in(row.finding))
  decimals = Decimals.of(estimates)
  lines = lines_for(rows, report.refused_cases.size, decimals.rewards)
  notes = lines.flat_map(starred_notes) + closing_notes(report, estimates)
  "{table_text(report, lines, decimals)}\n{notes.join("\n")}"
}

fn overall_row(report: Report) -> RowReport {
  RowReport {
    name: "(overall)",
    action: "",
    counts: report.counts,
    customers: report.customers,
    finding: report.finding,
    unsupported_cases: [],
  }
}

// The last row is the overall one, and only its notes tell of the refused cases.
fn lines_for(rows: [RowReport], refused: Size, places: Places) -> List<Line> {
  List.filled_by(rows.size, at => {
    is_overall = at == rows.size - 1
    Line { row: rows[at], notes: notes_for(rows[at], if is_overall { refused } else { 0 }, places) }
  })
}

fn table_text(report: Report, lines: [Line], decimals: Decimals) -> Text {
  titles = titles_for(report)
  alignments: List<unicode.Align> =
    [:left, :left] + List.filled(titles.size - 2, unicode.Align.right)
  unicode.format_table([titles] + lines.map(line => cells_for(line, report, decimals)), alignments)
}

fn has_customers_column(report: Report) -> Bool { report.drawn is not none }
fn has_projected_columns(report: Report) -> Bool { report.expected_cases is not none }

fn titles_for(report: Report) -> List<Text> {
  interval = "{printf.format_double(report.confidence * 100.0, 'g', 15)}% interval"
  var titles: List<Text> = ["Row", "Action", "Cases"]
  if has_customers_column(report) { titles.push("Customers") }
  titles += ["Agreed", "Unsupported", "Logged", "Estimate", interval, "Gain", interval]
  if has_projected_columns(report) { titles += ["Projected gain", interval] }
  titles
}

// They're in the order of `titles_for`. A line with no estimate ends after its counts.
fn cells_for(line: Line, report: Report, decimals: Decimals) -> List<Text> {
  row = line.row
  name = if line.notes.is_empty() { row.name } else { "{row.name} *" }
  var cells: List<Text> = [name, row.action, "{row.counts.cases}"]
  if has_customers_column(report) { cells.push("{row.customers}") }
  cells += ["{row.counts.agreed}", "{row.counts.unsupported}"]

  estimate = estimate_in(row.finding) else return cells
  cells.push(number_text(estimate.logged_reward, decimals.rewards))
  cells += figure_cells(estimate.reward, decimals.rewards)
  cells += figure_cells(estimate.gain, decimals.rewards)
  if has_projected_columns(report) and estimate.projection is some(projection) {
    cells += figure_cells(projection.gain, decimals.projected)
  }

  cells
}

fn figure_cells(figure: Figure, places: Places) -> List<Text> {
  [number_text(figure.value, places), interval_text(figure, places)]
}

fn interval_text(figure: Figure, places: Places) -> Text {
  interval = figure.interval else return "unknown"
  "{number_text(interval.low, places)} to {number_text(interval.high, places)}"
}

// A number that rounds to 0 has no minus sign.
fn number_text(number: F64, places: Places) -> Text {
  unsigned = number.abs().to_fixed(places)
  if number < 0.0 and unsigned.to_float() != 0.0 { "-{unsigned}" } else { unsigned }
}

fn starred_notes(line: Line) -> List<Text> {
  line.notes.map(note => "* {printf.replace_control_chars(line.row.name)}: {note}")
}

fn notes_for(row: RowReport, refused: Size, places: Places) -> List<Text> {
  match row.finding {
    :no_evidence(:no_cases) => ["No evidence. There are no cases."]
    :no_evidence(:unsupported) => ["No evidence. The proposed action never had a chance."]
    :no_evidence(:never_tried) => [
      "No evidence. The proposed action had a chance, but was never taken.",
    ]
    :partial(estimate) =>
      [partial_note(row.counts, refused, estimate.cases)] + caveats(estimate, places)
    :complete(estimate) => caveats(estimate, places)
  }
}

fn partial_note(counts: Counts, refused: Size, estimated: Size) -> Text {
  untried = counts.cases - estimated - counts.unsupported
  var left_out = List<Text>()
  if refused > 0 { left_out.push("{refused} refused") }
  if counts.unsupported > 0 { left_out.push("{counts.unsupported} unsupported") }
  if untried > 0 {
    left_out.push("{untried} in rows whose action was never taken")
  }

  offered = counts.cases + refused
  "Covers only {estimated} of {offered} cases, leaving out {left_out.join(" and ")}."
}

fn caveats(estimate: Estimate, places: Places) -> List<Text> {
  var notes = estimate.warnings.map(warning => match warning {
    :few_cases_dominate(position, share) => {
      "A few cases dominate ({estimate.effective_cases.to_fixed(1)} effective). "
        + "{who_is_at(position, estimate)} has {percent(share)} of the weight."
    }
    :one_reward_dominates(position, part) => {
      "One reward dominates. "
        + "{who_is_at(position, estimate)} has {percent(part)} of the weighted rewards."
    }
    :weights_dont_add_up(mismatch) => {
      "The weights are off by {percent(mismatch)}. "
        + "Some kind of case was hardly tried, or the probabilities are wrong."
    }
    :gain_understated(shrinkage) => {
      "The gain is understated, since leaving out untried rows shrinks it by {percent(shrinkage)}. "
        + "Judge the plan with fewer rows."
    }
  })

  if estimate.capping is some(capping) {
    notes.push(
      "The cap cut {capping.cases.size.with_noun("case", "cases")}, and {percent(capping.removed_weight)} "
        + "of the weight. Uncapped, the estimate is {number_text(capping.uncapped_reward, places)}."
    )
  }

  notes
}

fn who_is_at(position: Size, estimate: Estimate) -> Text {
  name = estimate.dominant_customer else return "Case {position}"
  "Customer \"{printf.replace_control_chars(name)}\" (case {position})"
}

// Returns the notes that are about the whole report.
fn closing_notes(report: Report, estimates: [Estimate]) -> List<Text> {
  var notes = List<Text>()
  if report.drawn is some(drawn) {
    notes.push("The estimates assume that actions were drawn {drawn_text(drawn)}.")
  }

  refused = report.refused_cases.size
  if refused > 0 {
    notes.push("The counts leave out {refused.with_noun("refused case")}.")
  }

  if report.weight_cap is some(cap) {
    notes.push("Weights are capped at {cap}, except in the intervals.")
  }

  if report.expected_cases is some(expected) { notes.push(projection_note(report, expected)) }
  notes.push(range_note(report.reward_range, estimates))
  notes
}

table drawn_text(drawn: Drawn) -> Str {
  :per_case     => "afresh for each case"
  :per_customer => "once for each customer"
}

fn projection_note(report: Report, expected: Int) -> Text {
  has_refusals = not report.refused_cases.is_empty()
  mix = if has_refusals { "those offered, including the refused ones" } else { "those counted" }
  note = "{expected.with_noun("case is", "cases are")} expected, in the same mix as {mix}."
  if has_refusals or report.finding is :partial(_) {
    return "{note} A projected gain is only for the part that its estimate covers."
  }

  note
}

fn range_note(reward_range: Interval?, estimates: [Estimate]) -> Text {
  range = reward_range
    else return "There are no intervals, since the log doesn't show how far rewards vary (see reward_range)."

  assumption = "The intervals assume that rewards are from {range.low} to {range.high}."
  if estimates.all(estimate => estimate.reward.interval is not none) { return assumption }
  "{assumption}\nThey're unknown where too few cases bear that out (see reward_range)."
}

fn percent(fraction: F64) -> Text { "{(fraction * 100.0).to_fixed(1)}%" }

fn estimate_in(finding: Finding) -> Estimate? {
  match finding {
    :complete(estimate) | :partial(estimate) => estimate
    :no_evidence(_) => none
  }
}
