// The adjustment report, as plain text.
import unicode
import ./adjustment { Adjustment, Fit, total_redundancy }
import ./control
import ./network { Network, Unit }
import ./snooping { Criteria }

pub fn render(survey: Network, adjusted: Adjustment, criteria: Criteria) -> Text {
  [
    summary(survey, adjusted, criteria),
    observation_table(survey, adjusted, criteria),
    coordinate_table(survey, adjusted),
  ].join("\n")
}

// Formats a number with no sign if it rounds to zero, since that sign would be rounding noise.
pub fn decimal(number: F64, places: Int) -> Text {
  claim not result.has('\n')

  digits = number.abs().to_fixed(places)
  if number < 0.0 and digits.to_float() != 0.0 { "-{digits}" } else { digits }
}

// Returns the residual as a number of its observation's millimetres or seconds.
pub fn residual_text(survey: Network, fit: Fit) -> Text {
  decimal(fit.residual / survey.observations[fit.observation].measurement.unit().scale, 1)
}

pub fn normalized_text(fit: Fit) -> Text { fit.normalized.map(w => decimal(w, 2)) else "-" }

fn summary(survey: Network, adjusted: Adjustment, criteria: Criteria) -> Text {
  reference_sigma = adjusted.reference_sigma(survey).map(sigma => decimal(sigma, 2)) else "-"
  (used, rejected) = (adjusted.fits.size, adjusted.left_out.size)
  total = decimal(total_redundancy(adjusted.fits), 3)
  """
    Observations: {used}  Rejected: {rejected}  Unknowns: {adjusted.unknowns}
    Degrees of freedom: {adjusted.degrees_of_freedom()}  Sum of redundancy numbers: {total}
    Standard deviation of unit weight: {reference_sigma}
    Critical value: {criteria.critical}  Redundancy floor: {criteria.floor}

    """
}

fn observation_table(survey: Network, adjusted: Adjustment, criteria: Criteria) -> Text {
  header: List<Text> = ["Line", "Observation", "Measured", "Residual", "Normalized", "Redundancy"]
  var rows = List<List<Text>>()
  for each in survey.observations {
    rows.push(["{each.line}", survey.describe(each.measurement), each.written])
  }

  for index in adjusted.left_out { rows[index].extend(["", "", "", "rejected"]) }

  worst = snooping.propose(adjusted.fits, criteria)?.fit.observation
  for fit in adjusted.fits {
    unit = survey.observations[fit.observation].measurement.unit()
    rows[fit.observation].extend([
      "{residual_text(survey, fit)} {unit.symbol.pad_end(3)}",
      normalized_text(fit),
      decimal(fit.redundancy, 3),
    ])

    if remark(fit, criteria, worst) is some(text) { rows[fit.observation].push(text) }
  }

  unicode.format_table([header] + rows, [:right, :left, :right, :right, :right, :right])
}

fn remark(fit: Fit, criteria: Criteria, worst: Size?) -> Text? {
  if fit.observation == worst { return "WORST" }
  if criteria.suspect(fit) is not none { return "high" }
  if not criteria.can_test(fit) { return "untested" }
  none
}

fn coordinate_table(survey: Network, adjusted: Adjustment) -> Text {
  var rows: List<List<Text>> = [["Point", "East", "North"]]
  for index, point in survey.points {
    position = adjusted.positions[index]
    rows.push([point.name, decimal(position.east, 4), decimal(position.north, 4)])
    if not point.is_fixed { continue }
    rows[index + 1].push(if adjusted.freed.has(index) { "freed" } else { "fixed" })
  }

  unicode.format_table(rows, [:left, :right, :right])
}

// Returns the test of each point that's still fixed.
pub fn fixed_point_table(survey: Network, adjusted: Adjustment, criteria: Criteria) -> Text {
  suspects = Set.of(control.suspects(adjusted.trials, adjusted.fits, criteria))
  var rows: List<List<Text>> = [["Fixed point", "Shift east", "Shift north", "Score"]]
  for trial in adjusted.trials {
    var row: List<Text> = [survey.points[trial.point].name]
    if trial.shift is some(shift) {
      row.extend([millimetres(shift.east), millimetres(shift.north), decimal(shift.score, 2)])
    } else {
      row.extend(["-", "-", "-", "untested"])
    }

    if suspects.has(trial.point) { row.push("suspect") }
    rows.push(row)
  }

  unicode.format_table(rows, [:left, :right, :right, :right])
}

fn millimetres(metres: F64) -> Text {
  "{decimal(metres / Unit.millimetre.scale, 1)} {Unit.millimetre.symbol}"
}
