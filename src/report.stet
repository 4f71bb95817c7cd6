// The text that the command prints.
import unicode
import ./cascade { Outcome }
import ./doubt
import ./estimate { Estimate, Findings }
import ./survey { Detection, Survey }
import ./terrain { Place }

// With less support than this, a radius is likely to be far too small.
const least_trusted_support = 10.0

pub fn location_table(survey: Survey, findings: Findings) -> Text {
  var rows: List<List<Text>> = [["step", "x", "y", "radius", "support", "heard"]]
  for step, likely in findings.estimates {
    rows.push([
      "{step}",
      "{likely.place.x}",
      "{likely.place.y}",
      likely.printed_radius().to_fixed(1),
      likely.support.to_fixed(0),
      heard_at(step, survey, findings),
    ])
  }

  unicode.format_table(rows, [:right, :right, :right, :right, :right])
}

// Lays out a route like the table, with the table's heard column.
pub fn one_route(survey: Survey, findings: Findings, places: [Place]) -> Text {
  var rows: List<List<Text>> = [["step", "x", "y", "heard"]]
  for step, place in places {
    rows.push(["{step}", "{place.x}", "{place.y}", heard_at(step, survey, findings)])
  }

  unicode.format_table(rows, [:right, :right, :right])
}

fn heard_at(step: Int, survey: Survey, findings: Findings) -> Text {
  survey.detections_at(step).map(detection => label(detection, survey, findings)).join(" ")
}

fn label(detection: Detection, survey: Survey, findings: Findings) -> Text {
  name = survey.receivers[detection.receiver].name
  if findings.marked.has(detection) { "{name}?" } else { name }
}

// Returns a line for each reason not to trust the table, and then one that counts its marks.
pub fn warnings(survey: Survey, findings: Findings) -> List<Text> {
  var lines = List<Text>()
  if support_warning(findings.estimates) is some(line) { lines.push(line) }
  for run in doubt.silences(survey, findings.estimates) {
    name = survey.receivers[run.receiver].name
    lines.push(
      "receiver {name} was silent from step {run.first} to {run.last} with the animal in range: "
        + "the tag or the receiver may have failed, so don't trust those steps"
    )
  }

  if not findings.marked.is_empty() {
    count = "{findings.marked.size} of {survey.detections.size} detections"
    lines.push("probably false, and marked with ?: {count}")
  }

  lines
}

// The start is known, so it needs no support.
fn support_warning(estimates: [Estimate]) -> Text? {
  weak = estimates[1..].count(likely => likely.support < least_trusted_support)
  if weak == 0 { return none }
  "too few routes survived to trust {weak.with_noun("step", "steps")}: raise --guesses and --pool"
}

// The threads' pools needn't have peaked at the same moment, so their sum is an upper bound.
pub fn statistics(outcomes: [Outcome]) -> Text {
  peak = outcomes.sum(outcome => outcome.pool.peak)
  limit = outcomes.sum(outcome => outcome.pool.limit)
  largest = outcomes.map(outcome => outcome.largest_multiplicity).max() else panic("a thread ran")
  """
    threads: {outcomes.size}
    slots used: {peak} of {limit}
    largest multiplicity moved: {largest}
    surviving routes: {outcomes.sum(outcome => outcome.ends.size)}
    """
}
