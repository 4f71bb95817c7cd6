// The text that the command prints.
import unicode
import ./cascade { Outcome }
import ./estimate { Estimate }
import ./survey { Survey }

// With less support than this, a radius is likely to be far too small.
const least_trusted_support = 10.0

pub fn route_table(survey: Survey, estimates: [Estimate]) -> Text {
  var rows: List<List<Text>> = [["step", "x", "y", "radius", "support", "heard"]]
  for step, likely in estimates {
    rows.push([
      "{step}",
      "{likely.place.x}",
      "{likely.place.y}",
      likely.radius.to_fixed(1),
      likely.support.to_fixed(0),
      survey.heard_at(step).map(receiver => receiver.name).join(" "),
    ])
  }

  unicode.format_table(rows, [:right, :right, :right, :right, :right])
}

// The start is known, so it needs no support.
pub fn warning(estimates: [Estimate]) -> Text? {
  weak = estimates[1..].count(likely => likely.support < least_trusted_support)
  if weak == 0 { return none }
  "too few routes survived to trust {weak.with_noun("step", "steps")}: raise --guesses and --pool"
}

// The threads' pools needn't have peaked at the same moment, so their sum is an upper bound.
pub fn statistics(outcomes: [Outcome]) -> Text {
  peak = outcomes.sum(outcome => outcome.pool.peak)
  limit = outcomes.sum(outcome => outcome.pool.limit)
  largest = outcomes.map(outcome => outcome.largest_multiplicity).max() else panic("a thread ran")
  """
    threads: {outcomes.size}
    slots used: {peak} of {limit}
    largest multiplicity moved: {largest}
    surviving routes: {outcomes.sum(outcome => outcome.ends.size)}
    """
}
