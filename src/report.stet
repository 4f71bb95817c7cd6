// The text that the command prints.
import unicode
import ./cascade { Outcome }
import ./estimate
import ./survey { Survey }

// Returns a table with a row for each step. Some route has to have survived.
pub fn route_table(survey: Survey, outcomes: [Outcome]) -> Text {
  var rows = List<List<Text>>()
  estimate.trace_back(outcomes, survey.steps, (step, sightings) => {
    likely = estimate.summarize(sightings)
    rows.push([
      "{step}",
      "{likely.place.x}",
      "{likely.place.y}",
      likely.radius.to_fixed(1),
      likely.support.to_fixed(0),
      survey.heard_at(step).map(receiver => receiver.name).join(" "),
    ])
  })

  rows.push(["step", "x", "y", "radius", "support", "heard"])
  rows.reverse()
  unicode.format_table(rows, [:right, :right, :right, :right, :right])
}
