// A set of steps, given as spans that may overlap or repeat.

// The steps from `first` to `last`, inclusive.
pub data Span { first: Int, last: Int }

// These are in order of their first steps. Each is lengthened to end no sooner than those before
// it, which adds no step to the set, so only the latest to begin has to be looked at.
pub type Spans { runs: List<Span> }
  claim are_rising(@runs)

spec fn are_rising(runs: [Span]) -> Bool {
  every at, run in runs {
    every earlier in 0..at {
      runs[earlier].first <= run.first and runs[earlier].last <= run.last
    }
  }
}

pub spec fn is_in_any(spans: [Span], step: Int) -> Bool {
  any span in spans { span.first <= step <= span.last }
}

pub spec fn Spans.covers(self, step: Int) -> Bool { is_in_any(@runs, step) }

pub fn Spans.new(given: [Span]) -> Spans {
  claim every step: Int { result.covers(step) == is_in_any(given, step) }

  var runs = given.sorted_by(span => span.first)
  for at in 1..runs.size { runs[at].last = max(runs[at].last, runs[at - 1].last) }
  Spans { runs }
}

pub fn Spans.has(self, step: Int) -> Bool {
  claim result == @covers(step)

  begun = @runs.partition_point(run => run.first <= step)
  begun > 0 and step <= @runs[begun - 1].last
}

test "a step is in the set if it's in any of the spans" (pairs: List<(u8, u8)>) {
  given = pairs.map(((first, more)) => Span { first, last: Int(first) + more % 40 })
  steps = Spans(given)
  for step in 0..300 {
    expect steps.has(step) == given.any(span => span.first <= step <= span.last)
  }
}
