// The running average of the weights that have arrived at each observation. It's all that the
// threads share.
//
// The average is per guess that was launched. Each arrival says what share of those it stands for,
// so the offspring at an observation add up to about that many again, however the count has
// drifted.

// Taking a lock for every arrival would cost more than moving the particle does.
const arrivals_per_report = 1024

pub locked port Averages = Board { report }

// Has the totals so far for each step.
pub type Board { totals: List<Totals> }

// The weight is a logarithm, since that of a long route is too small for an F64.
pub data Totals { log_weight: F64 = -F64.infinity(), guesses: F64 = 0.0 }

pub fn Board.new(last_step: Size) -> Board {
  Board { totals: List.filled(last_step + 1, Totals {}) }
}

// Adds some arrivals to a step's totals, and returns the new totals.
pub fn Board.report(edit self, step: Int, arrivals: Totals) -> Totals {
  edit totals = @totals[step]
  totals.log_weight = log_of_sum(totals.log_weight, arrivals.log_weight)
  totals.guesses += arrivals.guesses
  totals
}

// Returns the logarithm of the sum of two numbers, given theirs.
fn log_of_sum(a: F64, b: F64) -> F64 {
  (low, high) = (min(a, b), max(a, b))
  if low.is_finite() { high + (low - high).exp().log1p() } else { high }
}

// One thread's view of the average at one step. It has every arrival of that thread's, and those
// that the others had reported when it last did. Its weights are in units of e^log_unit.
pub type RunningAverage {
  step: Int,
  log_unit: F64,
  reported: Sums = Sums {},
  unreported: Sums = Sums {},
  unreported_arrivals: Int = 0,
}

data Sums { weight: F64 = 0.0, guesses: F64 = 0.0 }

pub fn RunningAverage.at(step: Int, log_unit: F64) -> RunningAverage {
  var average = RunningAverage { step, log_unit }
  average.report()
  average
}

// Adds an arrival that stands for `guesses` of those that were launched, and returns its weight as
// a multiple of the average. That average includes the arrival, so the multiple is at most the
// number of guesses that have arrived.
pub inline fn RunningAverage.compare(edit self, weight: F64, guesses: F64) -> F64 {
  if @unreported_arrivals == arrivals_per_report { @report() }
  @unreported.weight += weight
  @unreported.guesses += guesses
  @unreported_arrivals += 1

  if weight == 0.0 { return 0.0 }
  weight / (@reported.weight + @unreported.weight) * (@reported.guesses + @unreported.guesses)
}

// Tells the other threads about the latest arrivals, and learns about theirs.
pub fn RunningAverage.report(edit self) {
  latest = Totals { log_weight: @unreported.weight.ln() + @log_unit, guesses: @unreported.guesses }
  totals = Averages.report(@step, latest)
  @reported = Sums { weight: (totals.log_weight - @log_unit).exp(), guesses: totals.guesses }
  @unreported = Sums {}
  @unreported_arrivals = 0
}
