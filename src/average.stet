// The running average of the weights that have arrived at each observation. It's all that the
// threads share.
//
// The average is per guess that was launched. Each arrival says what share of those it stands for,
// so the offspring at an observation add up to about that many again, however the count has
// drifted.

// Taking the lock costs as much as moving a hundred particles.
const batches_per_report = 16

pub locked port Averages = Board { report }

// Has the totals so far for each step.
pub type Board { totals: List<Totals> }

// The weight is in units of 2^exponent, since that of a long route is too small for an F64.
pub data Totals { weight: F64 = 0.0, exponent: Int = 0, guesses: F64 = 0.0 }

pub fn Totals.add(edit self, more: Totals) {
  @guesses += more.guesses
  if more.weight == 0.0 { return }
  exponent = if @weight == 0.0 { more.exponent } else { max(@exponent, more.exponent) }
  @weight = @weight.ldexp(@exponent - exponent) + more.weight.ldexp(more.exponent - exponent)
  @exponent = exponent
}

// Returns the weight per guess, in units of 2^exponent.
pub fn Totals.average(self, exponent: Int) -> F64 {
  (@weight / @guesses).ldexp(@exponent - exponent)
}

// Returns the exponent of a unit that's close to the average.
pub fn Totals.magnitude(self) -> Int { @exponent + (@weight / @guesses).frexp().1 }

pub fn Board.new(last_step: Size) -> Board {
  Board { totals: List.filled(last_step + 1, Totals {}) }
}

// Adds some arrivals to a step's totals, and returns the new totals.
pub fn Board.report(edit self, step: Int, arrivals: Totals) -> Totals {
  @totals[step].add(arrivals)
  @totals[step]
}

// One thread's view of the average at one step. It has every arrival of that thread's, and those
// that the others had reported when it last did.
pub type RunningAverage {
  step: Int,
  known: Totals = Totals {},
  unreported: Totals = Totals {},
  batches: Int = 0,
}

pub fn RunningAverage.at(step: Int) -> RunningAverage { RunningAverage { step } }

// Adds a batch of arrivals, and returns the totals so far. They include the batch, so no weight in
// it is a greater multiple of the average than the number of guesses that have arrived.
pub fn RunningAverage.add(edit self, arrivals: Totals) -> Totals {
  @known.add(arrivals)
  @unreported.add(arrivals)
  if @batches % batches_per_report == 0 { @report() }
  @batches += 1
  @known
}

// Tells the other threads about the latest arrivals, and learns about theirs.
pub fn RunningAverage.report(edit self) {
  @known = Averages.report(@step, replace(edit @unreported, Totals {}))
}
