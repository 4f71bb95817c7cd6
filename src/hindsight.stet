// Where the animal was at each step, given all the observations, from the last step back.
//
// A sweep forward finds where the animal could be, and leaves a summary of each step. A sweep back
// then finds the chance of the later observations, and together they give each patch's chance.
import ./corridor { Corridor }
import ./hops { Hops }
import ./lattice { Lattice, Strip }
import ./survey { Survey }
import ./sweep as sweeps { Sweep }
import ./terrain { Area }
import ./vectors { lanes }

// A view of one step, which the sweep back has reached within `window`.
//
// `so_far` and `ahead` have an item for each of the sweep's strips. Adding the first to a value in
// the strip gives at least the logarithm of its patch's chance, over an even share of the window.
// The second is the strip's highest value.
//
// `surprise` is the doublings by which the likeliest strip was behind, going forward.
pub type Hindsight {
  lattice: read Lattice,
  corridor: read Corridor,
  reach: Size,  // This is how far a hop can go.
  past: List<Peaks>,
  log_evidence: F64,
  by_strip: List<i16>,  // This has the step's peaks, by their strips' numbers.
  pub readonly step: Int,
  pub readonly window: Area,
  pub readonly sweep: Sweep,
  pub readonly so_far: List<F32> = [],
  ahead: List<F32> = [],
  pub readonly surprise: Int = 0,
}

// The highest value of each strip in a step's window, going forward, in units of 2^log_unit.
// They're rounded up, to save memory.
data Peaks { log_unit: F64, strips: List<i16> }

// Sweeps forward through the corridor, and returns the view of the last step.
pub fn Hindsight.new(
  survey: Survey,
  lattice: Lattice,
  hops: Hops,
  corridor: Corridor,
) -> Hindsight {
  from survey, lattice, hops, corridor

  var sweep = Sweep(survey, lattice, hops)
  past = sweep_forward(edit sweep, corridor)
  log_evidence = sweep.log_evidence()
  sweep.begin_at_end(corridor.windows[survey.steps])
  var view = Hindsight {
    lattice,
    corridor,
    reach: hops.reach,
    past,
    log_evidence,
    by_strip: List.filled(lattice.size() / lanes, i16(0)),
    step: survey.steps,
    window: corridor.windows[survey.steps],
    sweep,
  }

  view.meet_past()
  view
}

// Returns the peaks at each step from 1 on.
fn sweep_forward(edit sweep: Sweep, corridor: Corridor) -> List<Peaks> {
  var past = List<Peaks>()
  sweep.begin_at_start()
  for step in 1..corridor.windows.size {
    sweep.hop(corridor.windows[step])
    sweep.observe(step, corridor.windows[step])
    strips = rounded_up(sweep.peaks(is_weighted: true))
    past.push(Peaks { log_unit: sweep.log_unit, strips })
  }

  past
}

simd fn rounded_up(peaks: [F32]) -> List<i16> {
  peaks.map(peak => i16(peak.ceil().to_int_clamped(-32_768, 32_767)))
}

// Goes to the step before, wherever a hop from there could lead into this area. There's nothing to
// see at step 0.
pub fn Hindsight.step_back(edit self, reached: Area) {
  @sweep.observe(@step, @window)
  @step -= 1
  allowed = @corridor.windows[@step]
  @window = reached.with_border(@reach).overlap(allowed) else allowed
  @sweep.hop(@window)
  if @step > 0 { @meet_past() }
}

// Puts what the sweep forward found at this step together with what the sweep back has.
fn Hindsight.meet_past(edit self) {
  peaks = @past.pop() else panic("each step has its peaks")
  for at, strip in @lattice.strips_in(@corridor.windows[@step]) {
    @by_strip[strip] = peaks.strips[at]
  }

  @ahead = @sweep.peaks(is_weighted: false)
  best = likeliest(@sweep.strips, @by_strip, @ahead)
  @surprise = -Int(best.forward)

  // Where a sweep has jumped the two ways don't agree on the whole, so the best always gets a
  // share.
  log_whole = @log_evidence - peaks.log_unit - @sweep.log_unit
  share = min(F32(log_whole - F64(lanes * @sweep.strips.size).log2()), best.both_ways)
  @so_far = @sweep.strips.map(strip => F32(@by_strip[strip]) - share)
}

// A strip's peak going forward, and the sum of that and its peak going back.
data Meeting { forward: i16, both_ways: F32 }

fn likeliest(strips: [Strip], by_strip: [i16], ahead: [F32]) -> Meeting {
  var best = Meeting { forward: 0, both_ways: -F32.infinity() }
  for at, strip in strips {
    both_ways = F32(by_strip[strip]) + ahead[at]
    if both_ways > best.both_ways { best = Meeting { forward: by_strip[strip], both_ways } }
  }

  best
}

// Returns the part of the window that has every patch whose chance may be 2^log_least of an even
// share or more, if there are any.
pub fn Hindsight.likely_area(self, log_least: F32) -> Area? {
  var likely = List<Strip>()
  for at, strip in @sweep.strips {
    if @so_far[at] + @ahead[at] >= log_least { likely.push(strip) }
  }

  if likely.is_empty() { return none }
  @lattice.area_of(likely).overlap(@window) else panic("they're in it")
}
