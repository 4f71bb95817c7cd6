// Favors the guesses that are well placed for all that the receivers will report.
//
// After a long silence almost no blind guess happens to be at the right receiver. So a particle's
// weight is multiplied by its *promise*, the chance of every later observation from its patch. Each
// move divides the last promise out again, and at the last step every promise is 1. So a rough
// promise wastes effort, but doesn't make the answer unfair.
//
// A sweep forward finds where the animal could be, and a sweep back then works out the promises,
// but only where the two together give it some chance.
import cpu/simd512
import ./clearance { Clearance }
import ./corridor { Corridor }
import ./fate { higher }
import ./hops { Hops }
import ./lattice { Lattice, Strip, lanes }
import ./survey { Survey }
import ./sweep as sweeps { Sweep, fill, highest }
import ./terrain { Area }

// A promise is never less than 2 to this power, so that it's safe to divide by.
pub const log_least: F32 = -1e6

// These are base 2 logarithms of the chance that the animal was in a patch, over an even share of
// its window. Above the first a patch has to have a promise, and above the second it's given one.
const log_needed: F32 = -16.0
const log_framed: F32 = -24.0

// A frame serves for earlier steps too, until its promises are out by 2 to this power. It may be
// out by more where the animal is less likely to be.
const log_tolerance: F32 = 0.5
const leeway: F32 = 0.25

// `numbers` has each cell's patch, which is below `size`. The frames are in order of their steps.
pub type Outlook {
  pub readonly numbers: List<u32> = [],
  pub readonly size: Size = 0,
  pub readonly frames: List<Frame> = [],
}

// The base 2 logarithms of some strips' promises, at the steps up to `last_step`.
pub data Frame { last_step: Int, strips: List<Strip>, promises: List<[F32; lanes]> }

// The highest value of each strip in a step's window, going forward, in units of 2^log_unit.
// They're rounded up, to save memory.
data Peaks { log_unit: F64, strips: List<i16> }

// What a look at one lattice finds. The corridor has the patches that are worth a closer one.
// `surprise` is the most doublings by which the likeliest strip, in hindsight, was ever behind the
// best one at the time. It's large if the animal made a long trip in a hurry.
pub data Look { outlook: Outlook, corridor: Corridor, surprise: Int }

// With this one, no place is favored.
pub fn Outlook.blind() -> Outlook { Outlook {} }

// Looks at a lattice with this side, and keeps the part of the corridor where a patch's chance is
// above `log_kept`. Returns none if the frames would have more than `max_strips` in all.
pub fn look(
  survey: Survey,
  corridor: Corridor,
  side: Int,
  open: Clearance,
  log_kept: F32,
  max_strips: Int,
) -> Look? {
  lattice = Lattice(survey.terrain, corridor.area(survey), side)
  hops = Hops(lattice, survey.speed, survey.terrain, open)
  var sweep = Sweep(survey, lattice, hops)
  var past = sweep_forward(edit sweep, corridor)
  log_evidence = sweep.log_evidence()

  var narrower = corridor, window = corridor.windows[survey.steps], framer = Framer(lattice)
  var by_strip = List.filled(lattice.size() / lanes, i16(0)), surprise = 0
  sweep.begin_at_end(window)
  for step in reverse 1..=survey.steps {
    peaks = past.pop() else panic("each step has its peaks")
    for at, strip in lattice.strips_in(corridor.windows[step]) {
      by_strip[strip] = peaks.strips[at]
    }

    ahead = sweep.peaks(is_weighted: false)
    log_whole = log_evidence - peaks.log_unit - sweep.log_unit
    (so_far, behind) = as_shares(sweep.strips, by_strip, ahead, log_whole)
    surprise = max(surprise, behind)
    framer.offer(step, window, sweep, so_far)
    if framer.strips > max_strips { return none }

    var kept = List<Strip>()
    for at, strip in sweep.strips {
      if so_far[at] + ahead[at] >= log_kept { kept.push(strip) }
    }

    if not kept.is_empty() {
      narrower.windows[step] = lattice.area_of(kept).overlap(window) else panic("they're in it")
    }

    sweep.observe(step, window)
    before = corridor.windows[step - 1]
    window = narrower.windows[step].with_border(hops.reach).overlap(before) else before
    sweep.hop(window)
  }

  size = lattice.size()
  framer.frames.reverse()
  outlook = Outlook { numbers: lattice.into_numbers(), size, frames: take framer.frames }
  Look { outlook, corridor: narrower, surprise }
}

// Returns the peaks at each step from 1 on.
fn sweep_forward(edit sweep: Sweep, corridor: Corridor) -> List<Peaks> {
  var past = List<Peaks>()
  sweep.begin_at_start()
  for step in 1..corridor.windows.size {
    sweep.hop(corridor.windows[step])
    sweep.observe(step, corridor.windows[step])
    strips = rounded_up(sweep.peaks(is_weighted: true))
    past.push(Peaks { log_unit: sweep.log_unit, strips })
  }

  past
}

simd fn rounded_up(peaks: [F32]) -> List<i16> {
  peaks.map(peak => i16(peak.ceil().to_int_clamped(-32_768, 32_767)))
}

// Returns what to add to a value in each strip, going back, to get at least the logarithm of its
// patch's chance, over an even share. Also returns how far behind the best strip was, going
// forward.
fn as_shares(strips: [Strip], by_strip: [i16], ahead: [F32], log_whole: F64) -> (List<F32>, Int) {
  var best = -F32.infinity(), behind = 0
  for at, strip in strips {
    both = F32(by_strip[strip]) + ahead[at]
    if both > best { (best, behind) = (both, -Int(by_strip[strip])) }
  }

  // Where a sweep has jumped the two ways don't agree on the whole, so the best always gets a
  // share.
  share = min(F32(log_whole - F64(lanes * strips.size).log2()), best)
  (strips.map(strip => F32(by_strip[strip]) - share), behind)
}

// Makes the frames, from the last step back. `held` has the newest one's promise for each patch,
// and `area` has its strips.
type Framer {
  lattice: read Lattice,
  held: List<F32>,
  area: Area? = none,
  frames: List<Frame> = [],
  strips: Int = 0,
}

fn Framer.new(lattice: Lattice) -> Framer {
  from lattice

  Framer { lattice, held: List.filled(lattice.size(), log_least) }
}

// Makes a frame for this step, unless the newest will do. `so_far` is from `as_shares`.
simd fn Framer.offer(edit self, step: Int, window: Area, sweep: Sweep, so_far: [F32]) {
  simd512.enable()
  if @area is some(area) and window.overlap(area) == area and @suits(sweep, so_far) { return }

  top = sweep.top()
  var frame = Frame { last_step: step, strips: [], promises: [] }
  for at, strip in sweep.strips {
    values = sweep.values.chunk(strip, lanes)
    var row = [F32(0); lanes]
    for lane in 0..lanes { row[lane] = higher(values[lane] - top, log_least) }
    if so_far[at] + top + highest(row) >= log_framed {
      frame.strips.push(strip)
      frame.promises.push(row)
    }
  }

  frame.show(@frames.last()?.strips[..] else [], edit @held)
  @area = if frame.strips.is_empty() {
    none
  } else {
    @lattice.area_of(frame.strips).overlap(window)
  }

  @strips += frame.strips.size
  frame.strips.shrink_to_fit()
  frame.promises.shrink_to_fit()
  @frames.push(frame)
}

// Whether the newest frame's promises are close enough to the sweep's, but for a common factor.
inline fn Framer.suits(self, sweep: Sweep, so_far: [F32]) -> Bool {
  var too_high = [-F32.infinity(); lanes], too_low = [-F32.infinity(); lanes]
  for at, strip in sweep.strips {
    (values, held) = (sweep.values.chunk(strip, lanes), @held.chunk(strip, lanes))
    for lane in 0..lanes {
      (chance, error) = (so_far[at] + values[lane], held[lane] - values[lane])
      allowed = log_tolerance + leeway * higher(-chance, 0.0)
      shortfall = if chance >= log_needed { -error - allowed } else { -F32.infinity() }
      too_high[lane] = higher(error - allowed, too_high[lane])
      too_low[lane] = higher(shortfall, too_low[lane])
    }
  }

  highest(too_high) + highest(too_low) <= 0.0
}

// Puts the frame in a list of every patch's promise, in place of the one that had these strips.
pub simd fn Frame.show(self, shown: [Strip], edit promises: [F32]) {
  simd512.enable()
  fill(shown, log_least, edit promises)
  for at, strip in @strips {
    edit row = promises.chunk(strip, lanes)
    for lane in 0..lanes { row[lane] = @promises[at][lane] }
  }
}
