// Adds up every route over a lattice, a step at a time.
//
// A sweep has a value for each patch in its window, as a base 2 logarithm. A hop has the same
// weight both ways, so the same two operations serve to go forward in time or back.
import cpu/simd512
import ./hop_sums { copy_of, mean_after, no_chance }
import ./hops { Hops }
import ./lattice { Lattice, Strip }
import ./reception { Earshot, odds, quick_correction }
import ./survey { Receiver, Survey }
import ./terrain { Area }
import ./vectors { fill_rows, higher, highest, lanes, log_of }

// A sweep lets the animal jump anywhere, with 2 to this power of the best patch's chance. So if a
// survey is impossible at some step, or only seems so on a coarse lattice, the rest is still swept.
const log_jump: F32 = -1e5

// It would sooner jump than leave a sure detection unexplained.
const log_unexplained: F32 = 2.0 * log_jump

// `values` has an item for each of the lattice's numbers, in units of 2^log_unit. Only those in
// `strips` have any chance. `copies` is scratch space, which is 0 between hops.
pub type Sweep {
  survey: read Survey,
  lattice: read Lattice,
  hops: read Hops,
  log_silence: List<F32>,  // This leaves out the receivers that are in `down`.
  down: List<Int> = [],
  spare: List<F32>,
  copies: List<F32>,
  pub readonly values: List<F32>,
  pub readonly strips: List<Strip> = [],
  pub readonly log_unit: F64 = 0.0,
}

pub fn Sweep.new(survey: Survey, lattice: Lattice, hops: Hops) -> Sweep {
  from survey, lattice, hops

  (nowhere, zeros) = (List.filled(lattice.size(), no_chance), List.filled(lattice.size(), F32(0)))
  var sweep = Sweep {
    survey,
    lattice,
    hops,
    log_silence: zeros,
    spare: nowhere,
    copies: zeros,
    values: nowhere,
  }

  for index in 0..survey.receivers.size { sweep.count_silence(index, 1.0) }
  sweep
}

fn Sweep.count_silence(edit self, index: Int, sign: F32) {
  strips = @lattice.strips_in(@survey.area_near(index))
  add_by_chance(@survey.receivers[index], strips, @lattice, edit @log_silence, heard => {
    sign * log_of(1.0 - heard)
  })
}

// Begins to go forward, from the start. Each value is then the chance of the observations so far
// and of being in that patch, over the weight of its hops.
pub fn Sweep.begin_at_start(edit self) {
  start = Int(@lattice.numbers[@survey.terrain.index_of(@survey.start)])
  @begin([u32(start / lanes)], no_chance)
  @values[start] = -@hops.log_totals(@strips[0])[start % lanes]
}

// Begins to go back, from the last step. Each value is then the chance of the observations that are
// still to come, if the animal is in that patch.
pub fn Sweep.begin_at_end(edit self, window: Area) { @begin(@lattice.strips_in(window), 0.0) }

fn Sweep.begin(edit self, take strips: List<Strip>, value: F32) {
  fill_rows(@strips, no_chance, edit @values)
  fill_rows(strips, value, edit @values)
  (@strips, @log_unit) = (strips, 0.0)
}

// Lets the animal make one hop, to a patch in the window.
pub simd fn Sweep.hop(edit self, window: Area) {
  simd512.enable()
  top = @top()
  for strip in @strips {
    values = @values.chunk(strip, lanes)
    edit row = @copies.chunk(strip, lanes)
    for lane in 0..lanes { row[lane] = copy_of(values[lane] - top) }
  }

  strips = @lattice.strips_in(window)
  for strip in strips {
    means = mean_after(@hops.fans[strip], @values, top, @copies)
    edit row = @spare.chunk(strip, lanes)
    for lane in 0..lanes { row[lane] = higher(means[lane], log_jump) }
  }

  fill_rows(@strips, 0.0, edit @copies)
  fill_rows(@strips, no_chance, edit @values)
  swap(edit @values, edit @spare)
  @log_unit += F64(top)
  @strips = strips
}

// Returns the highest value.
pub simd fn Sweep.top(self) -> F32 {
  simd512.enable()
  var tops = [log_jump + log_unexplained; lanes]
  for strip in @strips {
    values = @values.chunk(strip, lanes)
    for lane in 0..lanes { tops[lane] = higher(values[lane], tops[lane]) }
  }

  highest(tops)
}

// Weighs each patch by the chance of what the receivers reported at a step. As hearing.stet does,
// it leaves out a factor for their noise.
pub simd fn Sweep.observe(edit self, step: Int, window: Area) {
  simd512.enable()
  if @survey.is_mute(step) { return }
  @set_down(@survey.down_at(step))
  for strip in @strips {
    silence = @log_silence.chunk(strip, lanes)
    edit row = @values.chunk(strip, lanes)
    for lane in 0..lanes { row[lane] += silence[lane] }
  }

  for index in @survey.hearers_at(step) { @hear(index, window) }
}

fn Sweep.set_down(edit self, take down: List<Int>) {
  if down == @down { return }
  (before, now) = (Set.of(@down), Set.of(down))
  for index in before.difference(now) { @count_silence(index, 1.0) }
  for index in now.difference(before) { @count_silence(index, -1.0) }
  @down = down
}

// Corrects the values, which have counted this receiver's silence, for its having reported the tag.
fn Sweep.hear(edit self, index: Int, window: Area) {
  receiver = @survey.receivers[index]
  if receiver.noise == 0.0 {
    return add_by_chance(receiver, @strips, @lattice, edit @values, heard => {
      if heard > 0.0 { log_of(odds(heard)) } else { log_unexplained }
    })
  }

  nearby = window.overlap(@survey.area_near(index)) else return
  scale = F32(1.0 / receiver.noise)
  add_by_chance(receiver, @lattice.strips_in(nearby), @lattice, edit @values, heard => {
    log_of(quick_correction(heard, scale))
  })
}

// Adds to each patch's value a function of the chance that a receiver hears an animal there.
simd fn add_by_chance(
  receiver: Receiver,
  strips: [Strip],
  lattice: Lattice,
  edit values: [F32],
  term: fn(F32) -> F32,
) {
  simd512.enable()
  earshot = Earshot(receiver)
  for strip in strips {
    (lows, highs) = (lattice.lows.chunk(strip, lanes), lattice.highs.chunk(strip, lanes))
    var chances = [F32(0); lanes]
    for lane in 0..lanes { chances[lane] = earshot.chance(lows[lane], highs[lane]) }

    edit row = values.chunk(strip, lanes)
    for lane in 0..lanes { row[lane] += term(chances[lane]) }
  }
}

// Returns each strip's highest value, which going forward is `weighted` back by its hops.
pub simd fn Sweep.peaks(self, is_weighted: Bool) -> List<F32> {
  simd512.enable()
  var peaks = List.filled(@strips.size, F32(0))
  for at, strip in @strips {
    values = @values.chunk(strip, lanes)
    var row = if is_weighted { @hops.log_totals(strip) } else { [F32(0); lanes] }
    for lane in 0..lanes { row[lane] += values[lane] }
    peaks[at] = highest(row)
  }

  peaks
}

// Having gone forward, returns the chance of all the observations so far.
pub fn Sweep.log_evidence(self) -> F64 {
  top = @top()
  total = @strips.sum(strip => {
    values = @values.chunk(strip, lanes)
    totals = @hops.log_totals(strip)
    List.filled_by(lanes, lane => F64(values[lane] + totals[lane] - top).exp2()).sum()
  })

  @log_unit + F64(top) + total.log2()
}
