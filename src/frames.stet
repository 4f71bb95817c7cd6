// Keeps the promises in little memory. A *frame* has them only where the animal has some chance of
// being, and serves for as many steps as it can.
import cpu/simd512
import ./hindsight { Hindsight }
import ./lattice { Lattice, Strip }
import ./sweep as sweeps { Sweep }
import ./terrain { Area }
import ./vectors { fill_rows, higher, highest, lanes }

// A promise is never less than 2 to this power, so that it's safe to divide by.
pub const log_least: F32 = -1e6

// These are base 2 logarithms of the chance that the animal was in a patch, over an even share of
// its window. Above the first a patch has to have a promise, and above the second it's given one.
const log_needed: F32 = -16.0
const log_framed: F32 = -24.0

// A frame serves for earlier steps too, until its promises are out by 2 to this power. It may be
// out by more where the animal is less likely to be.
const log_tolerance: F32 = 0.5
const leeway: F32 = 0.25

// The base 2 logarithms of some strips' promises, at the steps up to `last_step`.
pub data Frame { last_step: Int, strips: List<Strip>, promises: List<[F32; lanes]> }

// Puts the frame in a list of every patch's promise, in place of the one that had these strips.
pub simd fn Frame.show(self, shown: [Strip], edit promises: [F32]) {
  simd512.enable()
  fill_rows(shown, log_least, edit promises)
  for at, strip in @strips {
    edit row = promises.chunk(strip, lanes)
    for lane in 0..lanes { row[lane] = @promises[at][lane] }
  }
}

// Makes the frames, from the last step back. `held` has the newest one's promise for each patch,
// and `area` has its strips. `strips` counts those of all the frames.
pub type Framer {
  lattice: read Lattice,
  held: List<F32>,
  area: Area? = none,
  frames: List<Frame> = [],
  pub readonly strips: Int = 0,
}

pub fn Framer.new(lattice: Lattice) -> Framer {
  from lattice

  Framer { lattice, held: List.filled(lattice.size(), log_least) }
}

// Makes a frame for the step that's in view, unless the newest will do.
pub simd fn Framer.offer(edit self, view: Hindsight) {
  simd512.enable()
  Hindsight { step, window, sweep, so_far, .. } = view
  if @area is some(area) and window.overlap(area) == area and @suits(sweep, so_far) { return }

  top = sweep.top()
  var frame = Frame { last_step: step, strips: [], promises: [] }
  for at, strip in sweep.strips {
    values = sweep.values.chunk(strip, lanes)
    var row = [F32(0); lanes]
    for lane in 0..lanes { row[lane] = higher(values[lane] - top, log_least) }
    if so_far[at] + top + highest(row) >= log_framed {
      frame.strips.push(strip)
      frame.promises.push(row)
    }
  }

  frame.show(@frames.last()?.strips[..] else [], edit @held)
  @area = if frame.strips.is_empty() {
    none
  } else {
    @lattice.area_of(frame.strips).overlap(window)
  }

  @strips += frame.strips.size
  frame.strips.shrink_to_fit()
  frame.promises.shrink_to_fit()
  @frames.push(frame)
}

// Whether the newest frame's promises are close enough to the sweep's, but for a common factor.
inline fn Framer.suits(self, sweep: Sweep, so_far: [F32]) -> Bool {
  var too_high = [-F32.infinity(); lanes], too_low = [-F32.infinity(); lanes]
  for at, strip in sweep.strips {
    (values, held) = (sweep.values.chunk(strip, lanes), @held.chunk(strip, lanes))
    for lane in 0..lanes {
      (chance, error) = (so_far[at] + values[lane], held[lane] - values[lane])
      allowed = log_tolerance + leeway * higher(-chance, 0.0)
      shortfall = if chance >= log_needed { -error - allowed } else { -F32.infinity() }
      too_high[lane] = higher(error - allowed, too_high[lane])
      too_low[lane] = higher(shortfall, too_low[lane])
    }
  }

  highest(too_high) + highest(too_low) <= 0.0
}

// Returns the frames in order of their steps.
pub fn Framer.into_frames(take self) -> List<Frame> {
  @frames.reverse()
  take @frames
}
