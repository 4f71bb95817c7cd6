// A batch of particles, which is small enough to stay in the fastest cache while it's worked on.
import cpu/simd512
import ./picker
import ./terrain { Place }
import ./vectors { lanes }

pub const capacity = 1024

// Vector code reads up to two rows past the last particle.
pub const room = capacity + 2 * lanes

pub type Count = Int where 0 <= it <= capacity

// Each particle has one item in each array. It stands for as many identical guesses as its
// multiplicity, which is 0 once it has died. Its weight is that of each of them, in units of
// 2^exponent, and includes its promise.
//
// Its trail has its latest moves, `earlier` has the ones before, and its anchor is the
// stretch of the pool that those follow.
pub data Batch {
  places: [Place; room] = [Place { x: 0, y: 0 }; room],
  multiplicities: [u32; room] = [0; room],
  weights: [F32; room] = [0.0; room],
  log_promises: [F32; room] = [0.0; room],
  trails: [u32; room] = [0; room],
  earlier: [u32; room] = [0; room],
  anchors: [u32; room] = [0; room],
  size: Count = 0,
  exponent: Int = 0,
}

// All that a particle has of its route.
pub spec data Walker { place: Place, trail: u32, earlier: u32, anchor: u32 }

pub spec fn Batch.walker(self, at: Int) -> Walker {
  require 0 <= at < room

  Walker { place: @places[at], trail: @trails[at], earlier: @earlier[at], anchor: @anchors[at] }
}

// Returns the weight of all of a particle's guesses.
pub fn Batch.whole_weight(self, at: Int) -> F64 { F64(@weights[at]) * F64(@multiplicities[at]) }

pub spec fn Batch.is_alive(self, at: Int) -> Bool { 0 <= at < @size and @multiplicities[at] > 0 }

pub spec fn Batch.guess_count(self) -> Int { @multiplicities[..@size].sum() }

pub fn Batch.guesses(self) -> Int {
  claim result == @guess_count()

  sum(@multiplicities[..@size])
}

simd fn sum(multiplicities: [u32]) -> Int {
  require multiplicities.size <= 1 << 16
  claim result == multiplicities.sum()

  simd512.enable()

  // The sums of the halves fit in u32s, and a vector holds twice as many of those.
  var low: u32 = 0, high: u32 = 0
  for multiplicity in multiplicities {
    low += multiplicity & 0xffff
    high += multiplicity >> 16
  }

  (Int(high) << 16) + low
}

pub simd fn Batch.largest_multiplicity(self) -> u32 {
  simd512.enable()
  var largest: u32 = 0
  for multiplicity in @multiplicities[..@size] { largest = max(largest, multiplicity) }
  largest
}

// Lists the living particles whose multiplicity is at most a limit, and returns how many there are.
pub simd fn Batch.pick_living(self, edit picked: [u32], most: u32 = u32.max_value()) -> Size {
  claim result <= @size and result <= picked.size
  claim picker.is_listing(
    picked[..result],
    0,
    @size,
    at => 0 < (@multiplicities.get(at) else 0) <= most,
  )

  simd512.enable()
  picker.pick(@size, edit picked, at => (0 < @multiplicities[at]) & (@multiplicities[at] <= most))
}

// Reads a value for each place, given its cell on a map of this width, and passes it to `use` with
// the place's index. Single reads from a list of cells are faster than a gather instruction.
pub inline fn look_up(
  places: [Place],
  map_width: u16,
  value_of: fn(u32) -> F32,
  use: fn(Int, F32),
) {
  require places.size <= capacity

  var cells = [u32(0); capacity]
  for at, place in places { cells[at] = place.cell(map_width) }
  for row in 0..places.size / lanes {
    var found = [F32(0); lanes]
    for lane in 0..lanes { found[lane] = value_of(cells[row * lanes + lane]) }
    for lane in 0..lanes { use(row * lanes + lane, found[lane]) }
  }

  for at in places.size / lanes * lanes..places.size { use(at, value_of(cells[at])) }
}
