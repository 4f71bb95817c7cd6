// How the animal moves between a lattice's patches.
//
// A *hop* from one patch to another has a weight, which is the same both ways, and its chance is
// its share of the weight of all the hops from there. If the patches are single cells, the hops are
// just the clear moves. Otherwise they spread out as fast as those do, and go around rock.
//
// Chances are kept as base 2 logarithms, since that of a long trip is too small for a float.
import masks
import parallel
import ./clearance { Clearance }
import ./fate { higher, power_of_two }
import ./lattice { Lattice, Strip, lanes }
import ./survey { Speed }
import ./terrain { Terrain }

// Stands for the logarithm of 0. It's finite so that it can be subtracted from itself.
pub const no_chance: F32 = -1e30

// It's much quicker to add up plain numbers, so each value also has a *copy* that's one. The
// highest value's is 2^log_copy_scale, and those that would be nearly too small for an F32 are 0.
// Those only matter to a sum of copies that's below `least_sum`.
const log_copy_scale: F32 = 110.0
const least_log_copy: F32 = -105.0
const least_sum: F32 = 1e-25

// `fans` has an item for each strip. `reach` is the most cells that a hop's block can be beyond.
pub type Hops { fans: List<Fan>, pub readonly reach: Size }

// The hops from a strip's patches. `log_totals` has the weight of all of each patch's.
type Fan {
  hops: List<StripHop> = [],
  log_totals: [F32; lanes] = [0.0; lanes],
  least_sums: [F32; lanes] = [0.0; lanes],  // These are 0 where there's no patch.
}

// A hop from each of 16 patches, to the 16 from `to` on. Each weighs its number of parts.
data StripHop { to: u32, part_weight: F32, parts: [u8; lanes] }

// A hop over open ground has this many.
const whole_parts: F32 = 128.0

// A hop over open ground, by this many columns and rows.
data Stride { across: Int, down: Int, weight: F64 }

pub fn Hops.new(lattice: Lattice, speed: Speed, ground: Terrain, open: Clearance) -> Hops {
  strides = strides_on(lattice, speed)
  var fans = List.filled(lattice.size() / lanes, Fan {})
  built = parallel.map(lattice.strips, strip => Fan(strip, strides, lattice, ground, open))
  for at, fan in take built { fans[lattice.strips[at]] = fan }
  Hops { fans, reach: speed.round_up(lattice.side) }
}

// A move ends in one of up to four blocks, depending on where in its own block it began.
fn strides_on(lattice: Lattice, speed: Speed) -> List<Stride> {
  side = lattice.side
  (width, height) = (min(speed, lattice.area.width - 1), min(speed, lattice.area.height - 1))
  (columns, rows) = (width.ceil_div(side), height.ceil_div(side))
  var weights = List.filled(2 * rows + 2, List.filled(2 * columns + 2, 0.0))
  var moves = 0.0, squares = 0.0
  for dy in -height..=height {
    half = min((speed * speed - dy * dy).isqrt(), width)
    (row, lower) = (rows + dy.floor_div(side), F64(dy.floor_mod(side)) / F64(side))
    for dx in -half..=half {
      (column, later) = (columns + dx.floor_div(side), F64(dx.floor_mod(side)) / F64(side))
      weights[row][column] += (1.0 - lower) * (1.0 - later)
      weights[row][column + 1] += (1.0 - lower) * later
      weights[row + 1][column] += lower * (1.0 - later)
      weights[row + 1][column + 1] += lower * later
      moves += 1.0
      squares += F64(dx * dx + dy * dy) / F64(side * side)
    }
  }

  var strides = List<Stride>()
  for row, line in weights {
    for column, weight in line {
      if weight > 0.0 {
        strides.push(Stride { across: column - columns, down: row - rows, weight: weight / moves })
      }
    }
  }

  if side == 1 { strides } else { shortened(strides, squares / moves) }
}

fn Stride.squared_length(self) -> F64 { F64(@across * @across + @down * @down) }

// A hop forgets where in its block the animal was, which would let it get about too easily. So this
// makes the long strides rarer, until their mean squared length is that of the real moves.
fn shortened(strides: [Stride], mean_square: F64) -> List<Stride> {
  var too_short = 0.0, too_long = 1.0, tried = copy strides
  for _ in 0..40 {
    factor = (too_short + too_long) / 2.0
    tried = strides.map(each => {
      Stride { ..each, weight: each.weight * factor.pow(each.squared_length()) }
    })

    excess = tried.sum(each => each.weight * (each.squared_length() - mean_square))
    if excess > 0.0 { too_long = factor } else { too_short = factor }
  }

  tried
}

fn Fan.new(
  strip: Strip,
  strides: [Stride],
  lattice: Lattice,
  ground: Terrain,
  open: Clearance,
) -> Fan {
  (column, row) = lattice.position(strip)
  first = Int(strip) * lanes
  var fan = Fan {}, totals = [F32(0); lanes]
  for stride in strides {
    (to_column, to_row) = (column + stride.across, row + stride.down)
    if not (-lanes < to_column < lattice.columns and 0 <= to_row < lattice.rows) { continue }
    for layer in 0..lattice.layers {
      to = lattice.number(to_column, to_row, layer)
      var hop = StripHop {
        to: u32(to),
        part_weight: F32(stride.weight) / whole_parts,
        parts: [0; lanes],
      }

      for lane in max(-to_column, 0)..min(lattice.columns - to_column, lanes) {
        share = open_share(first + lane, to + lane, stride, lattice, ground, open)
        hop.parts[lane] = u8((share * whole_parts).ceil().to_int_clamped(0, 255))
        totals[lane] += hop.part_weight * F32(hop.parts[lane])
      }

      if hop.parts.any(parts => parts > 0) { fan.hops.push(hop) }
    }
  }

  for lane, total in totals {
    if total > 0.0 {
      (fan.log_totals[lane], fan.least_sums[lane]) = (total.log2(), least_sum)
    }
  }

  fan
}

// Returns how much of a stride's weight the ground leaves to the hop between two patches.
inline fn open_share(
  from: Int,
  to: Int,
  stride: Stride,
  lattice: Lattice,
  ground: Terrain,
  open: Clearance,
) -> F32 {
  (side, cells) = (F32(lattice.side), F32(min(lattice.sizes[from], lattice.sizes[to])))
  if cells == 0.0 { return 0.0 }

  // Neighbors are joined by any gap, even if their hubs can't see through it.
  if cells < side * side and stride.squared_length() == 1.0 {
    return F32(crossings(from, to, stride, lattice, ground)) / side
  }

  is_clear = open.is_clear(ground, lattice.hubs[from], lattice.hubs[to])
  if is_clear { cells / (side * side) } else { 0.0 }
}

// Counts the cells of a patch that are beside one of another, in the next block.
fn crossings(from: Int, to: Int, stride: Stride, lattice: Lattice, ground: Terrain) -> Int {
  (low, high) = (lattice.lows[from], lattice.highs[from])
  edge = if stride.across + stride.down < 0 { low } else { high }
  var count = 0
  (first, last) = if stride.down == 0 { (low.y, high.y) } else { (low.x, high.x) }
  for along in Int(first)..=last {
    (x, y) = if stride.down == 0 { (Int(edge.x), along) } else { (along, Int(edge.y)) }
    beyond = ground.place_at(x + stride.across, y + stride.down) else continue
    is_own = lattice.numbers[y * ground.width + x] == from
    count += Int(is_own and lattice.numbers[ground.index_of(beyond)] == to)
  }

  count
}

// Returns the weight of all the hops from each of a strip's patches.
pub inline fn Hops.log_totals(self, strip: Strip) -> [F32; lanes] { @fans[strip].log_totals }

// Returns the copy of a value that's this far above the highest.
pub inline fn copy_of(above_top: F32) -> F32 {
  root = power_of_two(0.5 * above_top) * (0.5 * log_copy_scale).exp2()
  if above_top + log_copy_scale > least_log_copy { root * root } else { 0.0 }
}

// For each of a strip's patches, returns the mean of the values where its hops lead, by their
// chances, less `top`. `values` has an item for each of the lattice's numbers, `top` is the highest
// of them, and `copies` has their copies.
pub inline fn Hops.mean_after(
  self,
  strip: Strip,
  values: [F32],
  top: F32,
  copies: [F32],
) -> [F32; lanes] {
  fan = @fans[strip]
  var sums = [F32(0); lanes], units = [-log_copy_scale; lanes]
  fan.each_hop(copies, (weights, there) => {
    for lane in 0..lanes { sums[lane] = weights[lane].mul_add(there[lane], sums[lane]) }
  })

  if masks.bitmask_x16(lane => sums[lane] < fan.least_sums[lane]) != 0 {
    var tops = [no_chance; lanes]
    fan.each_hop(values, (weights, there) => {
      for lane in 0..lanes {
        tops[lane] = higher(if weights[lane] > 0.0 { there[lane] } else { no_chance }, tops[lane])
      }
    })

    for lane in 0..lanes { (sums[lane], units[lane]) = (0.0, tops[lane] - top) }
    fan.each_hop(values, (weights, there) => {
      for lane in 0..lanes {
        sums[lane] = weights[lane].mul_add(power_of_two(there[lane] - tops[lane]), sums[lane])
      }
    })
  }

  for lane in 0..lanes {
    mean = log_of(sums[lane], units[lane]) - fan.log_totals[lane]
    sums[lane] = if sums[lane] > 0.0 { mean } else { no_chance }
  }

  sums
}

// Calls `visit` with the weights of each of the fan's items, and the values that it leads to.
inline fn Fan.each_hop(self, values: [F32], visit: fn([F32; lanes], [F32])) {
  for hop in @hops {
    var weights = [F32(0); lanes]
    for lane in 0..lanes { weights[lane] = hop.part_weight * F32(hop.parts[lane]) }
    visit(weights, values[hop.to..Int(hop.to) + lanes])
  }
}

// Returns the base 2 logarithm of a number in units of 2^unit, to within 3 millionths. It's much
// quicker than `log2`.
pub inline fn log_of(number: F32, unit: F32 = 0.0) -> F32 {
  bits = number.bits()
  x = F32.from_bits((bits & 0x7f_ffff) | 0x3f80_0000) - 1.0
  x
    .mul_add(-0.025792337, 0.12147292)
    .mul_add(x, -0.27734162)
    .mul_add(x, 0.45715811)
    .mul_add(x, -0.71803359)
    .mul_add(x, 1.4425348)
    .mul_add(x, F32(i32(bits >> 23) - 127) + unit)
}
