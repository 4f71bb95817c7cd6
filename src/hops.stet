// How the animal moves between a lattice's patches.
//
// A *hop* from one patch to another has a weight, which is the same both ways, and its chance is
// its share of the weight of all the hops from there. If the patches are single cells, the hops are
// just the clear moves. Otherwise a hop's weight goes by the number of clear moves between its
// patches, so the hops go wherever the animal can, and in the open they spread out as fast.
import parallel
import ./clearance { Clearance }
import ./lattice { Lattice, Strip }
import ./survey { Speed }
import ./terrain { Terrain }
import ./traffic { Traffic }
import ./vectors { lanes }

// `fans` has an item for each strip. `reach` is the most cells that a hop's block can be beyond.
pub type Hops { pub readonly fans: List<Fan>, pub readonly reach: Size }

// The hops from a strip's patches. `log_totals` has the weight of all of each patch's, and
// `has_hops` has a bit for each patch that has any.
pub type Fan {
  hops: List<StripHop> = [],
  pub readonly log_totals: [F32; lanes] = [0.0; lanes],
  pub readonly has_hops: u16 = 0,
}

// A hop from each of a strip's patches, to as many from `to` on. Each weighs the square of its
// root, in units of `unit_weight`, so that a byte will do for a hop that few moves make.
data StripHop { to: u32, unit_weight: F32, roots: [u8; lanes] }

// A hop over open ground has this root.
const whole_root = 128.0

// A hop over open ground, by this many columns and rows. Of the moves that it stands for, from all
// the cells of a block, this many are short enough to be `counted`.
data Stride {
  across: Int,
  down: Int,
  weight: F64 = 0.0,
  counted: F64 = 0.0,
  has_longer: Bool = false,
}

pub fn Hops.new(lattice: Lattice, speed: Speed, ground: Terrain, open: Clearance) -> Hops {
  counter = Traffic(lattice, traffic.reach_on(lattice, speed, ground, open), ground, open)
  strides = strides_on(lattice, speed, counter.reach)
  var fans = List.filled(lattice.size() / lanes, Fan {})
  built = parallel.map(lattice.strips, strip => Fan(strip, strides, counter))
  for at, fan in take built { fans[lattice.strips[at]] = fan }
  Hops { fans, reach: speed.round_up(lattice.side) }
}

// A move ends in one of up to four blocks, depending on where in its own block it began.
fn strides_on(lattice: Lattice, speed: Speed, longest_counted: Int) -> List<Stride> {
  side = lattice.side
  (width, height) = (min(speed, lattice.area.width - 1), min(speed, lattice.area.height - 1))
  (columns, rows) = (width.ceil_div(side), height.ceil_div(side))
  var grid = List.filled_by(2 * rows + 2, row => {
    List.filled_by(2 * columns + 2, column => Stride { across: column - columns, down: row - rows })
  })

  var moves = 0.0, squares = 0.0
  for dy in -height..=height {
    half = min((speed * speed - dy * dy).isqrt(), width)
    (row, lower) = (rows + dy.floor_div(side), dy.floor_mod(side))
    for dx in -half..=half {
      (column, later) = (columns + dx.floor_div(side), dx.floor_mod(side))
      is_counted = dx * dx + dy * dy <= longest_counted * longest_counted
      grid[row][column].add((side - lower) * (side - later), is_counted)
      grid[row][column + 1].add((side - lower) * later, is_counted)
      grid[row + 1][column].add(lower * (side - later), is_counted)
      grid[row + 1][column + 1].add(lower * later, is_counted)
      moves += 1.0
      squares += F64(dx * dx + dy * dy) / F64(side * side)
    }
  }

  strides = grid.flat_map(line => line.filter(each => each.weight > 0.0)).map(each => {
    Stride { ..each, weight: each.weight / F64(side * side) / moves }
  })

  if side == 1 { strides } else { shortened(strides, squares / moves) }
}

fn Stride.add(edit self, moves: Int, is_counted: Bool) {
  @weight += F64(moves)
  if is_counted { @counted += F64(moves) } else if moves > 0 { @has_longer = true }
}

fn Stride.squared_length(self) -> F64 { F64(@across * @across + @down * @down) }

// A hop forgets where in its block the animal was, which would let it get about too easily. So this
// makes the long strides rarer, until their mean squared length is that of the real moves.
fn shortened(strides: [Stride], mean_square: F64) -> List<Stride> {
  var too_short = 0.0, too_long = 1.0, tried = copy strides
  for _ in 0..40 {
    factor = (too_short + too_long) / 2.0
    tried = strides.map(each => {
      Stride { ..each, weight: each.weight * factor.pow(each.squared_length()) }
    })

    excess = tried.sum(each => each.weight * (each.squared_length() - mean_square))
    if excess > 0.0 { too_long = factor } else { too_short = factor }
  }

  tried
}

fn Fan.new(strip: Strip, strides: [Stride], counter: Traffic) -> Fan {
  lattice = counter.lattice
  (column, row) = lattice.position(strip)
  var ways = List<(Stride, Int)>()
  for stride in strides {
    (to_column, to_row) = (column + stride.across, row + stride.down)
    if not (-lanes < to_column < lattice.columns and 0 <= to_row < lattice.rows) { continue }
    for layer in 0..lattice.layers {
      ways.push((stride, lattice.number(to_column, to_row, layer)))
    }
  }

  first = Int(strip) * lanes
  counts = counter.count(strip, ways.map(((_, to)) => to))
  var fan = Fan {}, totals = [F32(0); lanes]
  for at, (stride, to) in ways {
    var hop = StripHop {
      to: u32(to),
      unit_weight: F32(stride.weight / whole_root / whole_root),
      roots: [0; lanes],
    }

    to_column = column + stride.across
    for lane in max(-to_column, 0)..min(lattice.columns - to_column, lanes) {
      count = counts[lane].map(found => found[at])
      share = open_share(first + lane, to + lane, stride, count, counter)

      // Rounding up keeps a hop that only one move makes.
      hop.roots[lane] = u8((share.sqrt() * whole_root).ceil().to_int_clamped(0, 255))
      totals[lane] += hop.weight(lane)
    }

    if hop.roots.any(root => root > 0) { fan.hops.push(hop) }
  }

  for lane, total in totals {
    if total > 0.0 {
      fan.log_totals[lane] = total.log2()
      fan.has_hops |= u16(1) << lane
    }
  }

  fan
}

inline fn StripHop.weight(self, lane: Int) -> F32 {
  root = F32(@roots[lane])
  @unit_weight * root * root
}

// Returns how much of a stride's weight the ground leaves to the hop between two patches. `count`
// has the clear moves between them, and is none in the open.
inline fn open_share(from: Int, to: Int, stride: Stride, count: Int?, counter: Traffic) -> F64 {
  lattice = counter.lattice
  cells = min(lattice.sizes[from], lattice.sizes[to])
  if cells == 0 { return 0.0 }

  clear = if count is some(moves) { F64(moves) } else { stride.counted }
  if clear > 0.0 { return clear / stride.counted }
  if not stride.has_longer { return 0.0 }

  // The line between the hubs has to speak for the longer moves. For single cells that's exact.
  is_clear = counter.open.is_clear(counter.ground, lattice.hubs[from], lattice.hubs[to])
  if is_clear { F64(cells) / F64(lattice.side * lattice.side) } else { 0.0 }
}

// Returns the weight of all the hops from each of a strip's patches.
pub inline fn Hops.log_totals(self, strip: Strip) -> [F32; lanes] { @fans[strip].log_totals }

// Calls `visit` with the weights of each of the fan's items, and the values that it leads to.
pub inline fn Fan.each_hop(self, values: [F32], visit: fn([F32; lanes], [F32])) {
  for hop in @hops {
    var weights = [F32(0); lanes]
    for lane in 0..lanes { weights[lane] = hop.weight(lane) }
    visit(weights, values[hop.to..Int(hop.to) + lanes])
  }
}
