// Counts the clear moves between a lattice's patches.
//
// Among scattered rocks no one line can speak for a patch, since cells that are side by side see
// different ground. So each move is tested from every cell, a *band* of 64 by 8 cells at a time.
// The terrain's `rock` suits that, as it has a byte for a column of eight.
import cpu/simd512
import ./clearance { Clearance }
import ./lattice { Lattice, Strip }
import ./terrain { Area, Place, Terrain }
import ./vectors { lanes }

// The work is the area times the cube of the reach, and `max_work` takes a few seconds of one core.
// The reach is the most that it allows, within these bounds.
const least_reach = 16
const most_reach = 64
const max_work = 2.7e11

const band_width = 64
const tile_side = 8

// Some of a patch's cells, in an area of up to 8 by 8. `cells` has a byte for each column, with a
// bit for each row.
data Tile { area: Area, cells: u64 }

// Only the moves that are no longer than `reach` are counted. `lines` has an item for each move of
// up to that many columns and rows, which is none if it's too long. It says where the cells that
// the move touches are in `rock`, from its first.
pub type Traffic {
  pub readonly lattice: read Lattice,
  pub readonly ground: read Terrain,
  pub readonly open: read Clearance,
  pub readonly reach: Size,
  lines: List<List<i32>?>,
}

// Returns the length of the longest move that's worth counting.
pub fn reach_on(lattice: Lattice, speed: Size, ground: Terrain, open: Clearance) -> Size {
  if lattice.side == 1 { return 0 }  // Between two cells there's only one line to test.
  (width, height) = (lattice.area.width, lattice.area.height)
  affordable = (max_work / F64(width * height)).cbrt().to_int_clamped(least_reach, most_reach)
  longest = min(speed, width + height)
  if longest <= affordable { return longest }

  // It can't count them all. Over smooth ground most are too long anyway, so the work wouldn't pay.
  if open.is_rough(ground, lattice.area) { affordable } else { least_reach }
}

pub fn Traffic.new(lattice: Lattice, reach: Size, ground: Terrain, open: Clearance) -> Traffic {
  from lattice, ground, open

  var lines = List<List<i32>?>()
  for dy in -reach..=reach {
    for dx in -reach..=reach {
      lines.push(if dx * dx + dy * dy <= reach * reach { line(dx, dy, ground) } else { none })
    }
  }

  Traffic { lattice, ground, open, reach, lines }
}

// A line touches a cell if it passes within half a cell of the center along both axes at once.
fn line(dx: Int, dy: Int, ground: Terrain) -> List<i32> {
  var offsets = List<i32>()
  for y in min(dy, 0)..=max(dy, 0) {
    for x in min(dx, 0)..=max(dx, 0) {
      if 2 * (dx * y - dy * x).abs() <= dx.abs() + dy.abs() {
        offsets.push(i32(y * ground.stride() + x))
      }
    }
  }

  offsets
}

inline fn Traffic.index_of(self, dx: Int, dy: Int) -> Int {
  (dy + @reach) * (2 * @reach + 1) + dx + @reach
}

// Whether a patch is a whole block, and so is every one that a move within the reach could end in.
fn Traffic.is_in_open(self, patch: Int) -> Bool {
  (side, border) = (@lattice.side, @reach.round_up(@lattice.side))
  around = @lattice.bounds(patch).with_border(border)
  @lattice.sizes[patch] == side * side
    and @open.at(@ground, @lattice.hubs[patch]) >= side + border
    and around.overlap(@lattice.area) == around
}

// Returns a list for each lane of a strip, of how many clear moves lead from its patch to the one
// that's `lane` after each of `targets`. It's none if there's no patch, or if it's in the open.
pub fn Traffic.count(self, strip: Strip, targets: [Int]) -> List<List<Int>?> {
  first = Int(strip) * lanes
  var counts = List<List<Int>?>(), counted = List<Int>()
  for lane in 0..lanes {
    needs_counting = @lattice.sizes[first + lane] > 0 and not @is_in_open(first + lane)
    counts.push(if needs_counting { List.filled(targets.size, 0) } else { none })
    if needs_counting { counted.push(lane) }
  }

  if counted.is_empty() { return counts }
  var bounds = @lattice.bounds(first + counted[0])
  for lane in counted { bounds = bounds.joined(@lattice.bounds(first + lane)) }

  // A tile is read as eight bytes, so the last one may go past its band.
  var blocked = List.filled(@lines.size * band_width + tile_side, u8(0xff))
  each_part(bounds, band_width, band => {
    @test_moves(band, edit blocked)
    for lane, edit each in counts {
      edit found = each else continue
      @each_tile(first + lane, band, from => {
        near = from.area.with_border(@reach)
        for at, target in targets {
          @each_tile(target + lane, near, to => {
            found[at] += @moves_between(from, to, band, blocked)
          })
        }
      })
    }
  })

  counts
}

// Cuts an area into parts that are no wider than this, and no taller than a tile.
inline fn each_part(area: Area, width: Int, visit: fn(Area)) {
  (right, bottom) = (area.left + area.width, area.top + area.height)
  for top in area.top..bottom by tile_side {
    for left in area.left..right by width {
      (columns, rows) = (min(right - left, width), min(bottom - top, tile_side))
      visit(Area { left, top, width: columns, height: rows })
    }
  }
}

// Visits the tiles of as much of a patch as is within an area.
inline fn Traffic.each_tile(self, patch: Int, within: Area, visit: fn(Tile)) {
  if @lattice.sizes[patch] == 0 { return }
  bounds = @lattice.bounds(patch).overlap(within) else return
  each_part(bounds, tile_side, area => {
    var cells: u64 = 0
    for y in 0..area.height {
      start = (area.top + y) * @ground.width + area.left
      for x, number in @lattice.numbers[start..start + area.width] {
        cells |= u64(number == patch) <<% (8 * x + y)
      }
    }

    visit(Tile { area, cells })
  })
}

// For each item of `lines`, `blocked` has a byte for each column of a band. This sets the bits of
// the cells from which that move is blocked, and clears the rest. Those of a move that leaves the
// map could be anything.
simd fn Traffic.test_moves(self, band: Area, edit blocked: [u8]) {
  simd512.enable()
  Area { left, top, width, height } = band
  rock = @ground.rock[..]
  corner: Size = @ground.rock_index(Place { x: u16(left), y: u16(top) })
  for dy in max(1 - top - height, -@reach)..=min(@ground.height - 1 - top, @reach) {
    for dx in max(1 - left - width, -@reach)..=min(@ground.width - 1 - left, @reach) {
      offsets = @lines[@index_of(dx, dy)] else continue
      var found = [u8(0); band_width]
      for offset in offsets {
        touched = rock[corner + offset..corner + offset + band_width]
        for x in 0..band_width { found[x] |= touched[x] }
      }

      edit row = blocked.chunk(@index_of(dx, dy), band_width)
      for x in 0..band_width { row[x] = found[x] }
    }
  }
}

// Counts the clear moves from a tile of a band to another tile, by laying one over the other in
// every way. Each way is one move, and it's counted from all the cells where the two overlap.
simd fn Traffic.moves_between(self, from: Tile, to: Tile, band: Area, blocked: [u8]) -> Int {
  (across, down) = (to.area.left - from.area.left, to.area.top - from.area.top)
  first = max(1 - from.area.width, -@reach - across)
  end = min(to.area.width, @reach - across + 1)
  (column, row) = (from.area.left - band.left, from.area.top - band.top)
  var count = 0
  for y in max(1 - from.area.height, -@reach - down)..min(to.area.height, @reach - down + 1) {
    // A row that's shifted out of its byte mustn't land in the next column's.
    raised = shifted(to.cells, y) & ((shifted(0xff, y) & 0xff) * 0x0101_0101_0101_0101)
    middle = @index_of(across, down + y) * band_width + column
    for x in first..end {
      barred = blocked.load_le64(middle + x * band_width) >> row
      count += (from.cells & shifted(raised, 8 * x) & ~barred).count_ones()
    }
  }

  count
}

// Shifts to the right, or to the left by a negative count.
inline fn shifted(bits: u64, count: Int) -> u64 {
  if count < 0 { bits <<% -count } else { bits >> count }
}
