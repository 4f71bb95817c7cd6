// The lemmas for terrain.stet, and the terms that only its proofs use.
part of terrain

spec fn is_stacked(rock: [u8], stride: Int) -> Bool {
  opaque
  stride > 0 and every at in 0..rock.size - stride { (rock[at] >> 1) == (rock[at + stride] & 0x7f) }
}

spec fn is_marked(rows: [[u8]], x: Int, y: Int) -> Bool {
  not (0 <= y < rows.size and 0 <= x < rows[y].size) or rows[y][x] == '#'
}

pub proof fn is_in_row(stride: Int, row: Int, at: Int) {
  require stride > 0, at >= 0
  claim (at / stride == row) == (row * stride <= at < row * stride + stride)
  claim if at / stride == row { at % stride == at - row * stride }
}

pub proof fn rows_rise(stride: Int, a: Int, b: Int) {
  require stride > 0, a <= b
  claim a * stride <= b * stride
}

// Returns how far a cell is to one side of the line, as if it went right and down.
spec fn drift(dx: Int, dy: Int, x: Int, y: Int) -> Int {
  opaque
  2 * (y.abs() * dx.abs() - x.abs() * dy.abs())
}

spec fn lead_at(dx: Int, dy: Int, x: Int, y: Int) -> Int {
  dx.abs() - dy.abs() + drift(dx, dy, x, y)
}

pub spec fn is_between(end: Int, at: Int) -> Bool { min(end, 0) <= at <= max(end, 0) }

// Whether the cells that the line touches are ground, apart from x, y and those that come after.
spec fn Terrain.is_clear_before(self, from: Place, dx: Int, dy: Int, x: Int, y: Int) -> Bool {
  every i in min(dx, 0)..=max(dx, 0) {
    every j in min(dy, 0)..=max(dy, 0) {
      if touches(dx, dy, i, j) and (i.abs() < x.abs() or j.abs() < y.abs()) {
        @is_ground(from.x + i, from.y + j)
      }
    }
  }
}

proof fn touches_by_drift(dx: Int, dy: Int, x: Int, y: Int) {
  require is_between(dx, x), is_between(dy, y)
  claim touches(dx, dy, x, y) == (drift(dx, dy, x, y).abs() <= dx.abs() + dy.abs())
}

proof fn drift_changes(dx: Int, dy: Int, x: Int, y: Int, i: Int, j: Int) {
  spec change = drift(dx, dy, i, j) - drift(dx, dy, x, y)
  spec columns = i.abs() - x.abs()
  spec rows = j.abs() - y.abs()
  claim if columns == 0 and rows >= 1 { change >= 2 * dx.abs() }
  claim if columns == 0 and rows >= 2 { change >= 4 * dx.abs() }
  claim if rows == 0 and columns >= 1 { change <= -2 * dy.abs() }
  claim if rows == 0 and columns >= 2 { change <= -4 * dy.abs() }
  claim if 0 <= rows <= 1 and 0 <= columns <= 1 {
    change
      == (if rows == 1 { 2 * dx.abs() } else { 0 }) - (if columns == 1 { 2 * dy.abs() } else { 0 })
  }
}

// What's known at a cell on the line, and which cell is next.
proof fn follow_line(ground: Terrain, from: Place, dx: Int, dy: Int, x: Int, y: Int) {
  require ground.contains(from), 0 <= from.x + dx < ground.width, 0 <= from.y + dy < ground.height
  require touches(dx, dy, x, y), ground.is_clear_before(from, dx, dy, x, y)

  spec lead = lead_at(dx, dy, x, y)
  spec is_end = x == dx and y == dy
  spec next_x = if lead >= 0 { x + dx.sign() } else { x }
  spec next_y = if lead <= 0 { y + dy.sign() } else { y }
  spec is_open = ground.is_ground(from.x + x, from.y + y)
  spec are_sides_open =
    ground.is_ground(from.x + next_x, from.y + y) and ground.is_ground(from.x + x, from.y + next_y)
  claim is_end
    == (byte_at(ground.width, from.x + x, from.y + y)
      == byte_at(ground.width, from.x + dx, from.y + dy))
  claim if is_end { ground.allows(from, dx, dy) == is_open }
  claim if not is_open or (not is_end and lead == 0 and not are_sides_open) {
    not ground.allows(from, dx, dy)
  }

  claim if not is_end { touches(dx, dy, next_x, next_y) }
  claim if not is_end {
    lead_at(dx, dy, next_x, next_y)
      == lead
        + (if lead <= 0 { 2 * dx.abs() } else { 0 })
        - (if lead >= 0 { 2 * dy.abs() } else { 0 })
  }

  claim if not is_end and is_open and (lead != 0 or are_sides_open) {
    ground.is_clear_before(from, dx, dy, next_x, next_y)
  }

  touches_by_drift(dx, dy, x, y)

  if not is_end {
    drift_changes(dx, dy, x, y, dx, dy)
    prove if lead >= 0 { x != dx }
    drift_changes(dx, dy, x, y, next_x, next_y)
    touches_by_drift(dx, dy, next_x, next_y)
    touches_by_drift(dx, dy, next_x, y)
    touches_by_drift(dx, dy, x, next_y)
    prove every i in min(dx, 0)..=max(dx, 0) {
      every j in min(dy, 0)..=max(dy, 0) {
        if touches(dx, dy, i, j)
            and i.abs() >= x.abs()
            and j.abs() >= y.abs()
            and (i.abs() < next_x.abs() or j.abs() < next_y.abs()) {
          (i == x and j == y)
            or (lead == 0 and ((i == next_x and j == y) or (i == x and j == next_y)))
        }
      }
    } by {
      touches_by_drift(dx, dy, i, j)
      drift_changes(dx, dy, x, y, i, j)
    }
  }
}

proof fn byte_has_rock(ground: Terrain, x: Int, y: Int, below: Int) {
  require 0 <= below < 8,
    -border <= x < ground.width + border,
    -border <= y,
    y + below < ground.height + border
  decreases below
  claim 0 <= byte_at(ground.width, x, y) < ground.rock.size
  claim has_bit(ground.rock[byte_at(ground.width, x, y)], below)
    == not ground.is_ground(x, y + below)

  if below > 0 { byte_has_rock(ground, x, y + 1, below - 1) }
}

pub proof fn ends_are_ground(ground: Terrain, from: Place, dx: Int, dy: Int) {
  claim if ground.allows(from, dx, dy) {
    ground.is_ground(from.x, from.y) and ground.is_ground(from.x + dx, from.y + dy)
  }
}

// Any eight bytes of `rock` have a bit for each cell of a square, column by column.
pub proof fn square_has_rock(ground: Terrain, left: Int, top: Int, bit: Int) {
  spec start = byte_at(ground.width, left, top)
  spec (x, y) = (left + bit / 8, top + bit % 8)

  require 0 <= bit < 64, left >= -border, top >= -border, 0 <= start, start + 8 <= ground.rock.size
  require x < ground.width + border, y < ground.height + border

  claim has_bit(ground.rock.load_le64(start), bit) == not ground.is_ground(x, y)

  byte_has_rock(ground, x, top, bit % 8)
  prove has_bit(ground.rock.load_le64(start), bit)
      == has_bit(ground.rock[start + bit / 8], bit % 8) by {
    cases bit / 8
  }
}
