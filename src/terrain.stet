// The map, and which straight moves across it are possible.
part proofs/terrain

import random { Rng }
import cpu/simd512

pub const max_side = 65_535  // A coordinate is a u16, which keeps particles small.

// A cell of the map. x counts columns from the left and y counts rows from the top, both from 0.
pub data Place { x: u16, y: u16 }

pub type Side = Int where 1 <= it <= max_side

// The map is surrounded by this many cells of rock.
pub const border = 8

// `rock` has a byte for each cell of the map and its border, row by row. Its lowest bit is set if
// the cell is impassable, and the rest are for the seven cells below. So any eight bytes are a
// square.
pub type Terrain {
  pub readonly width: Side,
  pub readonly height: Side,
  pub readonly rock: List<u8>,
}
  claim @rock.size == (@width + 2 * border) * (@height + 2 * border)
  claim is_stacked(@rock, @width + 2 * border)
  claim every y in -border..@height + border {
    every x in -border..@width + border {
      (0 <= x < @width and 0 <= y < @height) or has_rock(@rock, @width, x, y)
    }
  }

// Returns where a cell's byte is in `rock`.
pub spec fn byte_at(width: Int, x: Int, y: Int) -> Int {
  (y + border) * (width + 2 * border) + x + border
}

spec fn has_rock(rock: [u8], width: Int, x: Int, y: Int) -> Bool {
  opaque
  has_bit(rock.get(byte_at(width, x, y)) else 1, 0)
}

// Whether a cell is on the map, and isn't impassable.
pub spec fn Terrain.is_ground(self, x: Int, y: Int) -> Bool {
  0 <= x < @width and 0 <= y < @height and not has_rock(@rock, @width, x, y)
}

pub fn Terrain.contains(self, place: Place) -> Bool { place.x < @width and place.y < @height }

// Whether the line from the center of cell 0, 0 to that of dx, dy touches cell x, y, even at a
// corner. If the cell is between the ends, it does unless all four corners are on the same side.
pub spec fn touches(dx: Int, dy: Int, x: Int, y: Int) -> Bool {
  opaque

  claim if result {
    min(dx, 0) <= x <= max(dx, 0) and min(dy, 0) <= y <= max(dy, 0)
  }

  side = 2 * (dx * y - dy * x)
  (a, b, c, d) = (side + dx + dy, side + dx - dy, side - dx + dy, side - dx - dy)
  min(dx, 0) <= x <= max(dx, 0)
    and min(dy, 0) <= y <= max(dy, 0)
    and not (a > 0 and b > 0 and c > 0 and d > 0)
    and not (a < 0 and b < 0 and c < 0 and d < 0)
}

// Whether a move stays on the map, and touches no impassable ground.
pub spec fn Terrain.allows(self, from: Place, dx: Int, dy: Int) -> Bool {
  opaque
  every x in min(dx, 0)..=max(dx, 0) {
    every y in min(dy, 0)..=max(dy, 0) {
      if touches(dx, dy, x, y) { @is_ground(from.x + x, from.y + y) }
    }
  }
}

pub fn Place.squared_distance(self, other: Place) -> Int {
  dx = Int(@x) - Int(other.x)
  dy = Int(@y) - Int(other.y)
  dx * dx + dy * dy
}

pub fn Place.distance(self, other: Place) -> F64 { F64(@squared_distance(other)).sqrt() }

// This is for vector code. It's exact for a distance of up to 4,096.
pub inline fn Place.rough_squared_distance(self, other: Place) -> F32 {
  (dx, dy) = (F32(u32(other.x)) - F32(@x), F32(u32(other.y)) - F32(@y))
  dx.mul_add(dx, dy * dy)
}

// Returns the place's position in a list that has rows of this width.
pub inline fn Place.cell(self, width: u16) -> u32 { u32(@y) * u32(width) + u32(@x) }

// Vector code can only shuffle numbers, so it packs a place in one.
pub inline fn Place.packed(self) -> u32 {
  claim unpacked(result) == self

  u32(@x) | (u32(@y) << 16)
}

pub spec fn unpacked(bits: u32) -> Place { Place { x: u16(bits % 65_536), y: u16(bits / 65_536) } }

pub simd fn unpack(packed: [u32], edit places: [Place]) {
  require places.size == packed.size
  claim every at, bits in packed { places[at] == unpacked(bits) }

  simd512.enable()
  for at, bits in packed { places[at] = Place { x: u16.wrap(bits), y: u16(bits >> 16) } }
}

// The way from one place to another. Its parts wrap around, so one cell to the left is 65,535.
pub data Offset { x: u16, y: u16 }

// Returns the number nearest to 0 that wraps around to this part of an offset.
pub spec fn signed(part: u16) -> Int {
  if part < 1 << 15 { Int(part) } else { part - (1 << 16) }
}

pub fn Offset.new(dx: Int, dy: Int) -> Offset { Offset { x: u16.wrap(dx), y: u16.wrap(dy) } }

pub inline fn Place.plus(self, offset: Offset) -> Place {
  Place { x: @x +% offset.x, y: @y +% offset.y }
}

pub inline fn Place.minus(self, offset: Offset) -> Place {
  Place { x: @x -% offset.x, y: @y -% offset.y }
}

// Each row has a # for each impassable cell.
pub simd fn Terrain.new(rows: [[u8]]) -> Terrain {
  require not rows.is_empty(), rows.all(row => row.size == rows[0].size)
  claim result.width == rows[0].size and result.height == rows.size
  claim every y, row in rows {
    every x, mark in row { result.is_ground(x, y) == (mark != '#') }
  }

  (width, height) = (rows[0].size, rows.size)
  stride = width + 2 * border
  var rock = List.filled(stride * (height + 2 * border), u8(1))
  for y, row in rows {
    invariant every at in 0..rock.size {
      rock[at] == u8(is_marked(rows[..y], at % stride - border, at / stride - border))
    }

    edit cells = rock.chunk(y + border, stride)[border..border + row.size]
    for x, mark in row { cells[x] = u8(mark == '#') }
  }

  spec flat = rock
  for y in reverse 1..height + 2 * border {
    invariant every at in 0..(y - 1) * stride { rock[at] == flat[at] }
    invariant every at in (y - 1) * stride..rock.size { (rock[at] & 1) == flat[at] }
    invariant every at in (y - 1) * stride..rock.size - stride {
      (rock[at] >> 1) == (rock[at + stride] & 0x7f)
    }

    rock[(y - 1) * stride..(y + 1) * stride].edit_split(stride, (edit row, edit below) => {
      for x, edit cell in row { cell |= below[x] <<% 1 }
    })
  }

  prove every y in -border..height + border {
    every x in -border..width + border { has_rock(rock, width, x, y) == is_marked(rows, x, y) }
  } by {
    is_in_row(stride, y + border, byte_at(width, x, y))
  }

  Terrain { width, height, rock }
}

// Returns the length of a row of `rock`.
pub fn Terrain.stride(self) -> Int { @width + 2 * border }

// Returns where a place's byte is in `rock`.
pub inline fn Terrain.rock_index(self, place: Place) -> Int {
  (Int(place.y) + border) * @stride() + Int(place.x) + border
}

inline fn Terrain.is_rock(self, index: Int) -> Bool { (@rock[index] & 1) == 1 }

// Returns the cell's position in a list that has the cells row by row.
pub fn Terrain.index_of(self, place: Place) -> Int { Int(place.y) * @width + Int(place.x) }

// Returns none if that's off the map.
pub fn Terrain.place_at(self, x: Int, y: Int) -> Place? {
  if 0 <= x < @width and 0 <= y < @height { Place { x: u16(x), y: u16(y) } } else { none }
}

// A rectangle of cells.
pub data Area { left: Int, top: Int, width: Size, height: Size }

// Returns the part of the map that's within `reach` columns and rows of a place.
pub fn Terrain.area_around(self, center: Place, reach: F64) -> Area {
  cells = min(reach, F64(max_side)).to_int(0, max_side) else panic("a reach isn't negative")
  (left, top) = (max(center.x - cells, 0), max(center.y - cells, 0))
  (right, bottom) = (min(center.x + cells + 1, @width), min(center.y + cells + 1, @height))
  Area { left, top, width: right - left, height: bottom - top }
}

// Returns the part of the map that's within this many columns and rows of an area on it.
pub fn Terrain.around(self, area: Area, cells: Size) -> Area {
  area.with_border(cells).overlap(Area { left: 0, top: 0, width: @width, height: @height })
    else panic("the area is on the map")
}

// Returns the smallest area that has all of these places.
pub simd fn Area.covering(places: [Place]) -> Area {
  require not places.is_empty()

  var left = places[0].x, right = left, top = places[0].y, bottom = top
  for place in places {
    (left, right) = (min(left, place.x), max(right, place.x))
    (top, bottom) = (min(top, place.y), max(bottom, place.y))
  }

  Area { left, top, width: Int(right) - left + 1, height: Int(bottom) - top + 1 }
}

// Returns the area's cell that's nearest to a place.
pub fn Area.nearest_to(self, place: Place) -> Place {
  Place {
    x: u16(Int(place.x).clamp(@left, @left + @width - 1)),
    y: u16(Int(place.y).clamp(@top, @top + @height - 1)),
  }
}

// Returns the smallest area that covers both.
pub fn Area.joined(self, other: Area) -> Area {
  (left, top) = (min(@left, other.left), min(@top, other.top))
  right = max(@left + @width, other.left + other.width)
  bottom = max(@top + @height, other.top + other.height)
  Area { left, top, width: right - left, height: bottom - top }
}

// Returns the cells that are in both, if there are any.
pub fn Area.overlap(self, other: Area) -> Area? {
  (left, top) = (max(@left, other.left), max(@top, other.top))
  width = min(@left + @width, other.left + other.width) - left
  height = min(@top + @height, other.top + other.height) - top
  if width > 0 and height > 0 { Area { left, top, width, height } } else { none }
}

// The border may be off the map.
pub fn Area.with_border(self, cells: Size) -> Area {
  Area {
    left: @left - cells,
    top: @top - cells,
    width: @width + 2 * cells,
    height: @height + 2 * cells,
  }
}

pub inline fn Area.each_place(self, visit: fn(Place)) {
  for y in @top..@top + @height {
    for x in @left..@left + @width { visit(Place { x: u16(x), y: u16(y) }) }
  }
}

// Each of its cells is as likely as the next.
pub inline fn Area.random_place(self, edit rng: Rng) -> Place {
  Place { x: u16(@left + rng.below(@width)), y: u16(@top + rng.below(@height)) }
}

pub fn Terrain.is_open(self, place: Place) -> Bool {
  claim if @contains(place) { result == @is_ground(place.x, place.y) }

  not @is_rock(@rock_index(place))
}

// Whether the line between the centers of two cells stays off impassable ground. Even touching a
// corner blocks it, or a route could slip through a diagonal wall.
pub fn Terrain.is_clear(self, from: Place, to: Place) -> Bool {
  claim if @contains(from) and @contains(to) {
    result == @allows(from, to.x - from.x, to.y - from.y)
  }

  dx = Int(to.x) - Int(from.x)
  dy = Int(to.y) - Int(from.y)
  next_column = dx.sign()
  next_row = dy.sign() * @stride()
  end = @rock_index(to)

  // `lead` is positive if the line leaves this cell by a side, negative if by its top or bottom,
  // and 0 if by a corner.
  var at = @rock_index(from), lead = dx.abs() - dy.abs()
  spec var x = 0
  spec var y = 0
  spec is_on_map = @contains(from) and @contains(to)
  while not @is_rock(at) {
    invariant if is_on_map {
      at == byte_at(@width, from.x + x, from.y + y) and lead == lead_at(dx, dy, x, y)
    }

    invariant if is_on_map {
      touches(dx, dy, x, y) and @is_clear_before(from, dx, dy, x, y)
    }

    proof if is_on_map { follow_line(self, from, dx, dy, x, y) }
    if at == end { return true }
    if lead == 0 and (@is_rock(at + next_column) or @is_rock(at + next_row)) { break }
    changes_column = Int(lead >= 0)
    changes_row = Int(lead <= 0)
    at += changes_column * next_column + changes_row * next_row
    lead += 2 * (changes_row * dx.abs() - changes_column * dy.abs())
    spec x += if changes_column == 1 { dx.sign() } else { 0 }
    spec y += if changes_row == 1 { dy.sign() } else { 0 }
  }

  proof if is_on_map { follow_line(self, from, dx, dy, x, y) }
  false
}
