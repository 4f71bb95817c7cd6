// The map, and which straight moves across it are possible.
import cpu/simd512

pub const max_side = 65_535  // A coordinate is a u16, which keeps particles small.

// A cell of the map. x counts columns from the left and y counts rows from the top, both from 0.
pub data Place { x: u16, y: u16 }

pub type Side = Int where 1 <= it <= max_side

// The map is surrounded by this many cells of rock.
pub const border = 8

// `rock` has a byte for each cell of the map and its border, row by row. Its lowest bit is set if
// the cell is impassable, and the rest are for the seven cells below. So any eight bytes are a
// square.
pub type Terrain {
  pub readonly width: Side,
  pub readonly height: Side,
  pub readonly rock: List<u8>,
}

pub fn Place.squared_distance(self, other: Place) -> Int {
  dx = Int(@x) - Int(other.x)
  dy = Int(@y) - Int(other.y)
  dx * dx + dy * dy
}

pub fn Place.distance(self, other: Place) -> F64 { F64(@squared_distance(other)).sqrt() }

// This is for vector code. It's exact for a distance of up to 4,096.
pub inline fn Place.rough_squared_distance(self, other: Place) -> F32 {
  (dx, dy) = (F32(u32(other.x)) - F32(@x), F32(u32(other.y)) - F32(@y))
  dx.mul_add(dx, dy * dy)
}

// Returns the place's position in a list that has rows of this width.
pub inline fn Place.cell(self, width: u16) -> u32 { u32(@y) * u32(width) + u32(@x) }

// Vector code can only shuffle numbers, so it packs a place in one.
pub inline fn Place.packed(self) -> u32 { u32(@x) | (u32(@y) << 16) }

pub simd fn unpack(packed: [u32], edit places: [Place]) {
  require places.size == packed.size

  simd512.enable()
  for at, bits in packed { places[at] = Place { x: u16.wrap(bits), y: u16(bits >> 16) } }
}

// The way from one place to another. Its parts wrap around, so one cell to the left is 65,535.
pub data Offset { x: u16, y: u16 }

pub fn Offset.new(dx: Int, dy: Int) -> Offset { Offset { x: u16.wrap(dx), y: u16.wrap(dy) } }

pub inline fn Place.plus(self, offset: Offset) -> Place {
  Place { x: @x +% offset.x, y: @y +% offset.y }
}

pub inline fn Place.minus(self, offset: Offset) -> Place {
  Place { x: @x -% offset.x, y: @y -% offset.y }
}

// Each row has a # for each impassable cell.
pub simd fn Terrain.new(rows: [[u8]]) -> Terrain {
  require not rows.is_empty(), rows.all(row => row.size == rows[0].size)

  (width, height) = (rows[0].size, rows.size)
  stride = width + 2 * border
  var rock = List.filled(stride * (height + 2 * border), u8(1))
  for y, row in rows {
    edit cells = rock.chunk(y + border, stride)[border..border + row.size]
    for x, mark in row { cells[x] = u8(mark == '#') }
  }

  for y in reverse 1..height + 2 * border {
    rock[(y - 1) * stride..(y + 1) * stride].edit_split(stride, (edit row, edit below) => {
      for x, edit cell in row { cell |= below[x] <<% 1 }
    })
  }

  Terrain { width, height, rock }
}

// Returns the length of a row of `rock`.
pub fn Terrain.stride(self) -> Int { @width + 2 * border }

inline fn Terrain.rock_index(self, place: Place) -> Int {
  (Int(place.y) + border) * @stride() + Int(place.x) + border
}

inline fn Terrain.is_rock(self, index: Int) -> Bool { (@rock[index] & 1) == 1 }

// Returns the cell's position in a list that has the cells row by row.
pub fn Terrain.index_of(self, place: Place) -> Int { Int(place.y) * @width + Int(place.x) }

// Returns none if that's off the map.
pub fn Terrain.place_at(self, x: Int, y: Int) -> Place? {
  if 0 <= x < @width and 0 <= y < @height { Place { x: u16(x), y: u16(y) } } else { none }
}

// A rectangle of cells.
pub type Area { left: Int, top: Int, pub readonly width: Size, height: Size }

// Returns the part of the map that's within `reach` columns and rows of a place.
pub fn Terrain.area_around(self, center: Place, reach: F64) -> Area {
  cells = min(reach, F64(max_side)).to_int(0, max_side) else panic("a reach isn't negative")
  (left, top) = (max(center.x - cells, 0), max(center.y - cells, 0))
  (right, bottom) = (min(center.x + cells + 1, @width), min(center.y + cells + 1, @height))
  Area { left, top, width: right - left, height: bottom - top }
}

pub fn Area.size(self) -> Int { @width * @height }

// Returns the smallest area that covers both.
pub fn Area.joined(self, other: Area) -> Area {
  (left, top) = (min(@left, other.left), min(@top, other.top))
  right = max(@left + @width, other.left + other.width)
  bottom = max(@top + @height, other.top + other.height)
  Area { left, top, width: right - left, height: bottom - top }
}

// The border may be off the map.
pub fn Area.with_border(self, cells: Size) -> Area {
  Area {
    left: @left - cells,
    top: @top - cells,
    width: @width + 2 * cells,
    height: @height + 2 * cells,
  }
}

// Returns the cell's position in a list that has the area's cells row by row, if it's one of them.
pub inline fn Area.index_of(self, place: Place) -> Int? {
  (column, row) = (place.x - @left, place.y - @top)
  if 0 <= column < @width and 0 <= row < @height { row * @width + column } else { none }
}

pub inline fn Area.each_place(self, visit: fn(Place)) {
  for y in @top..@top + @height {
    for x in @left..@left + @width { visit(Place { x: u16(x), y: u16(y) }) }
  }
}

pub fn Terrain.is_open(self, place: Place) -> Bool { not @is_rock(@rock_index(place)) }

// Whether the line between the centers of two cells stays off impassable ground. Even touching a
// corner blocks it, or a route could slip through a diagonal wall.
pub fn Terrain.is_clear(self, from: Place, to: Place) -> Bool {
  dx = Int(to.x) - Int(from.x)
  dy = Int(to.y) - Int(from.y)
  next_column = dx.sign()
  next_row = dy.sign() * @stride()
  end = @rock_index(to)

  // `lead` is positive if the line leaves this cell by a side, negative if by its top or bottom,
  // and 0 if by a corner.
  var at = @rock_index(from), lead = dx.abs() - dy.abs()
  while not @is_rock(at) {
    if at == end { return true }
    if lead == 0 and (@is_rock(at + next_column) or @is_rock(at + next_row)) { break }
    changes_column = Int(lead >= 0)
    changes_row = Int(lead <= 0)
    at += changes_column * next_column + changes_row * next_row
    lead += 2 * (changes_row * dx.abs() - changes_column * dy.abs())
  }

  false
}
