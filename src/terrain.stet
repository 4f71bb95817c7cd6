// The map, and which straight moves across it are possible.
import cpu/simd512

pub const max_side = 65_535  // A coordinate is a u16, which keeps particles small.

// A cell of the map. x counts columns from the left and y counts rows from the top, both from 0.
pub data Place { x: u16, y: u16 }

pub type Side = Int where 1 <= it <= max_side

// A cell's clearance is how many king's moves it is from impassable ground or from leaving the map.
// So it's 0 for an impassable cell. It stops counting at 255.
pub type Terrain { pub readonly width: Side, pub readonly height: Side, clearance: List<u8> }
  where clearance.size == width * height

pub fn Place.squared_distance(self, other: Place) -> Int {
  dx = Int(@x) - Int(other.x)
  dy = Int(@y) - Int(other.y)
  dx * dx + dy * dy
}

pub fn Place.distance(self, other: Place) -> F64 { F64(@squared_distance(other)).sqrt() }

// This is for vector code. It's exact for a distance of up to 4,096.
pub inline fn Place.rough_squared_distance(self, other: Place) -> F32 {
  (dx, dy) = (F32(u32(other.x)) - F32(@x), F32(u32(other.y)) - F32(@y))
  dx.mul_add(dx, dy * dy)
}

// Returns the place's position in a list that has rows of this width.
pub inline fn Place.cell(self, width: u16) -> u32 { u32(@y) * u32(width) + u32(@x) }

// Vector code can only shuffle numbers, so it packs a place in one.
pub inline fn Place.packed(self) -> u32 { u32(@x) | (u32(@y) << 16) }

pub simd fn unpack(packed: [u32], edit places: [Place]) {
  require places.size == packed.size

  simd512.enable()
  for at, bits in packed { places[at] = Place { x: u16.wrap(bits), y: u16(bits >> 16) } }
}

// The way from one place to another. Its parts wrap around, so one cell to the left is 65,535.
pub data Offset { x: u16, y: u16 }

pub fn Offset.new(dx: Int, dy: Int) -> Offset { Offset { x: u16.wrap(dx), y: u16.wrap(dy) } }

pub inline fn Place.plus(self, offset: Offset) -> Place {
  Place { x: @x +% offset.x, y: @y +% offset.y }
}

pub inline fn Place.minus(self, offset: Offset) -> Place {
  Place { x: @x -% offset.x, y: @y -% offset.y }
}

// `is_open` has the cells row by row.
pub fn Terrain.new(width: Side, height: Side, is_open: [Bool]) -> Terrain {
  require is_open.size == width * height

  var clearance: List<u8> = is_open.map(open => u8(open))

  // The first pass measures from the neighbors above and to the left, and the second from the rest.
  for y in 1..height - 1 {
    for x in 1..width - 1 {
      at = y * width + x
      if is_open[at] {
        clearance[at] = one_past_nearest(clearance, at - 1, at - width)
      }
    }
  }

  for y in reverse 1..height - 1 {
    for x in reverse 1..width - 1 {
      at = y * width + x
      clearance[at] = min(clearance[at], one_past_nearest(clearance, at + 1, at + width))
    }
  }

  Terrain { width, height, clearance }
}

// Looks at the cell `beside`, and at the three in a row that have `across` in the middle.
fn one_past_nearest(clearance: [u8], beside: Int, across: Int) -> u8 {
  nearest_across = min(clearance[across], min(clearance[across - 1], clearance[across + 1]))
  min(clearance[beside], nearest_across).saturating_add(1)
}

// Returns the cell's position in a list that has the cells row by row.
pub fn Terrain.index_of(self, place: Place) -> Int { Int(place.y) * @width + Int(place.x) }

// Returns none if that's off the map.
pub fn Terrain.place_at(self, x: Int, y: Int) -> Place? {
  if 0 <= x < @width and 0 <= y < @height { Place { x: u16(x), y: u16(y) } } else { none }
}

// A rectangle of cells.
pub type Area { left: Int, top: Int, pub readonly width: Size, height: Size }

// Returns the part of the map that's within `reach` columns and rows of a place.
pub fn Terrain.area_around(self, center: Place, reach: F64) -> Area {
  cells = min(reach, F64(max_side)).to_int(0, max_side) else panic("a reach isn't negative")
  (left, top) = (max(center.x - cells, 0), max(center.y - cells, 0))
  (right, bottom) = (min(center.x + cells + 1, @width), min(center.y + cells + 1, @height))
  Area { left, top, width: right - left, height: bottom - top }
}

pub fn Area.size(self) -> Int { @width * @height }

// Returns the smallest area that covers both.
pub fn Area.joined(self, other: Area) -> Area {
  (left, top) = (min(@left, other.left), min(@top, other.top))
  right = max(@left + @width, other.left + other.width)
  bottom = max(@top + @height, other.top + other.height)
  Area { left, top, width: right - left, height: bottom - top }
}

// The border may be off the map.
pub fn Area.with_border(self, cells: Size) -> Area {
  Area {
    left: @left - cells,
    top: @top - cells,
    width: @width + 2 * cells,
    height: @height + 2 * cells,
  }
}

// Returns the cell's position in a list that has the area's cells row by row, if it's one of them.
pub inline fn Area.index_of(self, place: Place) -> Int? {
  (column, row) = (place.x - @left, place.y - @top)
  if 0 <= column < @width and 0 <= row < @height { row * @width + column } else { none }
}

pub inline fn Area.each_place(self, visit: fn(Place)) {
  for y in @top..@top + @height {
    for x in @left..@left + @width { visit(Place { x: u16(x), y: u16(y) }) }
  }
}

pub fn Terrain.is_open(self, place: Place) -> Bool { @clearance[@index_of(place)] > 0 }

// Sets each cell of a row to 1 if it's impassable, or else to 0.
pub inline fn Terrain.mark_rock(self, y: Size, edit row: [u8]) {
  require row.size == @width

  for x, clearance in @clearance.chunk(y, @width) { row[x] = u8(clearance == 0) }
}

// Whether the line between the centers of two cells stays off impassable ground. Even touching a
// corner blocks it, or a route could slip through a diagonal wall.
pub inline fn Terrain.is_clear(self, from: Place, to: Place) -> Bool {
  reach = max((Int(to.x) - Int(from.x)).abs(), (Int(to.y) - Int(from.y)).abs())
  reach < @clearance[@index_of(from)] or @is_clear_cell_by_cell(from, to)
}

fn Terrain.is_clear_cell_by_cell(self, from: Place, to: Place) -> Bool {
  dx = Int(to.x) - Int(from.x)
  dy = Int(to.y) - Int(from.y)
  next_column = dx.sign()
  next_row = dy.sign() * @width
  end = @index_of(to)

  // `lead` is positive if the line leaves this cell by a side, negative if by its top or bottom,
  // and 0 if by a corner.
  var at = @index_of(from), lead = dx.abs() - dy.abs()
  while @clearance[at] > 0 {
    if at == end { return true }
    if lead == 0 and (@clearance[at + next_column] == 0 or @clearance[at + next_row] == 0) { break }
    changes_column = Int(lead >= 0)
    changes_row = Int(lead <= 0)
    at += changes_column * next_column + changes_row * next_row
    lead += 2 * (changes_row * dx.abs() - changes_column * dy.abs())
  }

  false
}
