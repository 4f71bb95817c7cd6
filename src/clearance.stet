// How much open ground each cell has around it, which saves testing most long moves cell by cell.
part proofs/clearance

import ./terrain { Area, Place, Terrain }

// A cell's clearance is how many king's moves it is from impassable ground or from leaving the map.
// So it's 0 for an impassable cell. It stops counting at 255.
pub type Clearance { cells: List<u8> }

// Whether every cell that's nearer to a place than its clearance is ground.
pub spec fn Clearance.suits(self, ground: Terrain) -> Bool {
  opaque
  @cells.size == ground.width * ground.height
    and has_no_rock(@cells, ground)
    and is_smooth(@cells, ground.width, ground.height)
}

pub fn Clearance.new(ground: Terrain) -> Clearance {
  claim result.suits(ground)

  (width, height) = (ground.width, ground.height)
  var cells = List<u8>()
  cells.reserve_exact(width * height)
  for y in 0..height {
    invariant cells.size == y * width
      and has_no_rock(cells, ground)
      and cells.all(cell => cell <= 1)

    for x in 0..width {
      cells.push(u8(ground.is_open(Place { x: u16(x), y: u16(y) })))
    }
  }

  // The first pass measures from the neighbors above and to the left, and the second from the rest.
  spec open = cells
  proof edges_are_outer(width, height, 0)
  for y in 1..height - 1 {
    proof edges_are_outer(width, height, y)
    for x in 1..width - 1 {
      invariant is_first_pass(open, cells, width, height, y * width + x)

      at = y * width + x
      if cells[at] > 0 { cells[at] = one_past_nearest(cells, at - 1, at - width) }
    }
  }

  prove is_first_pass(open, cells, width, height, cells.size)
  spec first = cells
  for y in reverse 1..height - 1 {
    invariant is_second_pass(first, cells, width, height, y * width)

    proof edges_are_outer(width, height, y)
    for x in reverse 1..width - 1 {
      invariant is_second_pass(first, cells, width, height, y * width + x)

      at = y * width + x
      cells[at] = min(cells[at], one_past_nearest(cells, at + 1, at + width))
    }
  }

  prove every at in 0..cells.size { is_smooth_at(cells, width, height, at) } by {
    passes_smooth(open, first, cells, width, height, at)
  }

  Clearance { cells }
}

// Looks at the cell `beside`, and at the three in a row that have `across` in the middle.
fn one_past_nearest(cells: [u8], beside: Int, across: Int) -> u8 {
  nearest_across = min(cells[across], min(cells[across - 1], cells[across + 1]))
  min(cells[beside], nearest_across).saturating_add(1)
}

pub inline fn Clearance.at(self, ground: Terrain, place: Place) -> u8 {
  @cells[ground.index_of(place)]
}

// Whether more than one in 20 of an area's cells is beside a rock. That's so if 1% of them are rock
// at random, or there's a wall every 30 cells, but mesas leave too few.
pub fn Clearance.is_rough(self, ground: Terrain, area: Area) -> Bool {
  (width, height) = (max(ground.width - 2, 0), max(ground.height - 2, 0))
  inland = area.overlap(Area { left: 1, top: 1, width, height }) else return false
  var beside = 0
  inland.each_place(place => { beside += Int(@at(ground, place) == 1) })
  20 * beside > inland.width * inland.height
}

// Gives the same answer as `ground.is_clear`.
pub inline fn Clearance.is_clear(self, ground: Terrain, from: Place, to: Place) -> Bool {
  claim if @suits(ground) and ground.contains(from) and ground.contains(to) {
    result == ground.allows(from, to.x - from.x, to.y - from.y)
  }

  reach = max((Int(to.x) - Int(from.x)).abs(), (Int(to.y) - Int(from.y)).abs())
  proof if @suits(ground) and ground.contains(from) {
    shortcut_is_safe(self, ground, from, to.x - from.x, to.y - from.y)
  }

  reach < @cells[ground.index_of(from)] or ground.is_clear(from, to)
}
