// How much open ground each cell has around it, which saves testing most long moves cell by cell.
import ./terrain { Place, Terrain }

// A cell's clearance is how many king's moves it is from impassable ground or from leaving the map.
// So it's 0 for an impassable cell. It stops counting at 255.
pub type Clearance { cells: List<u8> }

pub fn Clearance.new(ground: Terrain) -> Clearance {
  (width, height) = (ground.width, ground.height)
  var cells = List<u8>()
  cells.reserve_exact(width * height)
  for y in 0..height {
    for x in 0..width {
      cells.push(u8(ground.is_open(Place { x: u16(x), y: u16(y) })))
    }
  }

  // The first pass measures from the neighbors above and to the left, and the second from the rest.
  for y in 1..height - 1 {
    for x in 1..width - 1 {
      at = y * width + x
      if cells[at] > 0 { cells[at] = one_past_nearest(cells, at - 1, at - width) }
    }
  }

  for y in reverse 1..height - 1 {
    for x in reverse 1..width - 1 {
      at = y * width + x
      cells[at] = min(cells[at], one_past_nearest(cells, at + 1, at + width))
    }
  }

  Clearance { cells }
}

// Looks at the cell `beside`, and at the three in a row that have `across` in the middle.
fn one_past_nearest(cells: [u8], beside: Int, across: Int) -> u8 {
  nearest_across = min(cells[across], min(cells[across - 1], cells[across + 1]))
  min(cells[beside], nearest_across).saturating_add(1)
}

// Gives the same answer as `ground.is_clear`.
pub inline fn Clearance.is_clear(self, ground: Terrain, from: Place, to: Place) -> Bool {
  reach = max((Int(to.x) - Int(from.x)).abs(), (Int(to.y) - Int(from.y)).abs())
  reach < @cells[ground.index_of(from)] or ground.is_clear(from, to)
}
