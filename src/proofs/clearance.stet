// The lemmas for clearance.stet, and the terms that only its proofs use.
part of clearance

spec fn value(cells: [u8], at: Int) -> Int { cells.get(at) else 0 }

// Whether a cell has neighbors on all sides.
spec fn is_inner(width: Int, height: Int, at: Int) -> Bool {
  opaque
  width > 0 and at >= 0 and 0 < at % width < width - 1 and 0 < at / width < height - 1
}

spec fn has_no_rock(cells: [u8], ground: Terrain) -> Bool {
  every at, cell in cells {
    cell == 0 or ground.is_ground(at % ground.width, at / ground.width)
  }
}

// Returns the least of the four neighbors that come before a cell, or after it if `way` is 1.
spec fn least_neighbor(cells: [u8], width: Int, at: Int, way: Int) -> Int {
  across = if way == 1 { at + width } else { at - width }
  min(
    min(value(cells, at + way), value(cells, across)),
    min(value(cells, across - 1), value(cells, across + 1)),
  )
}

// Whether a cell's clearance is at most one more than each neighbor's. Off the map, that's 0.
spec fn is_smooth_at(cells: [u8], width: Int, height: Int, at: Int) -> Bool {
  value(cells, at) <= 1
    or (is_inner(width, height, at)
      and value(cells, at)
        <= 1 + min(least_neighbor(cells, width, at, -1), least_neighbor(cells, width, at, 1)))
}

spec fn is_smooth(cells: [u8], width: Int, height: Int) -> Bool {
  every at in 0..cells.size { is_smooth_at(cells, width, height, at) }
}

spec fn is_first_pass(open: [u8], cells: [u8], width: Int, height: Int, done: Int) -> Bool {
  cells.size == open.size and every at, cell in cells {
    if at < done and is_inner(width, height, at) and open[at] > 0 {
      cell <= 1 + least_neighbor(cells, width, at, -1)
    } else {
      cell == open[at]
    }
  }
}

spec fn is_second_pass(first: [u8], cells: [u8], width: Int, height: Int, left: Int) -> Bool {
  cells.size == first.size and every at, cell in cells {
    if at >= left and is_inner(width, height, at) {
      cell == min(first[at], 1 + least_neighbor(cells, width, at, 1))
    } else {
      cell == first[at]
    }
  }
}

proof fn edges_are_outer(width: Int, height: Int, y: Int) {
  require width > 0, y >= 0
  claim every at in y * width..y * width + width {
    is_inner(width, height, at) == (0 < y < height - 1 and y * width < at < y * width + width - 1)
  }
}

proof fn inner_has_neighbors(width: Int, height: Int, at: Int) {
  claim if is_inner(width, height, at) { width >= 3 and width < at < width * height - width - 1 }
}

// The second pass may lower a neighbor that comes before a cell, but only by way of a later cell
// that's within two moves of it.
proof fn passes_smooth(open: [u8], first: [u8], cells: [u8], width: Int, height: Int, at: Int) {
  require open.size == width * height, open.all(cell => cell <= 1), 0 <= at < open.size
  require is_first_pass(open, first, width, height, open.size),
    is_second_pass(first, cells, width, height, 0)
  decreases open.size - at
  claim is_smooth_at(cells, width, height, at)

  inner_has_neighbors(width, height, at)
  if is_inner(width, height, at) and cells[at] > 1 {
    passes_smooth(open, first, cells, width, height, at + 1)
    passes_smooth(open, first, cells, width, height, at + width - 1)
    prove cells[at] <= 1 + least_neighbor(first, width, at, -1)

    // If the second pass lowered the neighbor to the left, it was from this cell, or from one
    // that's beside a later neighbor. The same goes for the three above.
    prove cells[at] <= 1 + cells[at - 1]
  }
}

proof fn near_is_ground(open: Clearance, ground: Terrain, x: Int, y: Int, to_x: Int, to_y: Int) {
  require open.suits(ground), 0 <= x < ground.width, 0 <= y < ground.height
  require max((to_x - x).abs(), (to_y - y).abs()) < value(open.cells, y * ground.width + x)
  decreases (to_x - x).abs() + (to_y - y).abs()
  claim ground.is_ground(to_x, to_y)

  at = y * ground.width + x
  if x != to_x or y != to_y {
    prove is_smooth_at(open.cells, ground.width, ground.height, at)
    next_x = x + (to_x - x).sign()
    if y < to_y {
      near_is_ground(open, ground, next_x, y + 1, to_x, to_y)
    } else if y > to_y {
      near_is_ground(open, ground, next_x, y - 1, to_x, to_y)
    } else {
      near_is_ground(open, ground, next_x, y, to_x, to_y)
    }
  }
}

proof fn shortcut_is_safe(open: Clearance, ground: Terrain, from: Place, dx: Int, dy: Int) {
  require open.suits(ground), ground.contains(from)
  claim if max(dx.abs(), dy.abs()) < value(open.cells, from.y * ground.width + from.x) {
    ground.allows(from, dx, dy)
  }

  if max(dx.abs(), dy.abs()) < value(open.cells, from.y * ground.width + from.x) {
    prove every x in min(dx, 0)..=max(dx, 0) {
      every y in min(dy, 0)..=max(dy, 0) { ground.is_ground(from.x + x, from.y + y) }
    } by {
      near_is_ground(open, ground, from.x, from.y, from.x + x, from.y + y)
    }
  }
}
