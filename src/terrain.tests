import ./clearance { Clearance }
import ./plain { with_rocks }

type SmallSide = Int where 1 <= it <= 9
type Rocks = List<u8> where it.size <= 6

// Tests a move both with and without the shortcut for open ground.
fn is_clear(ground: Terrain, open: Clearance, from: Place, to: Place) -> Bool {
  expect open.is_clear(ground, from, to) == ground.is_clear(from, to)
  ground.is_clear(from, to)
}

test "a move is clear exactly when its line touches no rock" (
  width: SmallSide,
  height: SmallSide,
  picks: Rocks,
  start: u8,
) {
  cells = plain.cells(width, height)
  rocks = picks.map(pick => cells[Int(pick) % cells.size])
  ground = with_rocks(width, height, rocks)
  open = Clearance(ground)
  from = cells[Int(start) % cells.size]
  for to in cells {
    expect ground.is_open(to) == not rocks.has(to)
    expect is_clear(ground, open, from, to) == not rocks.any(rock => plain.touches(from, to, rock))
  }
}

test "every move past a lone rock is judged rightly" {
  rock = Place { x: 5, y: 5 }
  ground = with_rocks(11, 11, [rock])
  open = Clearance(ground)
  for from in plain.cells(11, 11) {
    for to in plain.cells(11, 11) {
      expect is_clear(ground, open, from, to) == not plain.touches(from, to, rock)
    }
  }
}

test "nothing slips through a diagonal wall" {
  ground = with_rocks(2, 2, [Place { x: 1, y: 0 }, Place { x: 0, y: 1 }])
  open = Clearance(ground)
  expect not is_clear(ground, open, Place { x: 0, y: 0 }, Place { x: 1, y: 1 })
}

test "a rock blocks a move from further off than clearance counts" {
  ground = with_rocks(600, 600, [Place { x: 560, y: 300 }])
  open = Clearance(ground)
  expect is_clear(ground, open, Place { x: 290, y: 300 }, Place { x: 559, y: 300 })
  expect not is_clear(ground, open, Place { x: 290, y: 300 }, Place { x: 561, y: 300 })
}

test "scattered rocks and thin walls are rough ground, and a mesa or the map's edge isn't" {
  cells = plain.cells(60, 20)
  (rocks, is_rough) = each(
    (cells.filter(cell => (cell.x + 7 * cell.y) % 97 == 0), true),
    (cells.filter(cell => cell.x % 30 == 15), true),
    (cells.filter(cell => cell.x < 20), false),
    (List<Place>(), false),
  )

  ground = with_rocks(60, 20, rocks)
  expect Clearance(ground).is_rough(ground, ground.area_around(cells[0], 99.0)) == is_rough
}

test "there's no place off the map" {
  ground = with_rocks(3, 2, [])
  expect ground.place_at(2, 1) == Place { x: 2, y: 1 }
  expect ground.place_at(each(-1, 3), 0) is none and ground.place_at(0, each(-1, 2)) is none
}
