import random
import ./plain

// A move that's missing or listed twice would be less or more likely than the rest.
fn check_view(from: Place, speed: Speed, ground: Terrain) {
  moves = view(from, speed, ground).filter(to => ground.is_clear(from, to))
  expect moves.sorted_by(to => (to.y, to.x)) == plain.clear_moves(ground, speed, from)
}

type SmallSide = Int where 1 <= it <= 40

test "a view has each clear move once" (width: SmallSide, height: SmallSide, seed: u16) {
  var rng = random.new(seed)
  for _ in 0..5 {
    from = Place { x: u16(rng.below(width)), y: u16(rng.below(height)) }
    speed = if rng.chance(0.5) { rng.below(40) } else { terrain.max_side }
    check_view(from, speed, plain.rugged(width, height, from, edit rng))
  }
}

test "a view has each clear move once, on every map of 4 by 4" {
  cells = plain.cells(4, 4)
  for bits in 0..1 << 16 {
    ground = plain.with_rocks(4, 4, cells.filter(cell => ((bits >> cell.cell(4)) & 1) == 1))
    for from in [cells[0], cells[1], cells[5]] {
      if ground.is_open(from) { check_view(from, 5, ground) }
    }
  }
}

test "a view reaches the far end of the longest canyon" {
  from = Place { x: 0, y: 0 }
  ground = plain.with_rocks(terrain.max_side, 2, [Place { x: 65_534, y: 0 }])
  moves = Set.of(view(from, terrain.max_side, ground))
  expect moves.size == 2 * terrain.max_side - 1 and moves.has(Place { x: 65_534, y: 1 })
}

test "a view doesn't leak through a wall, even a diagonal one" {
  from = Place { x: 9, y: 9 }
  wall = plain.cells(19, 19).filter(cell => (cell.x - Int(9)).abs() + (cell.y - Int(9)).abs() == 3)
  seen = view(from, 1000, plain.with_rocks(19, 19, wall))
  expect seen.size == 13 and seen.all(to => from.squared_distance(to) <= 4)
}

test "views are kept until they take too much memory" {
  ground = plain.with_rocks(1100, 1100, [])
  var views = Views(), rng = random.new(1)
  for x in 0..5 {
    _ = views.guess(Place { x: u16(x), y: 0 }, terrain.max_side, ground, edit rng)
    expect views.has(Place { x: 0, y: 0 }) == (x < 4)
  }
}
