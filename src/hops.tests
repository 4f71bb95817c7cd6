import random
import ./hop_sums { copy_of, mean_after, no_chance }
import ./patch_moves { moves_by_patch }
import ./plain
import ./terrain { Area, Place }

fn on_whole_map(ground: Terrain, speed: Speed, side: Int) -> (Lattice, Hops) {
  area = Area { left: 0, top: 0, width: ground.width, height: ground.height }
  lattice = Lattice(ground, area, side)
  hops = Hops(lattice, speed, ground, Clearance(ground))
  (lattice, hops)
}

// Returns the chance of hopping to one patch from each.
fn chances_to(to: Int, lattice: Lattice, hops: Hops) -> List<F64> {
  var values = List.filled(lattice.size(), no_chance), chances = List.filled(lattice.size(), 0.0)
  values[to] = 0.0
  copies = values.map(value => copy_of(value))
  for strip in lattice.strips {
    for lane, mean in mean_after(hops.fans[strip], values, 0.0, copies) {
      chances[Int(strip) * lanes + lane] = F64(mean).exp2()
    }
  }

  chances
}

test "between single cells, the hops are the clear moves, each as likely as the next" (seed: u16) {
  var rng = random.new(seed)
  to = Place { x: u16(rng.below(19)), y: u16(rng.below(5)) }
  (ground, speed) = (plain.rugged(19, 5, to, edit rng), [0, 1, 2, 5, 65_535][rng.below(5)])
  (lattice, hops) = on_whole_map(ground, speed, 1)
  chances = chances_to(lattice.numbers[ground.index_of(to)], lattice, hops)
  for at, from in plain.cells(19, 5) {
    clear = plain.clear_moves(ground, speed, from)
    expected = if clear.has(to) { 1.0 / F64(clear.size) } else { 0.0 }
    expect (chances[lattice.numbers[at]] - expected).abs() <= 1e-5 * expected
  }
}

fn check_follows_moves(ground: Terrain, speed: Speed, side: Int) {
  (lattice, hops) = on_whole_map(ground, speed, side)
  moves = moves_by_patch(lattice, speed, ground)
  for to, size in lattice.sizes {
    if size == 0 { continue }
    for from, chance in chances_to(to, lattice, hops) {
      expect (chance > 0.0) == moves.has((from, to))
    }
  }
}

test "between blocks, there's a hop just where the animal has a clear move" (seed: u16) {
  var rng = random.new(seed)
  ground = plain.rugged(22, 13, Place { x: 3, y: 3 }, edit rng)
  check_follows_moves(ground, rng.below(26), 2 << rng.below(4))
}

test "so there is from open ground, toward a ridge that's in the next block or further" {
  ridge = each(u16(16)..u16(27))
  ground = plain.with_rocks(32, 32, plain.cells(32, 32).filter(cell => cell.x == ridge))
  check_follows_moves(ground, each(1, 2, 5), each(4, 8))
}

// Returns the weight of the hop between the patches of two cells.
fn weight_between(from: Place, to: Place, ground: Terrain, speed: Speed, side: Int) -> F64 {
  (lattice, hops) = on_whole_map(ground, speed, side)
  patch = lattice.numbers[ground.index_of(from)]
  total = F64(hops.log_totals(patch / lanes)[patch % lanes]).exp2()
  total * chances_to(lattice.numbers[ground.index_of(to)], lattice, hops)[patch]
}

test "rocks leave a hop the share of its moves that are clear" {
  (from, to) = (Place { x: 0, y: 0 }, Place { x: each(u16(8), 16), y: 0 })
  (period, cells) = (each(3, 13, 29), plain.cells(24, 8))
  rocks = cells.filter(cell => cell.x == 7 and cell.y % period != 1)
  ground = plain.with_rocks(24, 8, rocks)
  var moves = 0, clear = 0
  for start in cells.filter(cell => cell.x < 8) {
    for end in cells.filter(
      cell => cell.x / 8 == to.x / 8 and start.squared_distance(cell) <= 144
    ) {
      moves += 1
      clear += Int(ground.is_clear(start, end))
    }
  }

  in_open = weight_between(from, to, plain.with_rocks(24, 8, []), 12, 8)
  share = weight_between(from, to, ground, 12, 8) / in_open
  expect -1e-5 < share.sqrt() - (F64(clear) / F64(moves)).sqrt() < 1.0 / whole_root
}

test "a move that's too long to count crosses open ground, and not a ridge" {
  has_ridge = each(false, true)
  ground = plain.with_rocks(160, 3, plain.cells(160, 3).filter(cell => has_ridge and cell.x == 80))
  weight = weight_between(Place { x: 0, y: 0 }, Place { x: 150, y: 0 }, ground, 200, 8)
  expect (weight == 0.0) == has_ridge
}

test "a hop has the same weight both ways" (seed: u16) {
  var rng = random.new(seed)
  ground = plain.rugged(20, 9, Place { x: 3, y: 3 }, edit rng)
  (lattice, hops) = on_whole_map(ground, 1 + rng.below(9), 2 << rng.below(3))
  patches = Set.of(lattice.numbers.filter(number => number != 0)).keys().map(number => Int(number))
  chances = patches.map(to => chances_to(to, lattice, hops))
  totals = patches.map(from => F64(hops.log_totals(u32(from / lanes))[from % lanes]).exp2())
  for a, first in patches {
    expect (chances.sum(each => each[first]) - 1.0).abs() < 1e-5
    for b, second in patches {
      (there, back) = (chances[b][first] * totals[a], chances[a][second] * totals[b])
      expect (there - back).abs() <= 1e-4 * there
    }
  }
}

test "in the open, hops spread out as fast as moves do" {
  (speed, side) = (each(1, 3, 8), each(2, 4, 8))
  ground = plain.with_rocks(56, 56, [])
  center = Place { x: 26, y: 26 }
  (lattice, hops) = on_whole_map(ground, speed, side)
  to = lattice.numbers[ground.index_of(center)]
  var mean_square = 0.0
  for from, chance in chances_to(to, lattice, hops) {
    mean_square += chance * F64(lattice.hubs[from].squared_distance(lattice.hubs[to]))
  }

  moves = plain.clear_moves(ground, speed, center)
  expected = F64(moves.sum(place => place.squared_distance(center))) / F64(moves.size)
  expect (mean_square / expected - 1.0).abs() < 1e-3
}

test "hops go through a gap of one cell, and never through the ridge" {
  (ridge, gap, side) = (each(u16(7), 8, 10), each(u16(0), 5, 99), each(2, 4, 8))
  ground =
    plain.with_rocks(24, 8, plain.cells(24, 8).filter(cell => cell.x == ridge and cell.y != gap))
  (lattice, hops) = on_whole_map(ground, each(1, 9), side)
  var reached = Set.of([Int(lattice.numbers[0])]), done = 0
  while reached.keys().get(done) is some(to) {
    for from, chance in chances_to(to, lattice, hops) {
      if chance > 0.0 { reached.add(from) }
    }

    done += 1
  }

  expect reached.has(lattice.numbers[23]) == (gap < 8)
}
