import random
import ./plain
import ./terrain { Area, Place }

fn on_whole_map(ground: Terrain, speed: Speed, side: Int) -> (Lattice, Hops) {
  area = Area { left: 0, top: 0, width: ground.width, height: ground.height }
  lattice = Lattice(ground, area, side)
  hops = Hops(lattice, speed, ground, Clearance(ground))
  (lattice, hops)
}

// Returns the chance of hopping to one patch from each.
fn chances_to(to: Int, lattice: Lattice, hops: Hops) -> List<F64> {
  var values = List.filled(lattice.size(), no_chance), chances = List.filled(lattice.size(), 0.0)
  values[to] = 0.0
  copies = values.map(value => copy_of(value))
  for strip in lattice.strips {
    for lane, mean in hops.mean_after(strip, values, 0.0, copies) {
      chances[Int(strip) * lanes + lane] = F64(mean).exp2()
    }
  }

  chances
}

test "between single cells, the hops are the clear moves, each as likely as the next" (seed: u16) {
  var rng = random.new(seed)
  to = Place { x: u16(rng.below(19)), y: u16(rng.below(5)) }
  (ground, speed) = (plain.rugged(19, 5, to, edit rng), [0, 1, 2, 5, 65_535][rng.below(5)])
  (lattice, hops) = on_whole_map(ground, speed, 1)
  chances = chances_to(lattice.numbers[ground.index_of(to)], lattice, hops)
  for at, from in plain.cells(19, 5) {
    clear = plain.clear_moves(ground, speed, from)
    expected = if clear.has(to) { 1.0 / F64(clear.size) } else { 0.0 }
    expect (chances[lattice.numbers[at]] - expected).abs() <= 1e-5 * expected
  }
}

test "between blocks, there's a hop just where the animal has a clear move" (seed: u16) {
  var rng = random.new(seed)
  ground = plain.rugged(22, 13, Place { x: 3, y: 3 }, edit rng)
  speed = rng.below(26)
  (lattice, hops) = on_whole_map(ground, speed, 2 << rng.below(4))
  places = plain.cells(22, 13).filter(cell => ground.is_open(cell))
  var moves = Set<(Int, Int)>()
  for from in places {
    for to in places {
      if from.squared_distance(to) <= speed * speed and ground.is_clear(from, to) {
        moves.add((lattice.numbers[ground.index_of(from)], lattice.numbers[ground.index_of(to)]))
      }
    }
  }

  for to, size in lattice.sizes {
    if size == 0 { continue }
    for from, chance in chances_to(to, lattice, hops) {
      expect (chance > 0.0) == moves.has((from, to))
    }
  }
}

test "a hop has the same weight both ways" (seed: u16) {
  var rng = random.new(seed)
  ground = plain.rugged(20, 9, Place { x: 3, y: 3 }, edit rng)
  (lattice, hops) = on_whole_map(ground, 1 + rng.below(9), 2 << rng.below(3))
  patches = Set.of(lattice.numbers.filter(number => number != 0)).keys().map(number => Int(number))
  chances = patches.map(to => chances_to(to, lattice, hops))
  totals = patches.map(from => F64(hops.log_totals(u32(from / lanes))[from % lanes]).exp2())
  for a, first in patches {
    expect (chances.sum(each => each[first]) - 1.0).abs() < 1e-5
    for b, second in patches {
      (there, back) = (chances[b][first] * totals[a], chances[a][second] * totals[b])
      expect (there - back).abs() <= 1e-4 * there
    }
  }
}

test "in the open, hops spread out as fast as moves do" {
  (speed, side) = (each(1, 3, 8), each(2, 4, 8))
  ground = plain.with_rocks(56, 56, [])
  center = Place { x: 26, y: 26 }
  (lattice, hops) = on_whole_map(ground, speed, side)
  to = lattice.numbers[ground.index_of(center)]
  var mean_square = 0.0
  for from, chance in chances_to(to, lattice, hops) {
    mean_square += chance * F64(lattice.hubs[from].squared_distance(lattice.hubs[to]))
  }

  moves = plain.clear_moves(ground, speed, center)
  expected = F64(moves.sum(place => place.squared_distance(center))) / F64(moves.size)
  expect (mean_square / expected - 1.0).abs() < 1e-3
}

test "hops go through a gap of one cell, and never through the ridge" {
  (ridge, gap, side) = (each(u16(7), 8, 10), each(u16(0), 5, 99), each(2, 4, 8))
  ground =
    plain.with_rocks(24, 8, plain.cells(24, 8).filter(cell => cell.x == ridge and cell.y != gap))
  (lattice, hops) = on_whole_map(ground, each(1, 9), side)
  var reached = Set.of([Int(lattice.numbers[0])]), done = 0
  while reached.keys().get(done) is some(to) {
    for from, chance in chances_to(to, lattice, hops) {
      if chance > 0.0 { reached.add(from) }
    }

    done += 1
  }

  expect reached.has(lattice.numbers[23]) == (gap < 8)
}
