import random
import ./plain

fn whole(ground: Terrain) -> Area {
  Area { left: 0, top: 0, width: ground.width, height: ground.height }
}

test "a thin ridge parts a block, and the larger side comes first" {
  ground = Terrain(["..#.....".bytes, "..#.....".bytes, "..#...#.".bytes])
  lattice = Lattice(ground, whole(ground), 4)
  (west, east) = (lattice.number(0, 0, 0), lattice.number(0, 0, 1))
  expect lattice.numbers[..5].map(number => Int(number)) == [west, west, 0, east, west + 1]
  expect lattice.sizes[west] == 6 and lattice.sizes[east] == 3 and lattice.sizes[west + 1] == 11
  expect lattice.lows[east] == Place { x: 3, y: 0 } and lattice.highs[east] == Place { x: 3, y: 2 }
  expect lattice.hubs[east] == Place { x: 3, y: 1 }
}

test "cells that only meet at a corner are in different patches" {
  ground = Terrain([".#".bytes, "#.".bytes])
  lattice = Lattice(ground, whole(ground), 2)
  expect lattice.numbers[0] != lattice.numbers[3]
}

test "each open cell of the area is in one patch, whose strip is found by its place" (seed: u16) {
  var rng = random.new(seed)
  ground = plain.rugged(45, 12, Place { x: 5, y: 5 }, edit rng)
  area = Area { left: rng.below(5), top: rng.below(5), width: 8 + rng.below(33), height: 7 }
  lattice = Lattice(ground, area, 1 << rng.below(4))
  var sizes = List.filled(lattice.size(), u32(0))
  for at, cell in plain.cells(45, 12) {
    number = lattice.numbers[at]
    alone = ground.area_around(cell, 0.0)
    expect (number != 0) == (ground.is_open(cell) and area.overlap(alone) is not none)
    if number == 0 { continue }

    sizes[number] += 1
    (low, high) = (lattice.lows[number], lattice.highs[number])
    expect low.x <= cell.x <= high.x and low.y <= cell.y <= high.y
    expect high.x - low.x < lattice.side and high.y - low.y < lattice.side
    expect lattice.numbers[ground.index_of(lattice.hubs[number])] == number
    expect lattice.strips_in(alone).has(number / lanes)
    expect lattice.area_of([number / lanes]).overlap(alone) == alone
  }

  expect sizes == lattice.sizes and lattice.strips_in(whole(ground)) == lattice.strips
}
