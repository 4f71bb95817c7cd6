import random
import ./patch_moves { moves_by_patch }
import ./plain

fn check_counts(lattice: Lattice, reach: Size, ground: Terrain) {
  open = Clearance(ground)
  counter = Traffic(lattice, reach, ground, open)
  expected = moves_by_patch(lattice, reach, ground)
  targets = List.filled_by(lattice.size() - lanes, to => to)
  disc = plain.cells(2 * reach + 1, 2 * reach + 1).count(cell => {
    cell.squared_distance(Place { x: u16(reach), y: u16(reach) }) <= reach * reach
  })

  for strip in lattice.strips {
    for lane, counts in counter.count(strip, targets) {
      from = Int(strip) * lanes + lane
      if lattice.sizes[from] == 0 { continue }
      exact =
        targets.map(to => if to + lane == 0 { 0 } else { expected.get((from, to + lane)) else 0 })
      if counts is some(found) {
        expect found == exact
      } else {
        expect exact.sum() == disc * lattice.side * lattice.side
      }
    }
  }
}

test "it counts each clear move once, and leaves out only patches that have them all" (seed: u16) {
  var rng = random.new(seed)
  (width, height) = [(1, 30), (9, 9), (30, 21), (150, 3)][rng.below(4)]
  ground = plain.rugged(width, height, Place { x: 0, y: 2 }, edit rng)
  (left, top) = (rng.below(min(width, 3)), rng.below(2))
  area = Area { left, top, width: width - left, height: height - top - rng.below(2) }
  check_counts(Lattice(ground, area, 2 << rng.below(5)), [0, 1, 3, 8, 11][rng.below(5)], ground)
}

test "it counts the longest moves across open ground and past a rock" {
  ground = plain.with_rocks(70, 9, each(List<Place>(), [Place { x: 30, y: 4 }]))
  lattice = Lattice(ground, ground.area_around(Place { x: 0, y: 0 }, 99.0), each(8, 128))
  check_counts(lattice, most_reach, ground)
}

test "every move is counted, unless it's long and the map is large or smooth" {
  (size, marks, speed, reach) = each(
    (100, "....", 0, 0),
    (100, "....", 64, 64),
    (100, "....", 65, 16),
    (100, "...#", 65_535, 64),
    (1500, "...#", 65_535, 49),
  )

  row = marks.repeat(size / 4)
  ground = Terrain(List.filled(size, row.bytes))
  lattice = Lattice(ground, ground.area_around(Place { x: 0, y: 0 }, F64(size)), 8)
  expect reach_on(lattice, speed, ground, Clearance(ground)) == reach
}
