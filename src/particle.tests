test "a particle above the average shares its weight among the nearest whole number" {
  draw = each(0.0, 0.9)
  expect offspring(6.0, 1.0, draw) == Offspring { multiplicity: 1, weight: 6.0 }
  expect offspring(6.0, 2.4, draw) == Offspring { multiplicity: 2, weight: 6.0 }
  expect offspring(6.0, 2.5, draw) == Offspring { multiplicity: 3, weight: 6.0 }
}

test "a particle below the average dies or is raised to it" {
  expect offspring(6.0, 0.25, 0.2) == Offspring { multiplicity: 1, weight: 24.0 }
  expect offspring(6.0, 0.25, 0.25) is none
  expect offspring(0.0, 0.0, 0.0) is none
}

type Guesses = Int where 1 <= it <= 40

// Returns a pool, and particles that have each gone from its start to a column of their own. Each
// weighs as much as its multiplicity.
fn scattered(multiplicities: [Guesses]) -> (Pool, List<Particle>) {
  var (pool, start) = Pool.start_at(Place { x: 0, y: 1 }, multiplicities.size + 1)
  var particles = List<Particle>()
  for at, multiplicity in multiplicities {
    place = Place { x: u16(at), y: 0 }
    route = pool.extend(pool.fork(start), place)
    particles.push(Particle { route, place, multiplicity, weight: F64(multiplicity), promise: 1.0 })
  }

  (pool, particles)
}

test "a split shares out the guesses and the weight, and takes no slot" {
  var (pool, particles) = scattered([8])
  part = particles[0].split_off(2, edit pool)
  expect part.multiplicity == 2 and part.weight == 2.0
  expect particles[0].multiplicity == 6 and particles[0].weight == 6.0
  pool.release(take part.route)
  pool.collect()
  expect pool.free_slots() == 0
}

test "making room loses no guess or weight, and folds no more than it must" (
  multiplicities: List<Guesses>,
  max_moves: Guesses,
  seed: u8,
) {
  var (pool, particles) = scattered(multiplicities)
  var rng = random.new(seed)
  bundle_size = make_room(edit particles, max_moves, edit pool, edit rng)
  moves = particles.sum(particle => max(particle.multiplicity / bundle_size, 1))
  folds = multiplicities.size - particles.size

  expect particles.sum(particle => particle.multiplicity) == multiplicities.sum()
  expect particles.all(particle => particle.weight == F64(particle.multiplicity))
  expect particles.all(particle => pool.place(particle.route.last_position()) == particle.place)
  expect if folds > 0 { moves == max_moves } else { moves <= max_moves }
  expect (bundle_size == 1) == (multiplicities.sum() <= max_moves)
  expect pool.free_slots() == folds
}

test "a folded route's chance of going on is its share of the weight" {
  var rng = random.new(1), wins = [0; 3]
  for _ in 0..6000 {
    var (pool, particles) = scattered([1, 2, 3])
    _ = make_room(edit particles, 1, edit pool, edit rng)
    wins[particles[0].place.x] += 1
  }

  for at, count in wins { expect (count - 1000 * (at + 1)).abs() < 150 }
}
