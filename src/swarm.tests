import ./plain

type Guesses = Int where 0 <= it <= 40
type Moves = Int where 1 <= it <= 200

// Returns particles that have each gone to a column of their own, and whose guesses each weigh 1.
fn scattered(multiplicities: [Guesses], per_batch: batch.Count = batch.capacity) -> Swarm {
  var batches = List<Box<Batch>>()
  for column, guesses in multiplicities {
    at = column % per_batch
    if at == 0 { batches.push(Box.of(Batch {})) }
    edit last = batches[column / per_batch]
    last.places[at] = Place { x: u16(column), y: 1 }
    last.multiplicities[at] = u32(guesses)
    last.weights[at] = 1.0
    last.trails[at] = u32(column + 1)
    last.earlier[at] = u32(column + 2)
    last.anchors[at] = u32(column)
    last.size += 1
  }

  Swarm { batches, guesses: multiplicities.sum() }
}

// Advances the particles by a move that leaves them where they are.
fn Swarm.rest(edit self, plan: Plan, decide: fn(Size, edit Batch)) -> Size {
  var rng = random.new(1)
  @advance(
    plan,
    resting,
    field,
    edit rng,
    (arrived, edit moved, edit _rng) => decide(arrived, edit moved),
  )
}

const field = plain.with_rocks(2400, 2, [])
const resting = Gait(0, field)

// Returns each living particle's column and multiplicity.
fn Swarm.living(self) -> List<(u32, u32)> {
  @batches
    .flat_map(each => List.filled_by(each.size, at => (each.anchors[at], each.multiplicities[at])))
    .filter(((_, guesses)) => guesses > 0)
}

// Splits one particle at a time.
fn plain_split(particles: [(u32, u32)], bundle: u32) -> List<(u32, u32)> {
  var bundles = List<(u32, u32)>()
  for (column, guesses) in particles {
    var left = guesses
    while left >= 2 * bundle {
      bundles.push((column, bundle))
      left -= bundle
    }

    bundles.push((column, left))
  }

  bundles
}

fn check_step(take swarm: Swarm, max_moves: Int, seed: Int) {
  (guesses, particles) = (swarm.guesses, swarm.living().size)
  var rng = random.new(seed)
  plan = swarm.make_room(max_moves, edit rng)
  parents = swarm.living()
  sent = swarm.rest(plan, (arrived, edit moving) => {
    expect arrived == moving.guesses()
    for at, place in moving.places[..moving.size] {
      column = moving.anchors[at]
      expect place == Place { x: u16(column), y: 1 } and moving.weights[at] == 1.0
      expect moving.trails[at] == (column + 1) << 8 and moving.earlier[at] == column + 2
    }
  })

  expect swarm.living() == plain_split(parents, plan.bundle) and swarm.living().size == plan.moves
  expect sent == guesses
  expect swarm.guesses == guesses and swarm.living().sum(each => Int(each.1)) == guesses
  expect if parents.size < particles { plan.moves == max_moves } else { plan.moves <= max_moves }
  expect (plan.bundle == 1) == (guesses <= max_moves)
}

test "a split shares out the guesses" {
  var swarm = scattered([8])
  _ = swarm.rest(Plan { bundle: 3, moves: 2 }, (_, edit _moving) => {})
  expect swarm.living() == [(0, 3), (0, 5)]
}

test "huge multiplicities split exactly" {
  var swarm = scattered([1, 5])
  most: u32 = each(1 << 20, (1 << 20) + 1, 999_999_999, 1 << 31)
  swarm.batches[0].multiplicities[0] = most
  swarm.guesses = Int(most) + 5
  check_step(swarm, each(3, 7, 1000), 1)
  var counter = Brood()
  expect counter.count(swarm.batches[0], 1) == swarm.guesses
}

test "making room loses no guess or weight, and folds no more than it must" (
  multiplicities: List<Guesses>,
  max_moves: Moves,
  seed: u8,
) {
  check_step(scattered(multiplicities, each(1, 5, batch.capacity)), max_moves, seed)
}

test "many batches split as the plain rule says, however many have died" (most: Guesses, seed: u8) {
  var rng = random.new(seed)
  alive = each(0.02, 0.4, 1.0)
  multiplicities = List.filled_by(2100 + seed, _ => {
    guesses: Guesses = if rng.chance(alive) { rng.below(most + 1) } else { 0 }
    guesses
  })

  check_step(scattered(multiplicities), each(1, 300, 1500, 99_999), seed)
}

test "a folded route's chance of going on is its share of the weight" {
  var rng = random.new(1), wins = [0; 3]
  for _ in 0..6000 {
    var swarm = scattered([2, 1, 3])
    swarm.batches[0].weights[..3].copy_from([0.5, 2.0, 1.0])
    _ = swarm.make_room(1, edit rng)
    wins[swarm.living()[0].0] += 1
  }

  for at, count in wins { expect (count - 1000 * (at + 1)).abs() < 150 }
}

test "batches that arrive in different units end in that of the heaviest that's alive" {
  var swarm = scattered(List.filled(3 * batch.capacity / 32, 32)), exponents = [900, 10, 13].list()
  _ = swarm.rest(Plan { bundle: 1, moves: swarm.guesses }, (_, edit moving) => {
    moving.exponent = exponents.remove(0)
    if moving.exponent == 900 { moving.multiplicities.fill(0) }
  })

  expect swarm.batches[1..].map(each => (each.exponent, each.weights[0]))
    == [(13, 0.125), (13, 1.0)]
}

test "a particle in a pen stays put, with all of its guesses and their weight" {
  // From a lone open cell, only one move in thousands is clear.
  ground = Terrain(["#####".bytes, "###.#".bytes, "#####".bytes])
  var swarm = scattered([0, 0, 0, 6]), rng = random.new(1)
  _ = swarm.advance(
    Plan { bundle: 2, moves: 3 },
    Gait(each(8, 900), ground),
    ground,
    edit rng,
    (_, edit moved, edit _rng) => {
      expect moved.size == 3 and moved.weights[..3] == [1.0; 3]
      expect moved.places[..3] == [Place { x: 3, y: 1 }; 3]
    },
  )

  expect swarm.guesses == 6
}

test "the largest multiplicity is recorded like any other" {
  var swarm = Swarm(Place { x: 0, y: 0 }, pool.root, u32.max_value()), routes = Pool(2)
  swarm.record(edit routes, 1)
  expect routes.ends == [swarm.batches[0].anchors[0]] and routes.free_slots() == 0
}
