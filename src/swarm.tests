type Guesses = Int where 0 <= it <= 40
type Moves = Int where 1 <= it <= 200

// Returns particles that have each gone to a column of their own, and whose guesses each weigh 1.
fn scattered(multiplicities: [Guesses]) -> Swarm {
  size = multiplicities.size
  Swarm {
    places: List.filled_by(size, at => Place { x: u16(at), y: 0 }),
    multiplicities: multiplicities.map(count => u32(count)),
    weights: List.filled(size, F32(1)),
    trails: List.filled_by(size, at => u64(at)),
    anchors: List.filled_by(size, at => u32(at)),
  }
}

fn regrouped(take swarm: Swarm, max_moves: Int, seed: Int) -> Swarm {
  var picks = Picks {}, rng = random.new(seed)
  guesses = swarm.regroup(max_moves, edit picks, edit rng)
  expect guesses == swarm.multiplicities.sum(count => Int(count))
  swarm
}

test "a split shares out the guesses and the weight" {
  swarm = regrouped(scattered([8]), 3, 1)
  expect swarm.multiplicities == [5, 3] and swarm.weights == [1.0, 1.0]
}

test "making room loses no guess or weight, and folds no more than it must" (
  multiplicities: List<Guesses>,
  max_moves: Moves,
  seed: u8,
) {
  swarm = regrouped(scattered(multiplicities), max_moves, seed)
  bundle = max(multiplicities.sum().ceil_div(max_moves), 1)
  folds = multiplicities.count(count => count > 0) - Set.of(swarm.anchors).size

  expect swarm.multiplicities.sum(count => Int(count)) == multiplicities.sum()
  expect swarm.multiplicities.all(count => 1 <= count < 2 * bundle)
  expect swarm.weights == List.filled(swarm.size(), F32(1))
  expect swarm.places.map(place => u32(place.x)) == swarm.anchors
  expect swarm.trails.map(trail => u32(trail)) == swarm.anchors
  expect if folds > 0 { swarm.size() == max_moves } else { swarm.size() <= max_moves }

  var by_route = multiplicities.map(_ => 0)
  for at, anchor in swarm.anchors { by_route[anchor] += swarm.multiplicities[at] }
  expect folds > 0 or by_route == multiplicities.map(count => Int(count))
}

test "a folded route's chance of going on is its share of the weight" {
  var wins = [0; 3]
  for seed in 0..6000 {
    swarm = regrouped(Swarm { ..scattered([2, 1, 3]), weights: [0.5, 2.0, 1.0] }, 1, seed)
    wins[swarm.places[0].x] += 1
  }

  for at, count in wins { expect (count - 1000 * (at + 1)).abs() < 150 }
}
