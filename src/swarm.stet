// A thread's particles, and the ways in which they divide and make room for others.
import random { Rng }
import cpu/simd512
import ./picker
import ./terrain { Place }

pub type Multiplicity = Int where it >= 1

// Each particle has one item in each list, so that vector code can work on many at once. It stands
// for as many identical guesses as its multiplicity, which is 0 once it has died, and its weight is
// that of each of them. Its trail has its latest moves, and its anchor is the stretch of the pool
// that they follow.
pub type Swarm {
  pub places: List<Place>,
  pub multiplicities: List<u32>,
  pub weights: List<F32>,
  pub trails: List<u64>,
  pub anchors: List<u32>,
}

// Lists of particles, which are only kept to save allocating them at each step.
pub data Picks { sources: List<u32> = [], holes: List<u32> = [] }

pub fn Swarm.new(start: Place, anchor: u32, guesses: u32) -> Swarm {
  Swarm {
    places: [start],
    multiplicities: [guesses],
    weights: [1.0],
    trails: [0],
    anchors: [anchor],
  }
}

pub fn Swarm.size(self) -> Size { @multiplicities.size }

// Any particles that this adds are dead.
fn Swarm.resize(edit self, size: Size) {
  set_size(edit @places, size, Place { x: 0, y: 0 })
  set_size(edit @multiplicities, size, 0)
  set_size(edit @weights, size, 0.0)
  set_size(edit @trails, size, 0)
  set_size(edit @anchors, size, 0)
}

fn set_size<T: Plain>(edit items: List<T>, size: Size, filler: T) {
  items.grow_to(size, filler)
  items.truncate(size)
}

pub data Census { particles: Int, guesses: Int, largest_multiplicity: u32 }

// Counts the living.
pub simd fn census(multiplicities: [u32]) -> Census {
  require multiplicities.size < 1 << 32

  simd512.enable()
  var particles: u32 = 0, guesses: u64 = 0, largest_multiplicity: u32 = 0
  for multiplicity in multiplicities {
    particles += u32(multiplicity > 0)
    guesses += u64(multiplicity)
    largest_multiplicity = max(largest_multiplicity, multiplicity)
  }

  Census { particles, guesses: Int(guesses), largest_multiplicity }
}

// Lists the particles whose multiplicity is from `least` to `most`, and returns how many there are.
simd fn pick_between(multiplicities: [u32], least: u32, most: u32, edit picked: List<u32>) -> Size {
  simd512.enable()
  picked.grow_to(multiplicities.size, 0)
  picker.pick(multiplicities.size, edit picked, at => {
    (least <= multiplicities[at]) & (multiplicities[at] <= most)
  })
}

// Lists the living at the front of `picked`, and returns how many there are.
pub fn Swarm.pick_living(self, edit picked: List<u32>) -> Size {
  pick_between(@multiplicities, 1, u32.max_value(), edit picked)
}

// Leaves at most `max_moves` particles, all alive, and returns how many guesses they stand for.
//
// The guesses are split into the smallest bundles that fit, and a particle's last bundle also
// carries those that are left over. If there are too many particles for that, some of those that
// are smaller than a bundle are folded together.
pub fn Swarm.regroup(edit self, max_moves: Int, edit picks: Picks, edit rng: Rng) -> Int {
  require max_moves >= 1
  tested claim @multiplicities.sum() == (old @multiplicities).sum()

  living = census(@multiplicities)
  bundle = max(living.guesses.ceil_div(max_moves), 1)
  parents = pick_between(@multiplicities, u32(2 * bundle), u32.max_value(), edit picks.sources)
  wanted = if bundle == 1 {
    living.guesses
  } else {
    living.particles + picks.sources[..parents].sum(at => @multiplicities[at] / bundle - 1)
  }

  moves = min(wanted, max_moves)
  @fold_small(u32(bundle), wanted - moves, edit rng)
  @resize(max(@size(), moves))

  // Offspring take the places of the dead. Starting from a random parent scatters each family, so
  // that any batch of particles is a fair sample, and the running average is soon a good one.
  holes = pick_between(@multiplicities[..moves], 0, 0, edit picks.holes)
  picks.sources[..parents].rotate_left(rng.below(parents + 1))
  births = @split(u32(bundle), edit picks.sources[..parents], picks.holes[..holes])
  @shrink_to(moves, picks.holes[births..holes], edit picks.sources)
  living.guesses
}

// Moves bundles out of the parents and into the holes, until each parent has less than two. Returns
// how many holes that fills.
fn Swarm.split(edit self, bundle: u32, edit parents: [u32], holes: [u32]) -> Size {
  var births: Size = 0, count = parents.size
  while count > 0 {
    round = holes[births..births + count]
    @copy_routes(parents[..count], round)
    births += count
    count = 0
    for at, hole in round {
      parent = parents[at]
      left = @multiplicities[parent] - bundle
      @multiplicities[parent] = left
      @multiplicities[hole] = bundle
      parents[count] = parent
      count += Int(left >= 2 * Int(bundle))
    }
  }

  births
}

// Moves the living from beyond `size` into the holes, of which there are just enough.
fn Swarm.shrink_to(edit self, size: Size, holes: [u32], edit scratch: List<u32>) {
  count = pick_between(@multiplicities[size..], 1, u32.max_value(), edit scratch)
  edit stragglers = scratch[..count]
  for edit at in stragglers { at += u32(size) }
  @copy_routes(stragglers, holes)
  for at, hole in holes { @multiplicities[hole] = @multiplicities[stragglers[at]] }
  @resize(size)
}

// Copies everything but the multiplicity from each source to its hole.
fn Swarm.copy_routes(edit self, sources: [u32], holes: [u32]) {
  require sources.size == holes.size
  require @weights.size == @places.size, @trails.size == @places.size, @anchors.size == @places.size

  for at, hole in holes {
    source = sources[at]
    @places[hole] = @places[source]
    @weights[hole] = @weights[source]
    @trails[hole] = @trails[source]
    @anchors[hole] = @anchors[source]
  }
}

// Makes this many folds of particles that are smaller than a bundle. Two come to less than two
// bundles, so each fold saves exactly one move. Once at most one is left, the moves are no more
// than the bundles, and so they fit.
fn Swarm.fold_small(edit self, bundle: u32, folds: Int, edit rng: Rng) {
  if folds == 0 { return }
  var left = folds, at = rng.below(@size()), waiting: Int? = none
  for _ in 0..@size() {
    at = if at + 1 < @size() { at + 1 } else { 0 }
    if not (0 < @multiplicities[at] < bundle) { continue }
    other = waiting.take() else {
      waiting = at
      continue
    }

    kept = @fold(at, other, rng.float())
    if @multiplicities[kept] < bundle { waiting = kept }
    left -= 1
    if left == 0 { return }
  }

  panic("there are enough small particles")
}

// Makes one particle carry the guesses and the weight of two, and returns which. It's fair because
// each route's chance of being the one that's kept is its share of the weight.
fn Swarm.fold(edit self, a: Int, b: Int, draw: F64) -> Int {
  require a != b
  tested claim @multiplicities.sum() == (old @multiplicities).sum()

  multiplicity = @multiplicities[a] + @multiplicities[b]
  weight = @whole_weight(a) + @whole_weight(b)
  (kept, dropped) = if draw * weight < @whole_weight(a) { (a, b) } else { (b, a) }
  @multiplicities[dropped] = 0
  @multiplicities[kept] = multiplicity
  @weights[kept] = F32(weight / F64(multiplicity))
  kept
}

// Returns the weight of all of a particle's guesses.
pub fn Swarm.whole_weight(self, at: Int) -> F64 { F64(@weights[at]) * F64(@multiplicities[at]) }
