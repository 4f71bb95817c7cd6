// A guessed route, and the ways in which it multiplies, divides and makes room for others.
import random { Rng }
import ./pool { Pool, Route }
import ./terrain { Place }

pub type Multiplicity = Int where it >= 1

// A particle stands for `multiplicity` identical guesses, and `weight` is that of them all. `place`
// repeats the end of its route, to save a random read of the pool at each move. `promise` is the
// factor that the lure has put in its weight.
pub data Particle {
  route: Route,
  place: Place,
  multiplicity: Multiplicity,
  weight: F64,
  promise: F64,
}

pub data Offspring { multiplicity: Multiplicity, weight: F64 }

// Decides the fate of a particle whose weight is `ratio` times the running average, given a random
// `draw` from 0 up to 1. One that's above the average shares its weight among that many offspring.
// One that's below it either dies or is raised to the average, which on the whole keeps its weight.
pub inline fn offspring(weight: F64, ratio: F64, draw: F64) -> Offspring? {
  claim if ratio == 0.0 and draw >= 0.0 { result is none }
  claim if ratio >= 1.0 {
    result is some(children) and identical(children.weight, weight)
  }

  if ratio >= 1.0 {
    multiplicity = (ratio + 0.5).to_int() else panic("a ratio is at most the number of guesses")
    return Offspring { multiplicity, weight }
  }

  if draw < ratio { Offspring { multiplicity: 1, weight: weight / ratio } } else { none }
}

// Takes `count` of the guesses, and their share of the weight, for a particle of their own.
pub inline fn Particle.split_off(edit self, count: Multiplicity, edit pool: Pool) -> Particle {
  require count < @multiplicity
  claim result.multiplicity == count and @multiplicity + count == old @multiplicity

  weight = @weight * (F64(count) / F64(@multiplicity))
  @multiplicity -= count
  @weight -= weight
  Particle {
    route: pool.fork(@route),
    place: @place,
    multiplicity: count,
    weight,
    promise: @promise,
  }
}

// Makes one particle carry the guesses and the weight of two. It's fair because each route's chance
// of being the one that's kept is its share of the weight.
fn fold(take a: Particle, take b: Particle, edit pool: Pool, edit rng: Rng) -> Particle {
  claim result.multiplicity == old a.multiplicity + old b.multiplicity

  multiplicity = a.multiplicity + b.multiplicity
  weight = a.weight + b.weight
  (kept, dropped) = if rng.float() * weight < a.weight { (a, b) } else { (b, a) }
  pool.release(take dropped.route)
  Particle {
    route: take kept.route,
    place: kept.place,
    multiplicity,
    weight,
    promise: kept.promise,
  }
}

// Returns how many moves a particle makes if its guesses travel in bundles of this size. The last
// bundle also carries those that are left over.
fn moves_for(multiplicity: Multiplicity, bundle_size: Multiplicity) -> Int {
  max(multiplicity / bundle_size, 1)
}

spec fn guess_count(particles: [Particle]) -> Int {
  particles.sum(particle => particle.multiplicity)
}

// Returns a size of bundle with which the particles make at most `max_moves` moves in all. If there
// are too many particles for that, it folds some of those that are smaller than a bundle.
pub fn make_room(
  edit particles: List<Particle>,
  max_moves: Int,
  edit pool: Pool,
  edit rng: Rng,
) -> Multiplicity {
  require max_moves >= 1
  claim guess_count(particles) == guess_count(old particles)

  guesses = particles.sum(particle => particle.multiplicity)
  if guesses <= max_moves { return 1 }
  bundle_size = guesses.ceil_div(max_moves)

  // Two small particles come to less than two bundles, so each fold saves exactly one move. Once
  // at most one is left, the moves are no more than the bundles, and so they fit.
  var excess = particles.sum(particle => moves_for(particle.multiplicity, bundle_size)) - max_moves
  var small: Particle? = none
  for at in reverse 0..particles.size {
    invariant guess_count(particles) + (small?.multiplicity else 0) == guesses

    if excess <= 0 { break }
    if particles[at].multiplicity >= bundle_size { continue }

    var particle = particles.swap_remove(at)
    if small.take() is some(other) {
      particle = fold(particle, other, edit pool, edit rng)
      excess -= 1
    }

    if particle.multiplicity >= bundle_size { particles.push(particle) } else { small = particle }
  }

  if small.take() is some(particle) { particles.push(particle) }
  pool.collect()
  bundle_size
}
