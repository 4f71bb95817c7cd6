// One thread's part of the particle cascade.
//
// The thread has its own particles and its own share of the pool, and advances the ones that are
// furthest behind. Each decides its fate the moment it reaches an observation, from the running
// average there, wherever the other threads have got to.
import random { Rng }
import ./average { RunningAverage }
import ./lure { Lure }
import ./model { Model, Observation }
import ./particle { Multiplicity, Particle }
import ./pool { Pool, Position, SlotCount }

// A step uses at most one in this many of the free slots, so that as the pool fills up the
// particles are thinned out gradually, and not all at once.
const steps_of_headroom = 16

// What a thread is given to work with.
pub data Share { guesses: Multiplicity, slots: SlotCount }

// What a thread leaves. If its routes all died out, `ends` is empty and `last_step` says where.
// Weights are in units of e^log_unit, and each guess began with a weight of 1.
pub data Outcome {
  pool: Pool,
  ends: List<Weighted>,
  log_unit: F64,
  last_step: Int,
  largest_multiplicity: Multiplicity,
}

pub data Weighted { position: Position, weight: F64 }

type Cascade {
  guesses: Multiplicity,
  pool: Pool,
  rng: Rng,
  waiting: List<Particle>,
  arrived: List<Particle> = [],
  log_unit: F64 = 0.0,
  largest_multiplicity: Multiplicity = 1,
}

// The way from one observation to the next. The waiting guesses together stand for all of those
// that the thread launched, and `launched_per_guess` is each one's part.
type Leg { observation: Observation, lure: Lure, average: RunningAverage, launched_per_guess: F64 }

pub fn run(model: Model, share: Share, take rng: Rng) -> Outcome {
  require share.slots > model.survey.steps  // There has to be room for one whole route.

  start = model.survey.start
  (pool, route) = Pool.start_at(start, share.slots)
  first = Particle {
    route,
    place: start,
    multiplicity: share.guesses,
    weight: F64(share.guesses),
    promise: 1.0,
  }

  var cascade = Cascade { guesses: share.guesses, pool, rng, waiting: [first] }, step = 0
  while step < model.survey.steps and not cascade.waiting.is_empty() {
    step += 1
    cascade.advance_to(step, model)
  }

  Outcome {
    ends: cascade.waiting.map(particle => {
      Weighted { position: particle.route.last_position(), weight: particle.weight }
    }),
    log_unit: cascade.log_unit,
    last_step: step,
    largest_multiplicity: cascade.largest_multiplicity,
    pool: take cascade.pool,
  }
}

fn Cascade.advance_to(edit self, step: Int, model: Model) {
  // Each move takes at most one slot. If none is free, every particle is folded into one, whose
  // route is then all that's in the pool, and is too short to fill it.
  max_moves = max(@pool.free_slots() / min(model.survey.steps - step + 1, steps_of_headroom), 1)
  bundle_size = particle.make_room(edit @waiting, max_moves, edit @pool, edit @rng)

  @rescale_weights()
  var leg = Leg {
    observation: model.observation(step),
    lure: model.lure(step),
    average: RunningAverage.at(step, @log_unit),
    launched_per_guess: F64(@guesses) / F64(@waiting.sum(particle => particle.multiplicity)),
  }

  // The order has to be random. Otherwise the same families would always arrive first, when the
  // average knows least, and the weak among them would never die.
  while not @waiting.is_empty() {
    var particle = @waiting.swap_remove(@rng.below(@waiting.size))
    while particle.multiplicity >= 2 * bundle_size {
      bundle = particle.split_off(bundle_size, edit @pool)
      @move(bundle, edit leg, model)
    }

    @move(particle, edit leg, model)
  }

  leg.average.report()
  @pool.collect()
  swap(edit @waiting, edit @arrived)
}

// Makes the weights add up to 1, so that they don't dwindle to nothing over a long route.
fn Cascade.rescale_weights(edit self) {
  total = @waiting.sum(particle => particle.weight)
  for edit particle in @waiting { particle.weight /= total }
  @log_unit += total.ln()
}

// Moves a particle to the observation, where it has offspring or dies.
inline fn Cascade.move(edit self, take moving: Particle, edit leg: Leg, model: Model) {
  @largest_multiplicity = max(@largest_multiplicity, moving.multiplicity)
  launched = F64(moving.multiplicity) * leg.launched_per_guess
  place = model.wander(moving.place, edit @rng) else {
    _ = leg.average.compare(0.0, launched)
    return @pool.release(take moving.route)
  }

  promise = leg.lure.promise(place)
  weight = moving.weight * model.likelihood(leg.observation, place) * (promise / moving.promise)
  ratio = leg.average.compare(weight, launched)
  children =
    particle.offspring(weight, ratio, @rng.float()) else return @pool.release(take moving.route)

  route = @pool.extend(take moving.route, place)
  @arrived.push(Particle {
    route,
    place,
    multiplicity: children.multiplicity,
    weight: children.weight,
    promise,
  })
}
