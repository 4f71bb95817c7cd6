// One thread's part of the particle cascade.
//
// The thread has its own particles and its own share of the pool, and advances them a batch at a
// time. Each decides its fate the moment its batch reaches an observation, from the running average
// there, wherever the other threads have got to.
import random { Rng }
import ./average { Averages, RunningAverage, Totals }
import ./batch { Batch }
import ./fate
import ./model { Leg, Model }
import ./pool { Pool, SlotCount }
import ./swarm { Multiplicity, Plan, Swarm }
import ./terrain { Place }

// A thread's weights are F32s, in a unit that's kept within this many doublings of the average.
const max_drift = 16

// The particles leave room for this many steps, so that as the pool fills up they're thinned out
// gradually, and not all at once.
const steps_of_headroom = 16

// Routes only share and free whole stretches, so in a short survey the stretches are short too.
const least_stretches = 16

// What a thread is given to work with.
pub data Share { guesses: Multiplicity, slots: SlotCount }

// What a thread leaves. If its routes all died out, `ends` is empty and `last_step` says where.
// Weights are in units of e^log_unit, and each guess began with a weight of 1.
pub data Outcome {
  pool: Pool,
  ends: List<End>,
  log_unit: F64,
  last_step: Int,
  largest_multiplicity: Multiplicity,
}

pub data End { stretch: u32, place: Place, weight: F64 }

// Weights that arrive are put in units of 2^exponent. `picked` and `scores` are for one batch.
type Cascade {
  guesses: Multiplicity,
  pool: Pool,
  rng: Rng,
  exponent: Int = 0,
  largest_multiplicity: Multiplicity = 1,
  picked: List<u32> = List.filled(batch.capacity, u32(0)),
  scores: List<F32> = List.filled(batch.capacity, F32(0)),
}

// It can use no port but the averages, so it has no task, queue or timer to wait for.
pub fn run(model: Model, share: Share, take rng: Rng) -> Outcome uses Averages {
  require share.slots > model.survey.steps  // There has to be room for one whole route.

  var cascade = Cascade { guesses: share.guesses, pool: Pool(share.slots), rng }
  var particles = Swarm(model.survey.start, pool.root, u32(share.guesses)), step = 0
  while step < model.survey.steps and particles.guesses > 0 {
    step = cascade.run_stretch(edit particles, step, model)
  }

  // Guesses that have died out still count in the averages, so other threads make up their number.
  for later in step + 1..=model.survey.steps {
    _ = Averages.report(later, Totals { guesses: F64(share.guesses) })
  }

  Outcome {
    ends: ends_of(particles),
    log_unit: F64(particles.batches[0].exponent) * F64(2).ln(),
    last_step: step,
    largest_multiplicity: cascade.largest_multiplicity,
    pool: take cascade.pool,
  }
}

fn ends_of(particles: Swarm) -> List<End> {
  var ends = List<End>()
  ends.reserve_exact(particles.batches.sum(each => Int(each.size)))
  for each in particles.batches {
    for at in 0..each.size {
      if each.multiplicities[at] == 0 { continue }
      ends.push(End {
        stretch: each.anchors[at],
        place: each.places[at],
        weight: each.whole_weight(at),
      })
    }
  }

  ends
}

// Advances the particles by a stretch, and adds it to the survivors' routes. Returns the step that
// they reached, or else the one where the last of them died.
fn Cascade.run_stretch(edit self, edit particles: Swarm, start: Int, model: Model) -> Int {
  length = stretch_length(start, model)
  max_moves = @make_room(edit particles, length, model.survey.steps - start)
  var step = start
  while step < start + length and particles.guesses > 0 {
    if start + length - step == model.gait.moves_per_trail() {
      for edit each in particles.batches { each.earlier = each.trails }
    }

    step += 1
    plan = particles.make_room(max_moves, edit @rng)
    @pool.set_aside(plan.moves * (step - start))
    @advance(edit particles, plan, step, model)
  }

  for edit each in particles.batches { @record_survivors(edit each.value, length) }
  @pool.end_the_rest(length)
  step
}

// Returns how many moves are in the stretch that follows a step. The first has just one, since
// equal moves from one ancestor can only be told apart at a stretch's end, and support counts them.
fn stretch_length(step: Int, model: Model) -> u8 {
  if step == 0 { return 1 }
  steps = model.survey.steps
  u8(min(min(2 * model.gait.moves_per_trail(), steps.ceil_div(least_stretches)), steps - step))
}

// Returns how many particles there's room to move. If there's none, every particle is folded into
// one, whose route is then all that's in the pool, and is too short to fill it.
fn Cascade.make_room(edit self, edit particles: Swarm, length: Int, steps_left: Int) -> Int {
  // Routes that part in a stretch each have all of it, and that takes the place of some headroom.
  max_moves = @pool.free_slots() / min(steps_left, steps_of_headroom - length / 2)
  if max_moves > 0 { return max_moves }
  _ = particles.make_room(1, edit @rng)
  @pool.keep_only(ends_of(particles)[0].stretch)
  1
}

fn Cascade.record_survivors(edit self, edit arrived: Batch, length: u8) {
  count = arrived.pick_living(edit @picked)
  @pool.extend(@picked[..count], length, edit arrived.anchors, at => {
    (u64(arrived.earlier[at]) << 32) | u64(arrived.trails[at])
  })
}

// Moves the particles to an observation, where each has offspring or dies.
fn Cascade.advance(edit self, edit particles: Swarm, plan: Plan, step: Int, model: Model) {
  // The guesses together stand for all of those that the thread launched.
  launched_per_guess = F64(@guesses) / F64(particles.guesses)
  leg = model.leg(step)
  var average = RunningAverage.at(step)
  particles.advance(plan, (origins, edit moving) => {
    var guesses = Int(moving.size)
    if plan.bundle > 1 {
      guesses = moving.guesses()
      @largest_multiplicity = max(@largest_multiplicity, moving.largest_multiplicity())
    }

    weighed = @move(origins, edit moving, leg, model)
    arrivals = Totals {
      weight: weighed.weight,
      exponent: moving.exponent + weighed.exponent,
      guesses: F64(guesses) * launched_per_guess,
    }

    @branch(edit moving, arrivals, average.add(arrivals))
  })

  average.report()
}

// Moves a batch, and leaves the weights that it arrives with in `scores`.
fn Cascade.move(
  edit self,
  origins: [Place],
  edit moving: Batch,
  leg: Leg,
  model: Model,
) -> fate.Weighed {
  size = origins.size
  edit places = moving.places[..size]
  edit trails = moving.trails[..size]
  edit weights = moving.weights[..size]
  edit stuck = @picked[..size]
  ground = model.survey.terrain
  stuck_count = model.gait.wander(ground, origins, edit places, edit trails, edit stuck, edit @rng)
  for at in stuck[..stuck_count] { weights[at] = 0.0 }
  model.judge(leg, origins, places, edit weights, edit @scores[..size])
  fate.weigh(edit @scores[..size], moving.multiplicities[..size], weights)
}

// Lets a batch that has just moved multiply or die, given the totals that now include it.
fn Cascade.branch(edit self, edit arrived: Batch, arrivals: Totals, totals: Totals) {
  if arrivals.weight == 0.0 { return arrived.multiplicities.fill(0) }
  if (totals.magnitude() - @exponent).abs() > max_drift { @exponent = totals.magnitude() }
  arrived.exponent = @exponent
  fate.branch(
    @scores[..arrived.size],
    arrivals.weight,
    totals.average(arrivals.exponent),
    F32(totals.average(@exponent)),
    u32.wrap(@rng.next()),
    edit arrived.multiplicities[..arrived.size],
    edit arrived.weights[..arrived.size],
  )
}
