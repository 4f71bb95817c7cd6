// One thread's part of the particle cascade.
//
// The thread has its own particles and its own share of the pool, and advances them a batch at a
// time. Each decides its fate the moment its batch reaches an observation, from the running average
// there, wherever the other threads have got to.
import random { Rng }
import ./average { Averages, RunningAverage, Totals }
import ./batch { Batch }
import ./fate
import ./model { Leg, Model }
import ./pool { Pool, SlotCount }
import ./swarm { Multiplicity, Plan, Swarm }
import ./terrain { Place }

// A thread's weights are F32s, in a unit that's kept within this many doublings of the average.
const max_drift = 16

// The particles leave room for this many steps, so that as the pool fills up they're thinned out
// gradually, and not all at once.
const steps_of_headroom = 16

// Routes only share and free whole stretches, so in a short survey the stretches are short too.
const least_stretches = 16

// What a thread is given to work with.
pub data Share { guesses: Multiplicity, slots: SlotCount }

// What a thread leaves. If its routes all died out, `ends` is empty and `last_step` says where.
// Weights are in units of e^log_unit, and each guess began with a weight of 1.
pub data Outcome {
  pool: Pool,
  ends: List<End>,
  log_unit: F64,
  last_step: Int,
  largest_multiplicity: Multiplicity,
}

pub data End { stretch: u32, place: Place, weight: F64 }

// Weights that arrive are put in units of 2^exponent. `scores` is for one batch.
type Cascade {
  guesses: Multiplicity,
  pool: Pool,
  exponent: Int = 0,
  largest_multiplicity: Multiplicity = 1,
  scores: List<F32> = List.filled(batch.capacity, F32(0)),
}

// It can use no port but the averages, so it has no task, queue or timer to wait for.
pub fn run(model: Model, share: Share, seeded: Rng) -> Outcome uses Averages {
  require share.slots > model.survey.steps  // There has to be room for one whole route.

  var cascade = Cascade { guesses: share.guesses, pool: Pool(share.slots) }, rng = seeded
  var particles = Swarm(model.survey.start, pool.root, u32(share.guesses)), step = 0
  while step < model.survey.steps and particles.guesses > 0 {
    step = cascade.run_stretch(edit particles, step, model, edit rng)
  }

  // Guesses that have died out still count in the averages, so other threads make up their number.
  for later in step + 1..=model.survey.steps {
    _ = Averages.report(later, Totals { guesses: F64(share.guesses) })
  }

  Outcome {
    ends: ends_of(particles),
    log_unit: F64(particles.batches[0].exponent) * F64(2).ln(),
    last_step: step,
    largest_multiplicity: cascade.largest_multiplicity,
    pool: take cascade.pool,
  }
}

fn ends_of(particles: Swarm) -> List<End> {
  var ends = List<End>()
  ends.reserve_exact(particles.batches.sum(each => Int(each.size)))
  for each in particles.batches {
    for at in 0..each.size {
      if each.multiplicities[at] == 0 { continue }
      ends.push(End {
        stretch: each.anchors[at],
        place: each.places[at],
        weight: each.whole_weight(at),
      })
    }
  }

  ends
}

// Advances the particles by a stretch, and adds it to the survivors' routes. Returns the step that
// they reached, or else the one where the last of them died.
fn Cascade.run_stretch(
  edit self,
  edit particles: Swarm,
  start: Int,
  model: Model,
  edit rng: Rng,
) -> Int {
  length = stretch_length(start, model)
  max_moves = @make_room(edit particles, length, model.survey.steps - start, edit rng)
  var step = start
  while step < start + length and particles.guesses > 0 {
    if start + length - step == model.gait.moves_per_trail() { particles.shift_trails() }

    step += 1
    plan = particles.make_room(max_moves, edit rng)
    @pool.set_aside(plan.moves * (step - start))
    @advance(edit particles, plan, step, model, edit rng)
  }

  particles.record(edit @pool, length)
  step
}

// Returns how many moves are in the stretch that follows a step. The first has just one, since
// equal moves from one ancestor can only be told apart at a stretch's end, and support counts them.
fn stretch_length(step: Int, model: Model) -> u8 {
  if step == 0 { return 1 }
  steps = model.survey.steps
  u8(min(min(2 * model.gait.moves_per_trail(), steps.ceil_div(least_stretches)), steps - step))
}

// Returns how many particles there's room to move. If there's none, every particle is folded into
// one, whose route is then all that's in the pool, and is too short to fill it.
fn Cascade.make_room(
  edit self,
  edit particles: Swarm,
  length: Int,
  steps_left: Int,
  edit rng: Rng,
) -> Int {
  // Routes that part in a stretch each have all of it, and that takes the place of some headroom.
  max_moves = @pool.free_slots() / min(steps_left, steps_of_headroom - length / 2)
  if max_moves > 0 { return max_moves }
  _ = particles.make_room(1, edit rng)
  @pool.keep_only(ends_of(particles)[0].stretch)
  1
}

// Moves the particles to an observation, where each has offspring or dies.
fn Cascade.advance(
  edit self,
  edit particles: Swarm,
  plan: Plan,
  step: Int,
  model: Model,
  edit rng: Rng,
) {
  proved require particles.can_follow(plan)

  // The guesses together stand for all of those that the thread launched.
  launched_per_guess = F64(@guesses) / F64(particles.guesses)
  leg = model.leg(step)
  var average = RunningAverage.at(step)
  _ = particles.advance(
    plan,
    model.gait,
    model.survey.terrain,
    edit rng,
    (arrival, edit moved, edit draws) => {
      if plan.bundle > 1 {
        @largest_multiplicity = max(@largest_multiplicity, moved.largest_multiplicity())
      }

      weighed = @weigh(arrival.origins, edit moved, leg, model)
      arrivals = Totals {
        weight: weighed.weight,
        exponent: moved.exponent + weighed.exponent,
        guesses: F64(arrival.guesses) * launched_per_guess,
      }

      @branch(edit moved, arrivals, average.add(arrivals), edit draws)
    },
  )

  average.report()
}

// Leaves the weights that a batch arrives with in `scores`.
fn Cascade.weigh(
  edit self,
  origins: [Place],
  edit moved: Batch,
  leg: Leg,
  model: Model,
) -> fate.Weighed {
  size = origins.size
  model.judge(leg, origins, moved.places[..size], edit moved.weights[..size], edit @scores[..size])
  fate.weigh(edit @scores[..size], moved.multiplicities[..size], moved.weights[..size])
}

// Lets a batch that has just moved multiply or die, given the totals that now include it.
fn Cascade.branch(edit self, edit arrived: Batch, arrivals: Totals, totals: Totals, edit rng: Rng) {
  if arrivals.weight == 0.0 { return arrived.multiplicities.fill(0) }
  if (totals.magnitude() - @exponent).abs() > max_drift { @exponent = totals.magnitude() }
  arrived.exponent = @exponent
  fate.branch(
    @scores[..arrived.size],
    arrivals.weight,
    totals.average(arrivals.exponent),
    F32(totals.average(@exponent)),
    u32.wrap(rng.next()),
    edit arrived.multiplicities[..arrived.size],
    edit arrived.weights[..arrived.size],
  )
}
