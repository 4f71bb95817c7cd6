// One thread's part of the particle cascade.
//
// The thread has its own particles and its own share of the pool, and advances them a batch at a
// time. Each decides its fate the moment its batch reaches an observation, from the running average
// there, wherever the other threads have got to.
part proofs/cascade

import random { Rng }
import ./average { Averages, RunningAverage, Totals }
import ./batch { Batch, Walker }
import ./fate
import ./model { Model }
import ./pool { Pool, SlotCount }
import ./promises { Promises }
import ./route_spec { Progress }
import ./swarm { Multiplicity, Plan, Swarm }
import ./terrain { Place }

// A thread's weights are F32s, in a unit that's kept within this many doublings of the average.
const max_drift = 16

// The particles leave room for this many steps, so that as the pool fills up they're thinned out
// gradually, and not all at once.
const steps_of_headroom = 16

// Routes only share and free whole stretches, so in a short survey the stretches are short too.
const least_stretches = 16

// What a thread is given to work with.
pub data Share { guesses: Multiplicity, slots: SlotCount }

// What a thread leaves. If its routes all died out, `ends` is empty and `last_step` says where.
// Weights are in units of e^log_unit, and each guess began with a weight of 1.
pub data Outcome {
  pool: Pool,
  ends: List<End>,
  log_unit: F64,
  last_step: Int,
  largest_multiplicity: Multiplicity,
}

pub data End { stretch: u32, place: Place, weight: F64 }

// Whether the pool has this route, and it reads back as a permitted move for every step.
pub spec fn End.is_reached(self, model: Model, routes: Pool) -> Bool {
  moves = route_spec.moves_to(model.gait, routes.stretches, @stretch)
  routes.ends.has(@stretch)
    and moves.size == model.survey.steps
    and route_spec.is_walk(model, moves, @place)
}

// What's true between stretches, when the particles' whole routes are in the pool.
spec fn is_recorded(routes: Pool, particles: Swarm, step: Int, model: Model) -> Bool {
  routes.is_at_rest()
    and routes.limit > model.survey.steps
    and (particles.guesses == 0 or routes.lengths.sum() == step + 1)
    and route_spec.are_on_course(model, routes.stretches, routes.ends, particles.batches, Progress {
      steps: step,
    })
}

// Weights that arrive are put in units of 2^exponent.
type Cascade {
  guesses: Multiplicity,
  pool: Pool,
  promises: Promises,
  needs_heirs: Bool,  // Whether a batch is kept from dying out by chance
  exponent: Int = 0,
  largest_multiplicity: Multiplicity = 1,
  scores: [F32; batch.capacity] = [0.0; batch.capacity],
}

// It can use no port but the averages, so it has no task, queue or timer to wait for.
pub fn run(model: Model, share: Share, seeded: Rng) -> Outcome uses Averages {
  require share.slots > model.survey.steps  // There has to be room for one whole route.
  claim result.pool.limit == share.slots
  claim every end in result.ends { end.is_reached(model, result.pool) }
  claim result.pool.next_ends.is_empty() and every anchor in result.pool.ends {
    any end in result.ends { end.stretch == anchor }
  }

  var cascade = Cascade {
    guesses: share.guesses,
    pool: Pool(share.slots),
    promises: Promises(model.outlook),
    needs_heirs: model.fits_any_route,
  }

  var rng = seeded
  var particles = Swarm(model.survey.start, pool.root, u32(share.guesses)), step = 0
  prove swarm.has_anchor(particles.batches, pool.root)
  while step < model.survey.steps and particles.guesses > 0 {
    invariant 0 <= step <= model.survey.steps and cascade.pool.limit == share.slots
    invariant is_recorded(cascade.pool, particles, step, model)
    invariant every anchor in cascade.pool.ends { swarm.has_anchor(particles.batches, anchor) }

    step = cascade.run_stretch(edit particles, step, model, edit rng)
  }

  // Guesses that have died out still count in the averages, so other threads make up their number.
  for later in step + 1..=model.survey.steps {
    _ = Averages.report(later, Totals { guesses: F64(share.guesses) })
  }

  ends = ends_of(particles)
  proof swarm.living_have_guesses(particles)
  prove every end in ends { end.is_reached(model, cascade.pool) } by {
    prove every walker: Walker {
      if swarm.carries(particles.batches, walker)
          and end.stretch == walker.anchor
          and end.place == walker.place {
        end.is_reached(model, cascade.pool)
      }
    } by {
      unfold route_spec.is_on_course(
        model,
        cascade.pool.stretches,
        cascade.pool.ends,
        walker,
        Progress { steps: step },
      )
    }
  }

  Outcome {
    ends,
    log_unit: F64(particles.batches[0].exponent) * F64(2).ln(),
    last_step: step,
    largest_multiplicity: cascade.largest_multiplicity,
    pool: take cascade.pool,
  }
}

fn ends_of(particles: Swarm) -> List<End> {
  claim every end in result { end.is_of(particles) }
  claim every each in particles.batches { has_end(result, each, each.size) }

  var ends = List<End>()
  ends.reserve_exact(particles.batches.sum(each => Int(each.size)))
  for index, each in particles.batches {
    invariant every end in ends { end.is_of(particles) }

    spec earlier = ends
    for at in 0..each.size {
      invariant has_end(ends, each, at) and earlier.is_prefix_of(ends)

      if each.multiplicities[at] == 0 { continue }
      proof swarm.is_carried(particles.batches, index, at)
      ends.push(End {
        stretch: each.anchors[at],
        place: each.places[at],
        weight: each.whole_weight(at),
      })
    }
  }

  ends
}

// Advances the particles by a stretch, and adds it to the survivors' routes. Returns the step that
// they reached, or else the one where the last of them died.
fn Cascade.run_stretch(
  edit self,
  edit particles: Swarm,
  start: Int,
  model: Model,
  edit rng: Rng,
) -> Int {
  proved require 0 <= start < model.survey.steps, particles.guesses > 0
  proved require is_recorded(@pool, particles, start, model)
  claim start < result <= model.survey.steps and is_recorded(@pool, particles, result, model)
  claim every anchor in @pool.ends { swarm.has_anchor(particles.batches, anchor) }

  length = stretch_length(start, model)
  max_moves = @make_room(edit particles, length, start, model, edit rng)
  var step = start
  spec var progress = Progress { steps: start }
  spec routes = @pool
  spec shifted = length - model.gait.moves_per_trail()
  while step < start + length and particles.guesses > 0 {
    invariant progress.steps == step and progress.earlier + progress.recent == step - start
    invariant progress.earlier == if 0 <= shifted < step - start { shifted } else { 0 }
    invariant if step == start {
      particles.guesses > 0
    } else {
      swarm.particle_count(particles.batches) <= max_moves
    }

    if start + length - step == model.gait.moves_per_trail() {
      spec before = particles.batches
      particles.shift_trails()
      proof route_spec.shifting_keeps_course(
        model, routes.stretches, routes.ends, before, particles.batches, progress,
      )
      spec progress = Progress { steps: step, earlier: progress.recent }
    }

    step += 1
    plan = particles.make_room(max_moves, edit rng)
    @pool.set_aside(plan.moves * (step - start))
    spec parents = particles.batches
    @advance(edit particles, plan, step, model, edit rng)
    proof route_spec.moving_keeps_course(
      model, routes.stretches, routes.ends, parents, particles.batches, progress,
    )
    spec progress = Progress { ..progress, steps: step, recent: progress.recent + 1 }
  }

  spec (was, arrived) = (@pool, particles.batches)
  particles.record(edit @pool, length)
  proof swarm.living_have_guesses(particles)
  proof if particles.guesses > 0 {
    route_spec.recording_keeps_course(
      model, was, @pool, arrived, particles.batches, progress, length,
    )
  }

  step
}

// Returns how many moves are in the stretch that follows a step. The first has just one, since
// equal moves from one ancestor can only be told apart at a stretch's end, and support counts them.
fn stretch_length(step: Int, model: Model) -> u8 {
  proved require 0 <= step < model.survey.steps
  claim 1 <= result <= min(2 * model.gait.moves_per_trail(), model.survey.steps - step)

  if step == 0 { return 1 }
  steps = model.survey.steps
  u8(min(min(2 * model.gait.moves_per_trail(), steps.ceil_div(least_stretches)), steps - step))
}

// Returns how many particles there's room to move. If there's none, every particle is folded into
// one, whose route is then all that's in the pool, and is too short to fill it.
fn Cascade.make_room(
  edit self,
  edit particles: Swarm,
  length: Int,
  step: Int,
  model: Model,
  edit rng: Rng,
) -> Int {
  proved require 1 <= length <= min(8, model.survey.steps - step), particles.guesses > 0
  proved require is_recorded(@pool, particles, step, model)
  claim result >= 1 and result * length <= @pool.free_slots()
  claim particles.guesses == old particles.guesses and is_recorded(@pool, particles, step, model)

  // Routes that part in a stretch each have all of it, and that takes the place of some headroom.
  headroom = min(model.survey.steps - step, steps_of_headroom - length / 2)
  max_moves = @pool.free_slots() / headroom
  if max_moves > 0 { return max_moves }
  plan = particles.make_room(1, edit rng)
  anchor = ends_of(particles)[0].stretch
  proof swarm.one_move_is_one_particle(particles, plan)
  prove any walker: Walker {
    swarm.carries(particles.batches, walker) and walker.anchor == anchor
  }

  @pool.keep_only(anchor)
  prove every walker: Walker {
    if swarm.carries(particles.batches, walker) {
      route_spec.is_on_course(model, @pool.stretches, @pool.ends, walker, Progress { steps: step })
    }
  }

  1
}

// Moves the particles to an observation, where each has offspring or dies.
fn Cascade.advance(
  edit self,
  edit particles: Swarm,
  plan: Plan,
  step: Int,
  model: Model,
  edit rng: Rng,
) {
  proved require particles.can_follow(plan)
  claim swarm.particle_count(particles.batches) == plan.moves
  claim every walker: Walker {
    if swarm.carries(particles.batches, walker) {
      swarm.follows(old particles.batches, model.gait, model.survey.terrain, walker)
    }
  }

  // The guesses together stand for all of those that the thread launched.
  launched_per_guess = F64(@guesses) / F64(particles.guesses)
  observation = model.observation(step)
  @promises.go_to(step, model.outlook, model.survey)
  var average = RunningAverage.at(step)
  _ = particles.advance(
    plan,
    model.gait,
    model.survey.terrain,
    edit rng,
    (guesses, edit moved, edit draws) => {
      if plan.bundle > 1 {
        @largest_multiplicity = max(@largest_multiplicity, moved.largest_multiplicity())
      }

      size = moved.size
      edit scores = @scores[..size]
      model.judge(
        observation,
        @promises,
        moved.places[..size],
        edit moved.log_promises[..size],
        edit moved.weights[..size],
        edit scores,
      )
      arrivals = weigh(moved, edit scores, F64(guesses) * launched_per_guess)
      @branch(edit moved, arrivals, average.add(arrivals), edit draws)
    },
  )

  average.report()
}

// Replaces a batch's scores with the weights that it arrives with, and returns their total. The
// batch stands for this many of the guesses that were launched.
fn weigh(moved: Batch, edit scores: [F32], guesses: F64) -> Totals {
  weighed = fate.weigh(edit scores, moved.multiplicities[..moved.size], moved.weights[..moved.size])
  Totals { weight: weighed.weight, exponent: moved.exponent + weighed.exponent, guesses }
}

// Lets a batch that has just moved multiply or die, given the totals that now include it. Its
// weights are in `scores`.
fn Cascade.branch(edit self, edit arrived: Batch, arrivals: Totals, totals: Totals, edit rng: Rng) {
  if arrivals.weight == 0.0 { return arrived.multiplicities.fill(0) }
  if (totals.magnitude() - @exponent).abs() > max_drift { @exponent = totals.magnitude() }
  arrived.exponent = @exponent
  weights = @scores[..arrived.size]
  (average, unit) = (totals.average(arrivals.exponent), totals.average(@exponent))
  heir = if @needs_heirs {
    fate.heir(weights, arrivals.weight, average, arrived.multiplicities[..arrived.size])
  } else {
    none
  }

  fate.branch(
    weights,
    arrivals.weight,
    average,
    F32(unit),
    u32.wrap(rng.next()),
    edit arrived.multiplicities[..arrived.size],
    edit arrived.weights[..arrived.size],
  )
  if heir is some(spared) {
    arrived.multiplicities[spared.at] = 1
    arrived.weights[spared.at] = F32(spared.ratio * unit)
  }
}
