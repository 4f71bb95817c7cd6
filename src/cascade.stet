// One thread's part of the particle cascade.
//
// The thread has its own particles and its own share of the pool, and advances them a batch at a
// time. Each decides its fate the moment its batch reaches an observation, from the running average
// there, wherever the other threads have got to.
import random { Rng }
import ./average { RunningAverage, Totals }
import ./deck
import ./fate
import ./model { Leg, Model }
import ./pool { Pool, SlotCount }
import ./swarm { Multiplicity, Picks, Swarm }
import ./terrain { Place }

// A batch is small enough for the fastest cache.
const batch_size = deck.max_hand

// A thread's weights are F32s, in a unit that's kept within this many doublings of the average.
const max_drift = 16

// The particles leave room for this many steps, so that as the pool fills up they're thinned out
// gradually, and not all at once.
const steps_of_headroom = 16

// Routes only share and free whole stretches, so in a short survey the stretches are short too.
const least_stretches = 16

// What a thread is given to work with.
pub data Share { guesses: Multiplicity, slots: SlotCount }

// What a thread leaves. If its routes all died out, `ends` is empty and `last_step` says where.
// Weights are in units of e^log_unit, and each guess began with a weight of 1.
pub data Outcome {
  pool: Pool,
  ends: List<End>,
  log_unit: F64,
  last_step: Int,
  largest_multiplicity: Multiplicity,
}

pub data End { stretch: u32, place: Place, weight: F64 }

// The swarm's weights are in units of 2^exponent. The last three lists are for one batch.
type Cascade {
  guesses: Multiplicity,
  pool: Pool,
  rng: Rng,
  swarm: Swarm,
  exponent: Int = 0,
  largest_multiplicity: Multiplicity = 1,
  picks: Picks = Picks {},
  origins: List<Place> = List.filled(batch_size, Place { x: 0, y: 0 }),
  stuck: List<u32> = List.filled(batch_size, u32(0)),
  scores: List<F32> = List.filled(batch_size, F32(0)),
}

pub fn run(model: Model, share: Share, take rng: Rng) -> Outcome {
  require share.slots > model.survey.steps  // There has to be room for one whole route.

  var cascade = Cascade {
    guesses: share.guesses,
    pool: Pool(share.slots),
    rng,
    swarm: Swarm(model.survey.start, pool.root, u32(share.guesses)),
  }

  var step = 0, survivors = 1
  while step < model.survey.steps and survivors > 0 {
    length = stretch_length(step, model)
    max_moves = cascade.make_room(length, model.survey.steps - step)
    for moves in 1..=length {
      step += 1
      has_survivors = cascade.advance_to(step, max_moves, model)
      cascade.pool.set_aside(cascade.swarm.size() * moves)
      if not has_survivors { break }
    }

    survivors = cascade.record_survivors(length)
  }

  Outcome {
    ends: cascade.picks.sources[..survivors].map(at => {
      End {
        stretch: cascade.swarm.anchors[at],
        place: cascade.swarm.places[at],
        weight: cascade.swarm.whole_weight(at),
      }
    }),
    log_unit: F64(cascade.exponent) * F64(2).ln(),
    last_step: step,
    largest_multiplicity: cascade.largest_multiplicity,
    pool: take cascade.pool,
  }
}

// Returns how many moves are in the stretch that follows a step. The first has just one, since
// equal moves from one ancestor can only be told apart at a stretch's end, and support counts them.
fn stretch_length(step: Int, model: Model) -> u8 {
  if step == 0 { return 1 }
  steps = model.survey.steps
  u8(min(min(model.gait.moves_per_trail(), steps.ceil_div(least_stretches)), steps - step))
}

// Returns how many particles there's room to move. If there's none, every particle is folded into
// one, whose route is then all that's in the pool, and is too short to fill it.
fn Cascade.make_room(edit self, length: Int, steps_left: Int) -> Int {
  // Routes that part in a stretch each have all of it, and that takes the place of some headroom.
  max_moves = @pool.free_slots() / min(steps_left, steps_of_headroom - length / 2)
  if max_moves > 0 { return max_moves }
  _ = @swarm.regroup(1, edit @picks, edit @rng)
  @pool.keep_only(@swarm.anchors[0])
  1
}

// Adds the survivors' latest positions to the pool, and returns how many survivors there are.
fn Cascade.record_survivors(edit self, length: u8) -> Size {
  count = @swarm.pick_living(edit @picks.sources)
  @pool.extend(@picks.sources[..count], length, @swarm.trails, edit @swarm.anchors)
  count
}

// Moves the particles to an observation, where each has offspring or dies. Returns whether any
// live.
fn Cascade.advance_to(edit self, step: Int, max_moves: Int, model: Model) -> Bool {
  // The guesses together stand for all of those that the thread launched.
  launched_per_guess = F64(@guesses) / F64(@swarm.regroup(max_moves, edit @picks, edit @rng))
  leg = model.leg(step)
  last_exponent = @exponent
  var average = RunningAverage.at(step)
  for first in 0..@swarm.size() by batch_size {
    end = min(first + batch_size, @swarm.size())
    batch = swarm.census(@swarm.multiplicities[first..end])
    @largest_multiplicity = max(@largest_multiplicity, batch.largest_multiplicity)
    weighed = @move(first, end, leg, model)
    totals = average.add(Totals {
      weight: weighed.weight,
      exponent: last_exponent + weighed.exponent,
      guesses: F64(batch.guesses) * launched_per_guess,
    })

    if weighed.weight == 0.0 {
      @swarm.multiplicities[first..end].fill(0)
      continue
    }

    @keep_unit_near(totals.magnitude(), first)
    fate.branch(
      @scores[..end - first],
      weighed.weight,
      totals.average(last_exponent + weighed.exponent),
      F32(totals.average(@exponent)),
      u32.wrap(@rng.next()),
      edit @swarm.multiplicities[first..end],
      edit @swarm.weights[first..end],
    )
  }

  average.report()
  @swarm.multiplicities.any(multiplicity => multiplicity > 0)
}

// Moves a batch, and leaves the weights that it arrives with in `scores`.
fn Cascade.move(edit self, first: Size, end: Size, leg: Leg, model: Model) -> fate.Weighed {
  edit places = @swarm.places[first..end]
  edit trails = @swarm.trails[first..end]
  edit weights = @swarm.weights[first..end]
  edit origins = @origins[..end - first]
  edit scores = @scores[..end - first]
  origins.copy_from(places)
  edit stuck = @stuck[..end - first]
  stuck_count = model.gait.wander(
    model.survey.terrain,
    origins,
    edit places,
    edit trails,
    edit stuck,
    edit @rng,
  )
  for at in stuck[..stuck_count] { weights[at] = 0.0 }
  model.judge(leg, origins, places, edit weights, edit scores)
  fate.weigh(edit scores, @swarm.multiplicities[first..end], weights)
}

// Changes the unit of the weights that have arrived, if the average has drifted far from it.
fn Cascade.keep_unit_near(edit self, magnitude: Int, arrived: Size) {
  if (magnitude - @exponent).abs() <= max_drift { return }
  for edit weight in @swarm.weights[..arrived] { weight = weight.ldexp(@exponent - magnitude) }
  @exponent = magnitude
}
