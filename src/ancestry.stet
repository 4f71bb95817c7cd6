// Follows the surviving routes back from their ends to the start. It reads each ancestor once,
// however many routes share it.
part proofs/ancestry

import parallel
import ./cascade { End, Outcome }
import ./gait { Gait }
import ./pool { Pool, Stretch }
import ./route_spec
import ./terrain { Offset, Place }

// The routes are followed for as many steps as have about this many sightings, and those are then
// put to use before any more are read.
const sightings_per_round = 32_768

// A position that surviving routes share, and their part of the whole weight.
pub data Sighting { place: Place, chance: F32 }

// One thread's routes, cut back to the stretches at some `depth` of its pool, less `undone` moves.
// `ends` has each different position there, and `seen` has the sightings at each step of this
// round.
type Tracer {
  pool: read Pool,
  ends: List<End>,
  depth: Int,
  undone: Int = 0,
  seen: List<Sighting> = [],
  bounds: List<Size> = [],
}

// Calls `study` on each step and its sightings, on all cores, and then `visit` with the step and
// the result, from the last step back to the start. Some route has to have survived.
pub fn study_each_step<R: Owned>(
  outcomes: [Outcome],
  gait: Gait,
  study: pure fn(Int, [Sighting]) -> R,
  visit: fn(Int, R),
) {
  var steps_left = 1 + (outcomes.map(outcome => outcome.last_step).max() else panic("a thread ran"))
  var tracers = tracers_of(outcomes)
  while steps_left > 0 {
    steps = min(sightings_per_round.ceil_div(tracers.sum(tracer => tracer.ends.size)), steps_left)
    tracers.parallel_each((_, edit tracer) => tracer.go_back(steps, gait))
    results = parallel.filled_by(steps, back => {
      var sightings = List<Sighting>()
      sightings.reserve_exact(tracers.sum(tracer => tracer.seen_at(back).size))
      for tracer in tracers { sightings.extend(tracer.seen_at(back)) }
      study(steps_left - 1 - back, sightings)
    })

    for result in results {
      steps_left -= 1
      visit(steps_left, result)
    }
  }
}

// Their weights add up to 1 over all the threads.
fn tracers_of(outcomes: [Outcome]) -> List<Tracer> {
  survivors =
    outcomes.filter_map(outcome => if outcome.ends.is_empty() { none } else { outcome.log_unit })
  log_unit = survivors.max_by(unit => unit) else panic("some route has survived")
  var tracers = List<Tracer>()
  for outcome in outcomes {
    unit = (outcome.log_unit - log_unit).exp()
    ends = outcome.ends.map(end => End { ..end, weight: end.weight * unit })
    tracers.push(Tracer { ends, depth: outcome.pool.lengths.size - 1, pool: outcome.pool })
  }

  total = tracers.sum(tracer => tracer.ends.sum(end => end.weight))
  for edit tracer in tracers {
    for edit end in tracer.ends { end.weight /= total }
  }

  tracers
}

fn Tracer.seen_at(self, back: Int) -> [Sighting] { @seen[@bounds[back]..@bounds[back + 1]] }

fn Tracer.go_back(edit self, steps: Int, gait: Gait) {
  @seen.clear()
  @bounds = [0]
  for _ in 0..steps {
    @seen.grow_by(@ends.size, Sighting { place: Place { x: 0, y: 0 }, chance: 0.0 })
    @bounds.push(@seen.size)
    if @ends.is_empty() { continue }
    sight(@ends, edit @seen.last_items(@ends.size))
    @step_back(gait)
  }
}

// Whether the ends are all in stretches that the pool holds at this depth.
spec fn Tracer.is_level(self) -> Bool {
  0 <= @depth < @pool.lengths.size
    and 0 <= @undone < @pool.lengths[@depth]
    and every end in @ends { @pool.holds_at(end.stretch, @depth) }
}

// Returns the moves of a route that haven't been undone.
spec fn Tracer.moves_left(self, gait: Gait, end: End) -> List<Offset> {
  moves = route_spec.moves_to(gait, @pool.stretches, end.stretch)
  moves[..(moves.size - @undone).clamp(0, moves.size)]
}

// Takes each route back by its own last move, and loses none.
fn Tracer.step_back(edit self, gait: Gait) {
  spec was = old self
  spec can_go = was.is_level() and was.depth > 0
  claim if can_go { @is_level() }
  claim if can_go {
    every end in @ends {
      any later in was.ends {
        was.moves_left(gait, later).last() is some(last)
          and end.place == later.place.minus(last)
          and was.moves_left(gait, later) == @moves_left(gait, end) + [last]
      }
    }
  }

  claim if can_go {
    every later in was.ends {
      any end in @ends {
        was.moves_left(gait, later).last() is some(last)
          and was.moves_left(gait, later) == @moves_left(gait, end) + [last]
      }
    }
  }

  @ends.truncate(undo_move(edit @ends, @undone, @pool.stretches, gait))
  spec undone = @ends
  @undone += 1
  if @undone >= @pool.lengths[@depth] {
    for edit end in @ends { end.stretch = @pool.stretches[end.stretch].parent }
    (@depth, @undone) = (@depth - 1, 0)
  }

  proof if can_go {
    prove every later in was.ends {
      was.moves_left(gait, later)
        == was.moves_before(gait, later.stretch) + [was.next_move(gait, later.stretch)]
    } by {
      last_move_is_next(was, gait, later)
    }

    prove every at, end in @ends {
      @pool.holds_at(end.stretch, @depth)
        and @moves_left(gait, end) == was.moves_before(gait, undone[at].stretch)
    } by {
      pool.route_has_parent(@pool, undone[at].stretch, was.depth)
    }
  }
}

fn sight(ends: [End], edit sightings: [Sighting]) {
  for at, end in ends {
    sightings[at] = Sighting { place: end.place, chance: F32(end.weight) }
  }
}

// Undoes one more move of each stretch, and returns how many different positions that leaves. Those
// that have the same past become one, with the weight of them all. They're side by side, since a
// swarm keeps relatives together.
fn undo_move(edit ends: [End], undone: Int, stretches: [Stretch], gait: Gait) -> Size {
  claim result <= ends.size and are_undone(ends[..result], old ends, undone, stretches, gait)

  shift = undone * gait.bits_per_move()
  var count: Size = 0, last_parent = -1, last_trail: u64 = 0
  for at in 0..ends.size {
    invariant count <= at
      and every later in at..ends.size { identical(ends[later], (old ends)[later]) }
    invariant are_undone(ends[..count], (old ends)[..at], undone, stretches, gait)
    invariant if count == 0 {
      last_parent == -1
    } else {
      past_of(stretches, ends[count - 1].stretch, undone + 1, gait) == (last_parent, last_trail)
    }

    if ends.get(at + pool.prefetch_distance) is some(later) { stretches.prefetch(later.stretch) }
    var end = ends[at]
    stretch = stretches[end.stretch]
    var trail = stretch.trail >> shift
    gait.step_back(edit end.place, edit trail)
    proof shifts_add(stretch.trail, undone, gait)
    if (Int(stretch.parent) == last_parent) & (trail == last_trail) {
      ends[count - 1].weight += end.weight
    } else {
      ends[count] = end
      count += 1
      (last_parent, last_trail) = (stretch.parent, trail)
    }
  }

  count
}
