// What a particle's route is, for claims. A route is stored backward from the particle's place, as
// moves in its trails and in the pool. None of this runs: `--route` is worked out in closest.stet.
part proofs/route_spec

import ./batch { Batch, Walker }
import ./gait { Gait }
import ./model { Model }
import ./pool { Run, Stretch }
import ./swarm
import ./terrain { Offset, Place }

// Returns a trail's last few moves, in the order that they were made.
pub spec fn moves_in(gait: Gait, trail: u64, count: Int) -> List<Offset> {
  decreases count
  claim result.size == max(count, 0)

  if count <= 0 { return [] }
  moves_in(gait, trail >> gait.bits_per_move(), count - 1) + [gait.last_move(trail)]
}

pub spec fn moves_of(gait: Gait, runs: [Run]) -> List<Offset> {
  last = runs.last() else return []
  moves_of(gait, runs[..runs.size - 1]) + moves_in(gait, last.trail, last.length)
}

// Returns the moves that the pool has for the route that ends at an anchor.
pub spec fn moves_to(gait: Gait, stretches: [Stretch], anchor: u32) -> List<Offset> {
  moves_of(gait, pool.route_to(stretches, anchor))
}

// Whether undoing these moves leads from a place back to the start, and each of them is permitted.
pub spec fn is_walk(model: Model, moves: [Offset], to: Place) -> Bool {
  last = moves.last() else return to == model.survey.start
  from = to.minus(last)
  model.gait.permits(model.survey.terrain, from, to)
    and is_walk(model, moves[..moves.size - 1], from)
}

// Returns where a route is at each step from 0, given its moves and the place that they lead to.
pub spec fn places_along(moves: [Offset], to: Place) -> List<Place> {
  claim result.size == moves.size + 1 and result[moves.size] == to

  last = moves.last() else return [to]
  places_along(moves[..moves.size - 1], to.minus(last)) + [to]
}

// Whether these places, one for each step, begin at the start and are joined by permitted moves.
pub spec fn is_walkable(model: Model, places: [Place]) -> Bool {
  places.first() == model.survey.start and every step in 1..places.size {
    model.gait.permits(model.survey.terrain, places[step - 1], places[step])
  }
}

// The particles have made `steps` moves. The last are `recent` ones in their trails, and before
// those some `earlier` ones, and the rest are in the pool.
pub spec data Progress { steps: Int, earlier: Int = 0, recent: Int = 0 }

pub spec fn moves_by(
  gait: Gait,
  stretches: [Stretch],
  walker: Walker,
  progress: Progress,
) -> List<Offset> {
  moves_to(gait, stretches, walker.anchor)
    + moves_in(gait, walker.earlier, progress.earlier)
    + moves_in(gait, walker.trail, progress.recent)
}

// Whether a particle's anchor is one of the pool's `ends`, and its route reads back as a walk.
pub spec fn is_on_course(
  model: Model,
  stretches: [Stretch],
  ends: [u32],
  walker: Walker,
  progress: Progress,
) -> Bool {
  opaque
  moves = moves_by(model.gait, stretches, walker, progress)
  ends.has(walker.anchor) and moves.size == progress.steps and is_walk(model, moves, walker.place)
}

pub spec fn are_on_course(
  model: Model,
  stretches: [Stretch],
  ends: [u32],
  batches: [Box<Batch>],
  progress: Progress,
) -> Bool {
  every walker: Walker {
    if swarm.carries(batches, walker) {
      ends.has(walker.anchor) and is_on_course(model, stretches, ends, walker, progress)
    }
  }
}

// The next two lemmas say that the moves that are read back are the ones that were made. A step
// adds its own move to a trail, and keeps the others.
pub proof fn step_is_read_back(
  gait: Gait,
  ground: terrain.Terrain,
  from: Place,
  before: u32,
  to: Place,
  trail: u32,
  count: Int,
) {
  require gait.is_step(ground, from, before, to, trail), 0 <= count < gait.moves_per_trail()
  claim moves_in(gait, trail, count + 1)
    == moves_in(gait, before, count) + [Offset { x: to.x -% from.x, y: to.y -% from.y }]

  unfold gait.is_step(ground, from, before, to, trail)
}

// Joining two trails keeps the moves of both.
pub proof fn trails_are_read_back(gait: Gait, earlier: u32, trail: u32, before: Int, recent: Int) {
  require 0 <= before <= gait.moves_per_trail(), 0 <= recent <= gait.moves_per_trail()
  require before == 0 or recent == gait.moves_per_trail()

  spec both = (u64(earlier) << 32) | u64(trail)
  claim moves_in(gait, both, before + recent)
    == moves_in(gait, earlier, before) + moves_in(gait, trail, recent)

  only_low_bits_matter(gait, both, trail, recent)
  if before > 0 { moves_split(gait, both, before, recent) }
}
