// The lemmas for swarm.stet, and the terms that only its proofs use.
part of swarm

spec fn is_small(batches: [Box<Batch>], seat: Seat, bundle: Int) -> Bool {
  0 < guesses_at(batches, seat) < bundle
}

// Whether the particles are as they were, but for their weights and the guesses of the living.
spec fn has_same_routes(batches: [Box<Batch>], before: [Box<Batch>]) -> Bool {
  batches.size == before.size and every index, each in batches {
    each.size == before[index].size and every at in 0..each.size {
      each.walker(at) == before[index].walker(at)
        and (before[index].is_alive(at) or not each.is_alive(at))
    }
  }
}

spec fn turn_of(index: Int, start: Int, size: Int) -> Int {
  if index >= start { index - start } else { index + size - start }
}

// Returns what a bundle has of its route, while its place is still packed.
spec fn at_origin(young: Batch, packed: [u32; batch.room], at: Int) -> Walker {
  require 0 <= at < batch.room

  Walker { ..young.walker(at), place: terrain.unpacked(packed[at]) }
}

spec fn are_bundles_of(parents: [Box<Batch>], young: Batch, packed: [u32; batch.room]) -> Bool {
  every at in 0..young.size { carries(parents, at_origin(young, packed, at)) }
}

// Whether every particle has made its move, including any that then died.
pub spec fn all_follow(
  parents: [Box<Batch>],
  gait: Gait,
  ground: Terrain,
  moved: [Box<Batch>],
) -> Bool {
  every each in moved {
    every at in 0..each.size { follows(parents, gait, ground, each.walker(at)) }
  }
}

pub proof fn is_carried(batches: [Box<Batch>], index: Int, at: Int) {
  require 0 <= index < batches.size, batches[index].is_alive(at)
  claim carries(batches, batches[index].walker(at))
}

// With at most one small particle, the other moves each have a whole bundle.
proof fn few_are_small(batches: [Box<Batch>], bundle: Int, waiting: Seat?) {
  require bundle >= 1,
    every seat: Seat {
      if is_small(batches, seat, bundle) { waiting == seat }
    }

  require batches.size <= 1 << 56
  claim (move_count(batches, bundle) - 1) * bundle < guess_count(batches)

  batches_fill_bundles(batches, bundle, waiting, batches.size)
}

proof fn batches_fill_bundles(batches: [Box<Batch>], bundle: Int, waiting: Seat?, done: Int) {
  require bundle >= 1,
    every seat: Seat {
      if is_small(batches, seat, bundle) { waiting == seat }
    }

  require 0 <= done <= batches.size <= 1 << 56
  decreases done
  claim move_count(batches[..done], bundle) * bundle
    <= guess_count(batches[..done])
      + if waiting is some(seat) and seat.batch < done { bundle - 1 } else { 0 }

  if done > 0 {
    batches_fill_bundles(batches, bundle, waiting, done - 1)
    last = batches[done - 1]
    small = if waiting is some(seat) and seat.batch == done - 1 { Int(seat.at) } else { -1 }
    prove every at in 0..last.size {
      at == small or not (0 < last.multiplicities[at] < bundle)
    } by {
      prove if 0 < last.multiplicities[at] < bundle {
        is_small(batches, Seat { batch: done - 1, at: u32(at) }, bundle)
      }
    }

    guesses_fill_bundles(last.multiplicities[..last.size], bundle, small)
  }
}

proof fn guesses_fill_bundles(multiplicities: [u32], bundle: Int, small: Int) {
  require bundle >= 1,
    every at, guesses in multiplicities { at == small or not (0 < guesses < bundle) }
  decreases multiplicities.size
  claim multiplicities.sum(guesses => brood.bundle_count(guesses, bundle)) * bundle
    <= multiplicities.sum() + if 0 <= small < multiplicities.size { bundle - 1 } else { 0 }

  if multiplicities.last() is some(last) {
    guesses_fill_bundles(multiplicities[..multiplicities.size - 1], bundle, small)
  }
}

// Whether each living particle has a new anchor, whose route has its latest moves.
spec fn is_anchored(
  arrived: Batch,
  was: Batch,
  routes: Pool,
  before: [Stretch],
  length: u8,
) -> Bool {
  arrived.size == was.size
    and arrived.multiplicities == was.multiplicities
    and arrived.places == was.places
    and every at in 0..arrived.size {
      if arrived.is_alive(at) {
        routes.next_ends.has(arrived.anchors[at])
          and pool.route_to(routes.stretches, arrived.anchors[at])
            == pool.route_to(before, was.anchors[at])
              + [Run { trail: gait.joined(was.earlier[at], was.trails[at]), length }]
      }
    }
}

pub proof fn living_have_guesses(particles: Swarm) {
  claim every walker: Walker {
    if carries(particles.batches, walker) { particles.guesses > 0 }
  }
}

pub proof fn one_move_is_one_particle(particles: Swarm, plan: Plan) {
  require particles.can_follow(plan), plan.moves <= 1
  claim every a: Walker {
    every b: Walker {
      if carries(particles.batches, a) and carries(particles.batches, b) { a == b }
    }
  }
}
