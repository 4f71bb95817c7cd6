// A thread's particles, and the ways in which they divide and make room for others.
//
// Offspring take their parent's turn in the order, so any ancestor's descendants are side by side.
part proofs/swarm

import random { Rng }
import ./batch { Batch, Walker }
import ./brood { Brood }
import ./gait { Gait }
import ./pool { Pool, Run, Stretch }
import ./sight { Views }
import ./terrain { Place, Terrain }

pub type Multiplicity = Int where it >= 1

// `guesses` is the sum of the multiplicities. A batch is `spare` once its offspring have left it.
pub type Swarm {
  pub readonly batches: List<Box<Batch>>,
  pub readonly guesses: Size,
  spare: List<Box<Batch>> = [],
  brood: Brood = Brood(),
  stage: Stage = Stage {},
}
  claim @guesses == guess_count(@batches)

pub fn Swarm.new(start: Place, anchor: u32, guesses: u32) -> Swarm {
  claim result.guesses == guesses and (guesses == 0 or has_anchor(result.batches, anchor))
  claim every walker: Walker {
    if carries(result.batches, walker) { walker.place == start and walker.anchor == anchor }
  }

  var first = Box.of(Batch { size: 1 })
  first.places[0] = start
  first.multiplicities[0] = guesses
  first.weights[0] = 1.0
  first.anchors[0] = anchor
  Swarm { batches: [first], guesses }
}

// The guesses are to travel in bundles of this size, which make this many moves.
pub data Plan { bundle: u32, moves: Size }

// Returns the smallest bundle with which the particles make at most `max_moves` moves in all. If
// there are too many particles for that, it folds some of those that are smaller than a bundle.
pub fn Swarm.make_room(edit self, max_moves: Int, edit rng: Rng) -> Plan {
  require max_moves >= 1
  claim guess_count(@batches) == guess_count(old @batches) and @guesses == old @guesses
  claim result.moves <= max_moves and @can_follow(result)
  claim every walker: Walker {
    if carries(@batches, walker) { carries(old @batches, walker) }
  }

  if @guesses <= max_moves { return Plan { bundle: 1, moves: @guesses } }
  bundle = u32(@guesses.ceil_div(max_moves))
  var moves = 0
  for done, parents in @batches {
    invariant moves == move_count(@batches[..done], bundle)

    moves += @brood.count(parents, bundle)
  }

  if moves > max_moves {
    fold_small(edit @batches, bundle, moves - max_moves, edit rng)
  }

  Plan { bundle, moves: min(moves, max_moves) }
}

spec fn guess_count(batches: [Box<Batch>]) -> Int { batches.sum(each => each.guess_count()) }

spec fn move_count(batches: [Box<Batch>], bundle: Int) -> Int {
  batches.sum(each => brood.bundles_of(each, bundle))
}

pub spec fn Swarm.can_follow(self, plan: Plan) -> Bool {
  plan.bundle >= 1 and plan.moves == move_count(@batches, plan.bundle)
}

// Whether some living particle has this route.
pub spec fn carries(batches: [Box<Batch>], walker: Walker) -> Bool {
  opaque
  any index in 0..batches.size {
    any at in 0..batches[index].size {
      batches[index].is_alive(at) and batches[index].walker(at) == walker
    }
  }
}

// Says where a particle is.
data Seat { batch: Size, at: u32 }

spec fn guesses_at(batches: [Box<Batch>], seat: Seat) -> Int {
  if seat.batch < batches.size and seat.at < batches[seat.batch].size {
    Int(batches[seat.batch].multiplicities[seat.at])
  } else {
    0
  }
}

// Makes this many folds of particles that are smaller than a bundle. Two come to less than two
// bundles, so each fold saves exactly one move. Once at most one is left, the moves are no more
// than the bundles, and so they fit.
fn fold_small(edit batches: [Box<Batch>], bundle: u32, folds: Int, edit rng: Rng) {
  proved require bundle >= 1, folds >= 1
  proved require guess_count(batches) <= (move_count(batches, bundle) - folds) * bundle
  claim guess_count(batches) == guess_count(old batches) and has_same_routes(batches, old batches)
  claim move_count(batches, bundle) == move_count(old batches, bundle) - folds

  var left = folds, waiting: Seat? = none, small = [u32(0); batch.capacity]
  start = rng.below(batches.size)
  for turn in 0..batches.size {
    invariant left > 0
      and move_count(batches, bundle) == move_count(old batches, bundle) - folds + left
    invariant if waiting is some(seat) {
      is_small(batches, seat, bundle) and turn_of(seat.batch, start, batches.size) < turn
    }

    invariant every seat: Seat {
      if is_small(batches, seat, bundle) and turn_of(seat.batch, start, batches.size) < turn {
        waiting == seat
      }
    }

    index = (start + turn) % batches.size
    prove turn_of(index, start, batches.size) == turn
    count = batches[index].pick_living(edit small, most: bundle - 1)
    for done, at in small[..count] {
      invariant guess_count(batches) == guess_count(old batches)
        and has_same_routes(batches, old batches)
      invariant left > 0
        and move_count(batches, bundle) == move_count(old batches, bundle) - folds + left
      invariant if waiting is some(seat) {
        is_small(batches, seat, bundle) and turn_of(seat.batch, start, batches.size) <= turn
      }

      invariant every later in done..count {
        is_small(batches, Seat { batch: index, at: small[later] }, bundle)
          and waiting != Seat { batch: index, at: small[later] }
      }

      invariant every seat: Seat {
        if is_small(batches, seat, bundle) and turn_of(seat.batch, start, batches.size) <= turn {
          waiting == seat
            or (seat.batch == index and any later in done..count { small[later] == seat.at })
        }
      }

      other = waiting.take() else {
        waiting = Seat { batch: index, at }
        continue
      }

      kept = fold(edit batches, Seat { batch: index, at }, other, rng.float())
      if batches[kept.batch].multiplicities[kept.at] < bundle { waiting = kept }
      left -= 1
      if left == 0 { return }
    }
  }

  // This is never reached, since the moves would already fit.
  proof few_are_small(batches, bundle, waiting)
}

// Makes one particle carry the guesses and the weight of two, and returns which. It's fair because
// each route's chance of being the one that's kept is its share of the weight.
inline fn fold(edit batches: [Box<Batch>], a: Seat, b: Seat, draw: F64) -> Seat {
  require a != b
  proved require guesses_at(batches, a) > 0, guesses_at(batches, b) > 0
  claim guesses_at(batches, a) + guesses_at(batches, b)
    == guesses_at(old batches, a) + guesses_at(old batches, b)
  claim (result == a and guesses_at(batches, b) == 0)
    or (result == b and guesses_at(batches, a) == 0)
  claim every seat: Seat {
    seat == a or seat == b or guesses_at(batches, seat) == guesses_at(old batches, seat)
  }

  claim guess_count(batches) == guess_count(old batches) and has_same_routes(batches, old batches)
  claim every bundle: u32 {
    if is_small(old batches, a, bundle) and is_small(old batches, b, bundle) {
      move_count(batches, bundle) == move_count(old batches, bundle) - 1
    }
  } by {
    if bundle > 0 {
      prove (guesses_at(old batches, a) + guesses_at(old batches, b)) / bundle <= 1
        or not (is_small(old batches, a, bundle) and is_small(old batches, b, bundle))
    }
  }

  multiplicity = batches[a.batch].multiplicities[a.at] + batches[b.batch].multiplicities[b.at]
  weight_of_a = batches[a.batch].whole_weight(a.at)
  weight = weight_of_a + batches[b.batch].whole_weight(b.at)
  (kept, dropped) = if draw * weight < weight_of_a { (a, b) } else { (b, a) }
  reseat(edit batches, dropped, 0, 0.0)
  reseat(edit batches, kept, multiplicity, F32(weight / F64(multiplicity)))
  kept
}

// Gives a living particle a new number of guesses, which each have this weight.
inline fn reseat(edit batches: [Box<Batch>], seat: Seat, guesses: u32, weight: F32) {
  spec had = guesses_at(old batches, seat)
  proved require had > 0
  claim guesses_at(batches, seat) == guesses and has_same_routes(batches, old batches)
  claim every other: Seat {
    other == seat or guesses_at(batches, other) == guesses_at(old batches, other)
  }

  claim guess_count(batches) == guess_count(old batches) - had + guesses
  claim every bundle: u32 {
    move_count(batches, bundle)
      == move_count(old batches, bundle)
        - brood.bundle_count(had, bundle)
        + brood.bundle_count(guesses, bundle)
  }

  batches[seat.batch].multiplicities[seat.at] = guesses
  batches[seat.batch].weights[seat.at] = weight
}

// Whether a particle is one permitted move on from a living particle of these batches.
pub spec fn follows(batches: [Box<Batch>], gait: Gait, ground: Terrain, walker: Walker) -> Bool {
  opaque
  any parent: Walker {
    carries(batches, parent) and is_child(gait, ground, parent, walker)
  }
}

pub spec fn is_child(gait: Gait, ground: Terrain, parent: Walker, child: Walker) -> Bool {
  child.anchor == parent.anchor
    and child.earlier == parent.earlier
    and (not ground.is_ground(parent.place.x, parent.place.y)
      or gait.is_step(ground, parent.place, parent.trail, child.place, child.trail))
}

pub spec fn particle_count(batches: [Box<Batch>]) -> Int { batches.sum(each => each.size) }

// Splits the particles into bundles, moves those a batch at a time, and has `decide` give each its
// weight and its offspring. The batches then all have the same unit of weight. The claims only hold
// if `decide` leaves the batch's size and routes alone, which is proved of the cascade's.
//
// `decide` is told how many guesses its batch has, and this returns how many there were in all.
pub inline fn Swarm.advance(
  edit self,
  plan: Plan,
  gait: Gait,
  ground: Terrain,
  edit rng: Rng,
  decide: fn(Size, edit Batch, edit Rng),
) -> Size {
  proved require @can_follow(plan), gait.suits(ground)
  claim result == old @guesses
  claim particle_count(@batches) == plan.moves and all_follow(old @batches, gait, ground, @batches)
  claim every walker: Walker {
    if carries(@batches, walker) { follows(old @batches, gait, ground, walker) }
  }

  var next = empty_batch(edit @spare)
  var moved = List<Box<Batch>>()
  var sent: Size = 0
  var survivors: Size = 0
  spec all = @batches
  for index, parents in take @batches.take() {
    invariant sent + next.guess_count() == guess_count(all[..index])
    invariant survivors == guess_count(moved), plan.bundle > 1 or next.guess_count() == next.size

    @brood.split(parents, plan.bundle, plan.moves)
    var done = 0
    while done < @brood.size {
      invariant sent + next.guess_count() == guess_count(all[..index]) + @brood.guesses_before(done)
      invariant particle_count(moved) + next.size == move_count(all[..index], plan.bundle) + done
      invariant survivors == guess_count(moved), plan.bundle > 1 or next.guess_count() == next.size
      invariant are_bundles_of(all, next, @stage.packed) and all_follow(all, gait, ground, moved)

      if next.size == batch.capacity {
        sent += @stage.send(
          edit next.value,
          proof_only(all),
          plan.bundle,
          gait,
          ground,
          edit rng,
          decide,
        )
        survivors += next.guesses()
        moved.push(replace(edit next, empty_batch(edit @spare)))
      }

      count = min(@brood.size - done, batch.capacity - next.size)
      @brood.hatch(parents, done, count, edit next.value, edit @stage.packed)
      done += count
    }

    @spare.push(parents)
  }

  sent += @stage.send(edit next.value, proof_only(all), plan.bundle, gait, ground, edit rng, decide)
  survivors += next.guesses()
  moved.push(next)
  unify_units(edit moved)
  @guesses = survivors
  @batches = moved
  sent
}

fn empty_batch(edit spare: List<Box<Batch>>) -> Box<Batch> {
  claim result.size == 0

  var empty = spare.pop() else Box.of(Batch {})
  empty.size = 0
  empty
}

// Scratch space for one batch. `packed` has the origins of the one that's being filled, and `views`
// serves every batch.
type Stage {
  packed: [u32; batch.room] = [0; batch.room],
  origins: [Place; batch.capacity] = [Place { x: 0, y: 0 }; batch.capacity],
  picked: [u32; batch.capacity] = [0; batch.capacity],
  views: Views = Views(),
}

// Returns how many guesses the batch came with.
inline fn Stage.send(
  edit self,
  edit leaving: Batch,
  parents: ProofOnly<List<Box<Batch>>>,
  bundle: u32,
  gait: Gait,
  ground: Terrain,
  edit rng: Rng,
  decide: fn(Size, edit Batch, edit Rng),
) -> Size {
  proved require gait.suits(ground), are_bundles_of(parents, leaving, @packed)
  proved require bundle > 1 or leaving.guess_count() == leaving.size
  claim result == (old leaving).guess_count() and leaving.size == old leaving.size
  claim every at in 0..leaving.size { follows(parents, gait, ground, leaving.walker(at)) }

  size = leaving.size
  guesses: Size = if bundle > 1 { leaving.guesses() } else { size }
  terrain.unpack(@packed[..size], edit @origins[..size])
  gait.wander(
    ground,
    @origins[..size],
    edit leaving.places[..size],
    edit leaving.trails[..size],
    edit @picked[..size],
    edit @views,
    edit rng,
  )
  spec moved = leaving

  // Every particle has made a step from its parent's place.
  prove every at in 0..size { follows(parents, gait, ground, moved.walker(at)) }

  // Moving costs no particle any guesses or weight. No claim needs this step, but README.md does.
  prove identical(
    Batch { ..moved, places: old leaving.places, trails: old leaving.trails },
    old leaving,
  )
  decide(guesses, edit leaving, edit rng)
  prove every at in 0..size { follows(parents, gait, ground, leaving.walker(at)) } by {
    // `decide` mustn't change a route.
    prove leaving.walker(at) == moved.walker(at)
  }

  guesses
}

fn unify_units(edit batches: [Box<Batch>]) {
  claim has_same_routes(batches, old batches) and guess_count(batches) == guess_count(old batches)
  claim particle_count(batches) == particle_count(old batches)

  first = batches[0].exponent
  if batches.all(each => each.exponent == first) { return }
  living = batches.filter_map(each => if each.guesses() > 0 { each.exponent } else { none })
  exponent = living.max() else return
  for edit each in batches {
    shift = replace(edit each.exponent, exponent) - exponent
    for edit weight in each.weights { weight = weight.ldexp(shift) }
  }
}

// Copies each particle's trail to `earlier`, to leave room for more moves.
pub fn Swarm.shift_trails(edit self) {
  claim @guesses == old @guesses and particle_count(@batches) == particle_count(old @batches)
  claim every walker: Walker {
    if carries(@batches, walker) {
      any was: Walker {
        carries(old @batches, was) and walker == Walker { ..was, earlier: was.trail }
      }
    }
  } by {
    prove every index, each in @batches {
      every at in 0..each.size {
        if each.is_alive(at) { carries(old @batches, (old @batches)[index].walker(at)) }
      }
    }
  }

  for edit each in @batches { each.earlier = each.trails }
}

// Whether a particle's route in the pool is that of one of these living ones, and then its latest
// moves.
pub spec fn is_recorded(
  stretches: [Stretch],
  walker: Walker,
  batches: [Box<Batch>],
  before: [Stretch],
  length: u8,
) -> Bool {
  opaque
  any was: Walker {
    carries(batches, was)
      and walker.place == was.place
      and pool.route_to(stretches, walker.anchor)
        == pool.route_to(before, was.anchor)
          + [Run { trail: gait.joined(was.earlier, was.trail), length }]
  }
}

// Whether a living particle has this anchor.
pub spec fn has_anchor(batches: [Box<Batch>], anchor: u32) -> Bool {
  any index in 0..batches.size {
    any at in 0..batches[index].size {
      batches[index].is_alive(at) and batches[index].anchors[at] == anchor
    }
  }
}

// Adds the last `length` moves of each living particle to its route, and ends the other routes.
pub fn Swarm.record(edit self, edit routes: Pool, length: u8) {
  proved require length > 0, routes.is_at_rest()
  proved require particle_count(@batches) * length <= routes.free_slots()
  proved require every walker: Walker {
    if carries(@batches, walker) { routes.ends.has(walker.anchor) }
  }

  claim @guesses == old @guesses
    and routes.is_at_rest()
    and routes.lengths == old routes.lengths + [length]
  claim every end in routes.ends { has_anchor(@batches, end) }
  claim every walker: Walker {
    if carries(@batches, walker) {
      routes.ends.has(walker.anchor)
        and is_recorded(routes.stretches, walker, old @batches, old routes.stretches, length)
    }
  }

  for index in 0..@batches.size {
    invariant every later in index..@batches.size {
      identical(@batches[later], (old @batches)[later])
    }

    invariant routes.grows_by(length)
      and routes.ends == old routes.ends
      and routes.lengths == old routes.lengths
    invariant routes.free_slots()
      >= (old routes).free_slots() - particle_count((old @batches)[..index]) * length
    invariant every end in routes.ends {
      pool.route_to(routes.stretches, end) == pool.route_to(old routes.stretches, end)
    }

    invariant every end in routes.next_ends { has_anchor(@batches[..index], end) }
    invariant every done in 0..index {
      is_anchored(@batches[done], (old @batches)[done], routes, old routes.stretches, length)
    }

    prove every at in 0..@batches[index].size {
      if @batches[index].is_alive(at) { routes.ends.has(@batches[index].anchors[at]) }
    } by {
      is_carried(old @batches, index, at)
    }

    prove particle_count((old @batches)[..index + 1]) <= particle_count(old @batches)
    spec (before, listed) = (@batches, routes.next_ends)
    record_batch(edit @batches[index].value, edit @stage.picked, edit routes, length)
    prove identical(@batches[..index], before[..index])
    prove every end in routes.next_ends { has_anchor(@batches[..index + 1], end) } by {
      prove if listed.has(end) { has_anchor(@batches[..index], end) }
      prove identical(@batches[..index + 1][index], @batches[index])
    }
  }

  spec grown = routes
  routes.end_the_rest(length)
  prove every index, each in @batches {
    every at in 0..each.size {
      if each.is_alive(at) {
        routes.ends.has(each.anchors[at])
          and is_recorded(
            routes.stretches,
            each.walker(at),
            old @batches,
            old routes.stretches,
            length,
          )
      }
    }
  } by {
    prove is_anchored(each, (old @batches)[index], grown, old routes.stretches, length)
    is_carried(old @batches, index, at)
    unfold is_recorded(
      routes.stretches,
      each.walker(at),
      old @batches,
      old routes.stretches,
      length,
    )
  }
}

fn record_batch(edit arrived: Batch, edit picked: [u32], edit routes: Pool, length: u8) {
  proved require routes.grows_by(length), arrived.size * length <= routes.free_slots()
  proved require every at in 0..arrived.size {
    if arrived.is_alive(at) { routes.ends.has(arrived.anchors[at]) }
  }

  claim routes.grows_by(length)
    and routes.free_slots() >= (old routes).free_slots() - arrived.size * length
  claim is_anchored(arrived, old arrived, routes, old routes.stretches, length)
  claim every end in routes.ends + old routes.next_ends {
    pool.route_to(routes.stretches, end) == pool.route_to(old routes.stretches, end)
  }

  claim every end in old routes.next_ends { routes.next_ends.has(end) }
  claim every end in routes.next_ends {
    (old routes.next_ends).has(end)
      or any at in 0..arrived.size { arrived.is_alive(at) and arrived.anchors[at] == end }
  }

  count = arrived.pick_living(edit picked)
  routes.extend(
    picked[..count],
    length,
    edit arrived.anchors,
    at => gait.joined(arrived.earlier[at], arrived.trails[at]),
  )
}
