// A thread's particles, and the ways in which they divide and make room for others.
//
// Offspring take their parent's turn in the order, so any ancestor's descendants are side by side.
part proofs/swarm

import random { Rng }
import ./batch { Batch, Walker }
import ./brood { Brood }
import ./terrain { Place }

pub type Multiplicity = Int where it >= 1

// `guesses` is the sum of the multiplicities. A batch is `spare` once its offspring have left it.
pub type Swarm {
  pub batches: List<Box<Batch>>,
  pub readonly guesses: Size,
  spare: List<Box<Batch>> = [],
  brood: Brood = Brood(),
  packed: [u32; batch.room] = [0; batch.room],
  origins: [Place; batch.capacity] = [Place { x: 0, y: 0 }; batch.capacity],
}

pub fn Swarm.new(start: Place, anchor: u32, guesses: u32) -> Swarm {
  var first = Box.of(Batch { size: 1 })
  first.places[0] = start
  first.multiplicities[0] = guesses
  first.weights[0] = 1.0
  first.anchors[0] = anchor
  Swarm { batches: [first], guesses }
}

// The guesses are to travel in bundles of this size, which make this many moves.
pub data Plan { bundle: u32, moves: Size }

// Returns the smallest bundle with which the particles make at most `max_moves` moves in all. If
// there are too many particles for that, it folds some of those that are smaller than a bundle.
pub fn Swarm.make_room(edit self, max_moves: Int, edit rng: Rng) -> Plan {
  require max_moves >= 1
  claim guess_count(@batches) == guess_count(old @batches) and @guesses == old @guesses
  claim if @guesses == guess_count(@batches) { result.moves <= max_moves and @can_follow(result) }
  claim every walker: Walker {
    if carries(@batches, walker) { carries(old @batches, walker) }
  }

  if @guesses <= max_moves {
    proof single_guesses(@batches)
    return Plan { bundle: 1, moves: @guesses }
  }

  bundle = u32(@guesses.ceil_div(max_moves))
  var moves = 0
  for done, parents in @batches {
    invariant moves == move_count(@batches[..done], bundle)

    moves += @brood.count(parents, bundle)
  }

  if moves > max_moves {
    fold_small(edit @batches, bundle, moves - max_moves, edit rng)
  }

  Plan { bundle, moves: min(moves, max_moves) }
}

spec fn guess_count(batches: [Box<Batch>]) -> Int { batches.sum(each => each.guess_count()) }

spec fn move_count(batches: [Box<Batch>], bundle: Int) -> Int {
  batches.sum(each => brood.bundles_of(each, bundle))
}

pub spec fn Swarm.can_follow(self, plan: Plan) -> Bool {
  plan.bundle >= 1 and plan.moves == move_count(@batches, plan.bundle)
}

// Whether some living particle has this route.
pub spec fn carries(batches: [Box<Batch>], walker: Walker) -> Bool {
  opaque
  any index in 0..batches.size {
    any at in 0..batches[index].size {
      batches[index].is_alive(at) and batches[index].walker(at) == walker
    }
  }
}

// Says where a particle is.
data Seat { batch: Size, at: u32 }

spec fn guesses_at(batches: [Box<Batch>], seat: Seat) -> Int {
  if seat.batch < batches.size and seat.at < batches[seat.batch].size {
    Int(batches[seat.batch].multiplicities[seat.at])
  } else {
    0
  }
}

// Makes this many folds of particles that are smaller than a bundle. Two come to less than two
// bundles, so each fold saves exactly one move. Once at most one is left, the moves are no more
// than the bundles, and so they fit.
fn fold_small(edit batches: [Box<Batch>], bundle: u32, folds: Int, edit rng: Rng) {
  proved require bundle >= 1, folds >= 1
  claim guess_count(batches) == guess_count(old batches) and has_same_routes(batches, old batches)
  claim move_count(batches, bundle) == move_count(old batches, bundle) - folds

  var left = folds, waiting: Seat? = none, small = [u32(0); batch.capacity]
  start = rng.below(batches.size)
  for turn in 0..batches.size {
    invariant guess_count(batches) == guess_count(old batches)
      and has_same_routes(batches, old batches)
    invariant left > 0
      and move_count(batches, bundle) == move_count(old batches, bundle) - folds + left
    invariant if waiting is some(seat) {
      is_small(batches, seat, bundle) and turn_of(seat.batch, start, batches.size) < turn
    }

    invariant every seat: Seat {
      if is_small(batches, seat, bundle) and turn_of(seat.batch, start, batches.size) < turn {
        waiting == seat
      }
    }

    index = (start + turn) % batches.size
    prove turn_of(index, start, batches.size) == turn
    count = batches[index].pick_living(edit small, below: bundle)
    for done, at in small[..count] {
      invariant guess_count(batches) == guess_count(old batches)
        and has_same_routes(batches, old batches)
      invariant left > 0
        and move_count(batches, bundle) == move_count(old batches, bundle) - folds + left
      invariant if waiting is some(seat) {
        is_small(batches, seat, bundle) and turn_of(seat.batch, start, batches.size) <= turn
      }

      invariant every later in done..count {
        is_small(batches, Seat { batch: index, at: small[later] }, bundle)
          and waiting != Seat { batch: index, at: small[later] }
      }

      invariant every seat: Seat {
        if is_small(batches, seat, bundle) and turn_of(seat.batch, start, batches.size) <= turn {
          waiting == seat
            or (seat.batch == index and any later in done..count { small[later] == seat.at })
        }
      }

      other = waiting.take() else {
        waiting = Seat { batch: index, at }
        continue
      }

      kept = fold(edit batches, Seat { batch: index, at }, other, rng.float())
      if batches[kept.batch].multiplicities[kept.at] < bundle { waiting = kept }
      left -= 1
      if left == 0 { return }
    }
  }

  panic("there are enough small particles")
}

// Makes one particle carry the guesses and the weight of two, and returns which. It's fair because
// each route's chance of being the one that's kept is its share of the weight.
inline fn fold(edit batches: [Box<Batch>], a: Seat, b: Seat, draw: F64) -> Seat {
  require a != b
  proved require guesses_at(batches, a) > 0, guesses_at(batches, b) > 0
  claim guesses_at(batches, a) + guesses_at(batches, b)
    == guesses_at(old batches, a) + guesses_at(old batches, b)
  claim (result == a and guesses_at(batches, b) == 0)
    or (result == b and guesses_at(batches, a) == 0)
  claim every seat: Seat {
    seat == a or seat == b or guesses_at(batches, seat) == guesses_at(old batches, seat)
  }

  claim guess_count(batches) == guess_count(old batches) and has_same_routes(batches, old batches)
  claim every bundle: u32 {
    if is_small(old batches, a, bundle) and is_small(old batches, b, bundle) {
      move_count(batches, bundle) == move_count(old batches, bundle) - 1
    }
  } by {
    if bundle > 0 {
      prove (guesses_at(old batches, a) + guesses_at(old batches, b)) / bundle <= 1
        or not (is_small(old batches, a, bundle) and is_small(old batches, b, bundle))
    }
  }

  multiplicity = batches[a.batch].multiplicities[a.at] + batches[b.batch].multiplicities[b.at]
  weight_of_a = batches[a.batch].whole_weight(a.at)
  weight = weight_of_a + batches[b.batch].whole_weight(b.at)
  (kept, dropped) = if draw * weight < weight_of_a { (a, b) } else { (b, a) }
  reseat(edit batches, dropped, 0, 0.0)
  reseat(edit batches, kept, multiplicity, F32(weight / F64(multiplicity)))
  kept
}

// Gives a living particle a new number of guesses, which each have this weight.
inline fn reseat(edit batches: [Box<Batch>], seat: Seat, guesses: u32, weight: F32) {
  spec had = guesses_at(old batches, seat)
  proved require had > 0
  claim guesses_at(batches, seat) == guesses and has_same_routes(batches, old batches)
  claim every other: Seat {
    other == seat or guesses_at(batches, other) == guesses_at(old batches, other)
  }

  claim guess_count(batches) == guess_count(old batches) - had + guesses
  claim every bundle: u32 {
    move_count(batches, bundle)
      == move_count(old batches, bundle)
        - brood.bundle_count(had, bundle)
        + brood.bundle_count(guesses, bundle)
  }

  batches[seat.batch].multiplicities[seat.at] = guesses
  batches[seat.batch].weights[seat.at] = weight
}

// Splits the particles into bundles, and has `move` take each batch of those from its origins to
// new places and decide their fates. The batches then all have the same unit of weight.
pub inline fn Swarm.advance(edit self, plan: Plan, move: fn([Place], edit Batch)) {
  var next = @empty_batch()
  @guesses = 0
  for parents in take @batches.take() {
    @brood.split(parents, plan.bundle, plan.moves)
    var done = 0
    while done < @brood.size {
      if next.size == batch.capacity { @send(replace(edit next, @empty_batch()), move) }
      count = min(@brood.size - done, batch.capacity - next.size)
      @brood.hatch(parents, done, count, edit next.value, edit @packed)
      done += count
    }

    @spare.push(parents)
  }

  @send(next, move)
  @unify_units()
}

fn Swarm.empty_batch(edit self) -> Box<Batch> {
  var empty = @spare.pop() else Box.of(Batch {})
  empty.size = 0
  empty
}

inline fn Swarm.send(edit self, take leaving: Box<Batch>, move: fn([Place], edit Batch)) {
  terrain.unpack(@packed[..leaving.size], edit @origins[..leaving.size])
  move(@origins[..leaving.size], edit leaving.value)
  @guesses += leaving.guesses()
  @batches.push(leaving)
}

fn Swarm.unify_units(edit self) {
  first = @batches[0].exponent
  if @batches.all(each => each.exponent == first) { return }
  living = @batches.filter_map(each => if each.guesses() > 0 { each.exponent } else { none })
  exponent = living.max() else return
  for edit each in @batches {
    shift = replace(edit each.exponent, exponent) - exponent
    for edit weight in each.weights { weight = weight.ldexp(shift) }
  }
}
