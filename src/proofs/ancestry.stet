// The lemmas for ancestry.stet, and the terms that only its proofs use.
part of ancestry

// Returns a trail without its last few moves.
spec fn shortened(trail: u64, undone: Int, gait: Gait) -> u64 {
  opaque
  shift = undone * gait.bits_per_move()
  if 0 <= shift < 64 { trail >> shift } else { 0 }
}

proof fn shifts_add(trail: u64, undone: Int, gait: Gait) {
  require undone >= 0
  claim shortened(trail, undone + 1, gait)
    == (shortened(trail, undone, gait) >> gait.bits_per_move())
  claim undone * gait.bits_per_move() >= 64
    or shortened(trail, undone, gait) == (trail >> (undone * gait.bits_per_move()))
}

// Returns a stretch's parent, and what's left of its trail.
spec fn past_of(stretches: [Stretch], index: u32, undone: Int, gait: Gait) -> (Int, u64) {
  each = stretches.get(index) else return (-1, 0)
  (Int(each.parent), shortened(each.trail, undone, gait))
}

spec fn is_undone(end: End, later: End, undone: Int, stretches: [Stretch], gait: Gait) -> Bool {
  end.stretch == later.stretch
    and end.place
      == later.place.minus(gait.last_move(past_of(stretches, later.stretch, undone, gait).1))
}

// Whether each end is a later one with a move undone, and each of those has an end with its past.
spec fn are_undone(
  ends: [End],
  laters: [End],
  undone: Int,
  stretches: [Stretch],
  gait: Gait,
) -> Bool {
  (every end in ends {
    any later in laters { is_undone(end, later, undone, stretches, gait) }
  })
    and every later in laters {
      any end in ends {
        past_of(stretches, end.stretch, undone + 1, gait)
          == past_of(stretches, later.stretch, undone + 1, gait)
      }
    }
}

spec fn Tracer.next_move(self, gait: Gait, index: u32) -> Offset {
  gait.last_move(past_of(@pool.stretches, index, @undone, gait).1)
}

// Returns the moves that come before the next one to be undone.
spec fn Tracer.moves_before(self, gait: Gait, index: u32) -> List<Offset> {
  (parent, trail) = past_of(@pool.stretches, index, @undone + 1, gait)
  route_spec.moves_to(gait, @pool.stretches, u32(parent.clamp(0, u32.max_value())))
    + route_spec.moves_in(gait, trail, (@pool.lengths.get(@depth) else 0) - @undone - 1)
}

proof fn trail_splits(gait: Gait, trail: u64, length: Int, undone: Int) {
  require 0 <= undone <= length
  decreases undone
  claim route_spec.moves_in(gait, trail, length)[..length - undone]
    == route_spec.moves_in(gait, shortened(trail, undone, gait), length - undone)

  if undone > 0 { trail_splits(gait, trail, length, undone - 1) }
}

proof fn moves_are_left(routes: Pool, gait: Gait, index: u32, depth: Int, undone: Int) {
  require 0 < depth < routes.lengths.size,
    routes.holds_at(index, depth),
    0 <= undone <= routes.lengths[depth]

  spec moves = route_spec.moves_to(gait, routes.stretches, index)
  spec last = routes.stretches[index]
  claim moves.size >= undone
  claim moves[..moves.size - undone]
    == route_spec.moves_to(gait, routes.stretches, last.parent) + route_spec.moves_in(
      gait,
      shortened(last.trail, undone, gait),
      routes.lengths[depth] - undone,
    )

  trail_splits(gait, last.trail, routes.lengths[depth], undone)
}

proof fn last_move_is_next(tracer: Tracer, gait: Gait, end: End) {
  require tracer.is_level(), tracer.depth > 0, tracer.pool.holds_at(end.stretch, tracer.depth)
  claim tracer.moves_left(gait, end)
    == tracer.moves_before(gait, end.stretch) + [tracer.next_move(gait, end.stretch)]

  moves_are_left(tracer.pool, gait, end.stretch, tracer.depth, tracer.undone)
  shifts_add(tracer.pool.stretches[end.stretch].trail, tracer.undone, gait)
}
