// The lemmas for closest.stet, and the terms that only its proofs use.
part of closest

spec fn gap_at(place: Place, step: Int, likely: [Place]) -> Int {
  opaque
  if 0 <= step < likely.size { squared_gap(place, likely[step]) } else { 0 }
}

// This leaves out step 0, where every route is at the start.
spec fn gap_along(moves: [Offset], to: Place, likely: [Place]) -> Int {
  last = moves.last() else return 0
  gap_along(moves[..moves.size - 1], to.minus(last), likely) + gap_at(to, moves.size, likely)
}

spec fn gap_of(routes: Pool, end: End, model: Model, likely: [Place]) -> Int {
  gap_along(route_spec.moves_to(model.gait, routes.stretches, end.stretch), end.place, likely)
}

proof fn gaps_agree(model: Model, moves: [Offset], to: Place, likely: [Place]) {
  require route_spec.is_walk(model, moves, to), moves.size < likely.size
  decreases moves.size
  claim whole_gap(route_spec.places_along(moves, to), likely)
    == gap_along(moves, to, likely) + squared_gap(model.survey.start, likely[0])

  if moves.last() is some(last) {
    gaps_agree(model, moves[..moves.size - 1], to.minus(last), likely)
  }
}

// Whether a contender is at this depth and step, and has the gap of its route's later steps.
spec fn is_followed(
  each: Contender,
  outcome: Outcome,
  depth: Int,
  step: Int,
  model: Model,
  likely: [Place],
) -> Bool {
  opaque
  moves = route_spec.moves_to(model.gait, outcome.pool.stretches, each.stretch)
  outcome.pool.holds_at(each.stretch, depth)
    and moves.size == step
    and route_spec.is_walk(model, moves, each.place)
    and each.end < outcome.ends.size
    and gap_of(outcome.pool, outcome.ends[each.end], model, likely)
      == each.gap + gap_along(moves, each.place, likely)
}

spec fn is_finished(each: Contender, outcome: Outcome, model: Model, likely: [Place]) -> Bool {
  each.end < outcome.ends.size
    and each.gap == gap_of(outcome.pool, outcome.ends[each.end], model, likely)
}

// Whether each of a thread's routes is matched or beaten by some contender's.
spec fn has_closest(
  contenders: [Contender],
  outcome: Outcome,
  model: Model,
  likely: [Place],
) -> Bool {
  every end in outcome.ends {
    any each in contenders {
      each.end < outcome.ends.size
        and gap_of(outcome.pool, outcome.ends[each.end], model, likely)
          <= gap_of(outcome.pool, end, model, likely)
    }
  }
}

spec data Undone { place: Place, gap: Int }

// Undoes a trail's last few moves, from a place at this step, and adds their steps to a gap.
spec fn undo(
  gait: Gait,
  trail: u64,
  count: Int,
  place: Place,
  step: Int,
  gap: Int,
  likely: [Place],
) -> Undone {
  decreases count

  if count <= 0 { return Undone { place, gap } }
  (rest, from) = (trail >> gait.bits_per_move(), place.minus(gait.last_move(trail)))
  undo(gait, rest, count - 1, from, step - 1, gap + gap_at(place, step, likely), likely)
}

spec fn has_gone_back(
  was: Contender,
  now: Contender,
  last: Stretch,
  length: Int,
  step: Int,
  gait: Gait,
  likely: [Place],
) -> Bool {
  opaque
  now.end == was.end
    and now.stretch == last.parent
    and Undone { place: now.place, gap: now.gap }
      == undo(gait, last.trail, length, was.place, step, was.gap, likely)
}

proof fn undoing_keeps_gap(
  model: Model,
  earlier: [Offset],
  trail: u64,
  count: Int,
  place: Place,
  gap: Int,
  likely: [Place],
) {
  spec moves = earlier + route_spec.moves_in(model.gait, trail, count)
  spec undone = undo(model.gait, trail, count, place, earlier.size + count, gap, likely)

  require count >= 0, route_spec.is_walk(model, moves, place)
  decreases count

  claim route_spec.is_walk(model, earlier, undone.place)
  claim undone.gap + gap_along(earlier, undone.place, likely)
    == gap + gap_along(moves, place, likely)

  if count > 0 {
    (rest, from) = (trail >> model.gait.bits_per_move(), place.minus(model.gait.last_move(trail)))
    undoing_keeps_gap(
      model,
      earlier,
      rest,
      count - 1,
      from,
      gap + gap_at(place, moves.size, likely),
      likely,
    )
  }
}

proof fn stretch_ends_route(routes: Pool, gait: Gait, index: u32, depth: Int) {
  require 0 < depth < routes.lengths.size, routes.holds_at(index, depth)

  spec last = routes.stretches[index]
  claim routes.holds_at(last.parent, depth - 1)
  claim route_spec.moves_to(gait, routes.stretches, index)
    == route_spec.moves_to(gait, routes.stretches, last.parent)
      + route_spec.moves_in(gait, last.trail, routes.lengths[depth])
}

proof fn stays_followed(
  was: Contender,
  now: Contender,
  outcome: Outcome,
  depth: Int,
  step: Int,
  model: Model,
  likely: [Place],
) {
  require 0 < depth < outcome.pool.lengths.size,
    is_followed(was, outcome, depth, step, model, likely)

  spec length = outcome.pool.lengths[depth]

  require outcome.pool.stretches.get(was.stretch) is some(last)
    and has_gone_back(was, now, last, length, step, model.gait, likely)

  claim now.end == was.end and is_followed(now, outcome, depth - 1, step - length, model, likely)

  stretch_ends_route(outcome.pool, model.gait, was.stretch, depth)
  undone = outcome.pool.stretches[was.stretch]
  earlier = route_spec.moves_to(model.gait, outcome.pool.stretches, undone.parent)
  undoing_keeps_gap(model, earlier, undone.trail, length, was.place, was.gap, likely)
}

// Whether those that are kept are among all, and have a match for each with no greater gap.
spec fn are_best_of(kept: [Contender], all: [Contender]) -> Bool {
  (every each in kept { all.has(each) }) and every other in all {
    any each in kept { each.stretch == other.stretch and each.gap <= other.gap }
  }
}

// Routes with the same past have the same gap there, so their later steps decide between them.
proof fn closest_is_kept(
  all: [Contender],
  kept: [Contender],
  outcome: Outcome,
  depth: Int,
  step: Int,
  model: Model,
  likely: [Place],
) {
  require are_best_of(kept, all), has_closest(all, outcome, model, likely)
  require every each in all { is_followed(each, outcome, depth, step, model, likely) }
  claim has_closest(kept, outcome, model, likely)
  claim every each in kept { is_followed(each, outcome, depth, step, model, likely) }

  prove every other in all {
    every each in kept {
      if each.stretch == other.stretch { each.place == other.place }
    }
  } by {
    moves = route_spec.moves_to(model.gait, outcome.pool.stretches, each.stretch)
    route_spec.walk_has_one_end(model, moves, each.place, other.place)
  }
}

// Whether `places` has the last of a whole route's, backward, as far as where these moves lead.
spec fn is_read(places: [Place], moves: [Offset], to: Place, whole: [Place]) -> Bool {
  opaque
  moves.size + places.size == whole.size
    and places.size > 0
    and route_spec.places_along(moves, to) == whole[..moves.size + 1]
    and every back, place in places { place == whole[whole.size - 1 - back] }
}

proof fn one_more_is_read(
  gait: Gait,
  places: [Place],
  earlier: [Offset],
  trail: u64,
  count: Int,
  to: Place,
  whole: [Place],
) {
  spec moves = earlier + route_spec.moves_in(gait, trail, count)
  spec fewer = earlier + route_spec.moves_in(gait, trail >> gait.bits_per_move(), count - 1)
  spec from = to.minus(gait.last_move(trail))

  require count > 0, is_read(places, moves, to, whole)

  claim is_read(places + [from], fewer, from, whole)
}
