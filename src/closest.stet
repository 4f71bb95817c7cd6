// Works out `--route`, which is the surviving route that stays closest to the table.
//
// The table is only known once the routes have been traced, so this goes back over them a second
// time. Of the routes that share a past, only the closest so far needs to be followed into it.
part proofs/closest

import ./cascade { End, Outcome }
import ./gait { Gait }
import ./model { Model }
import ./pool { Pool, Stretch }
import ./route_spec
import ./terrain { Offset, Place }

// One of a thread's `ends`, followed back as far as the last `place` of a `stretch`. Its `gap` is
// the sum of the squared distances from the table, at the steps after that.
data Contender { end: Size, stretch: u32, place: Place, gap: i128 = 0 }

// Returns where a surviving route is at each step.
spec fn places_of(routes: Pool, end: End, model: Model) -> List<Place> {
  route_spec.places_along(route_spec.moves_to(model.gait, routes.stretches, end.stretch), end.place)
}

spec fn squared_gap(a: Place, b: Place) -> Int {
  (a.x - b.x) * (a.x - b.x) + (a.y - b.y) * (a.y - b.y)
}

// How far a route is from the table.
spec fn whole_gap(places: [Place], likely: [Place]) -> Int {
  range_list(0, min(places.size, likely.size)).sum(step => squared_gap(places[step], likely[step]))
}

// Returns the closest route's place at each step, given the table's. Some route has to survive.
pub fn find(outcomes: [Outcome], model: Model, likely: [Place]) -> List<Place> {
  require likely.size == model.survey.steps + 1
  proved require every outcome in outcomes {
    every end in outcome.ends { end.is_reached(model, outcome.pool) }
  }

  claim result.size == model.survey.steps + 1 and route_spec.is_walkable(model, result)
  claim any outcome in outcomes {
    any end in outcome.ends { result == places_of(outcome.pool, end, model) }
  }

  claim every outcome in outcomes {
    every end in outcome.ends {
      whole_gap(result, likely) <= whole_gap(places_of(outcome.pool, end, model), likely)
    }
  }

  var best: (Size, Contender)? = none
  for thread, outcome in outcomes {
    invariant if best is some((at, leader)) {
      at < thread and is_finished(leader, outcomes[at], model, likely)
    }

    invariant every done in 0..thread {
      every end in outcomes[done].ends {
        best is some((_, leader)) and leader.gap <= gap_of(outcomes[done].pool, end, model, likely)
      }
    }

    if outcome.ends.is_empty() { continue }
    winner = closest_in(outcome, model, likely)
    if best is some((_, rival)) and rival.gap <= winner.gap { continue }
    best = (thread, winner)
  }

  (thread, winner) = best else panic("some route has survived")
  prove every outcome in outcomes {
    every end in outcome.ends {
      whole_gap(places_of(outcome.pool, end, model), likely)
        == gap_of(outcome.pool, end, model, likely) + squared_gap(model.survey.start, likely[0])
    }
  } by {
    gaps_agree(
      model,
      route_spec.moves_to(model.gait, outcome.pool.stretches, end.stretch),
      end.place,
      likely,
    )
  }

  read_back(outcomes[thread].pool, outcomes[thread].ends[winner.end], model)
}

// Returns the closest of one thread's routes, followed back to the start.
fn closest_in(outcome: Outcome, model: Model, likely: [Place]) -> Contender {
  proved require likely.size == model.survey.steps + 1
  proved require every end in outcome.ends { end.is_reached(model, outcome.pool) }
  claim is_finished(result, outcome, model, likely)
  claim every end in outcome.ends { result.gap <= gap_of(outcome.pool, end, model, likely) }

  var contenders = List.filled_by(outcome.ends.size, end => {
    Contender { end, stretch: outcome.ends[end].stretch, place: outcome.ends[end].place }
  })

  var step = Int(model.survey.steps)
  prove every each in contenders {
    is_followed(each, outcome, outcome.pool.lengths.size - 1, step, model, likely)
  } by {
    pool.end_is_held(outcome.pool, each.stretch)
  }

  for depth in reverse 1..outcome.pool.lengths.size {
    invariant every each in contenders {
      is_followed(each, outcome, depth - 1, step, model, likely)
    }

    // No route that has been dropped is closer than all of those that are left.
    invariant has_closest(contenders, outcome, model, likely)

    length = outcome.pool.lengths[depth]
    spec later = contenders
    for edit each in contenders {
      each.go_back(outcome.pool.stretches[each.stretch], length, step, model.gait, likely)
    }

    prove every at, each in contenders {
      each.end == later[at].end
        and is_followed(each, outcome, depth - 1, step - length, model, likely)
    } by {
      stays_followed(later[at], each, outcome, depth, step, model, likely)
    }

    spec all = contenders
    contenders.truncate(drop_beaten(edit contenders))
    step -= length
    proof closest_is_kept(all, contenders, outcome, depth - 1, step, model, likely)
  }

  prove every each in contenders { is_finished(each, outcome, model, likely) } by {
    pool.root_has_no_route(outcome.pool, each.stretch)
  }

  contenders.min_by(each => each.gap) else panic("the thread has a route")
}

// Undoes a stretch that has `length` moves, and ends at this step.
inline fn Contender.go_back(
  edit self,
  last: Stretch,
  length: u8,
  step: Int,
  gait: Gait,
  likely: [Place],
) {
  claim has_gone_back(old self, self, last, length, step, gait, likely)

  var trail = last.trail
  for back in 0..Int(length) {
    invariant undo(gait, trail, length - back, @place, step - back, @gap, likely)
      == undo(gait, last.trail, length, old @place, step, old @gap, likely)

    @gap += @place.squared_distance(likely[step - back])
    gait.step_back(edit @place, edit trail)
  }

  @stretch = last.parent
}

// Of neighbors that have the same past, keeps the first of the closest. Leaves those that it keeps
// at the front, and returns how many there are. A swarm keeps relatives side by side.
fn drop_beaten(edit contenders: [Contender]) -> Size {
  claim result <= contenders.size and are_best_of(contenders[..result], old contenders)

  var count: Size = 0
  for at in 0..contenders.size {
    invariant count <= at
      and every later in at..contenders.size { contenders[later] == (old contenders)[later] }

    next = contenders[at]
    if count == 0 or contenders[count - 1].stretch != next.stretch {
      contenders[count] = next
      count += 1
    } else if next.gap < contenders[count - 1].gap {
      contenders[count - 1] = next
    }
  }

  count
}

// Returns a route's place at each step.
fn read_back(routes: Pool, end: End, model: Model) -> List<Place> {
  proved require end.is_reached(model, routes)
  claim result == places_of(routes, end, model) and route_spec.is_walkable(model, result)

  spec whole = places_of(routes, end, model)
  proof route_spec.walk_is_walkable(
    model,
    route_spec.moves_to(model.gait, routes.stretches, end.stretch),
    end.place,
  )
  var places = [end.place].list(), place = end.place, stretch = end.stretch
  for depth in reverse 1..routes.lengths.size {
    invariant is_read(
      places,
      route_spec.moves_to(model.gait, routes.stretches, stretch),
      place,
      whole,
    )

    proof stretch_ends_route(routes, model.gait, stretch, depth)
    spec earlier =
      route_spec.moves_to(model.gait, routes.stretches, routes.stretches[stretch].parent)
    var trail = routes.stretches[stretch].trail
    for back in 0..Int(routes.lengths[depth]) {
      proof one_more_is_read(
        model.gait,
        places,
        earlier,
        trail,
        routes.lengths[depth] - back,
        place,
        whole,
      )
      model.gait.step_back(edit place, edit trail)
      places.push(place)
    }

    stretch = routes.stretches[stretch].parent
  }

  proof pool.root_has_no_route(routes, stretch)
  places.reverse()
  places
}
