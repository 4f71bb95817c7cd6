// Finds the surviving route that stays closest to the table.
//
// The table is only known once the routes have been traced, so this goes back over them a second
// time. Of the routes that share a past, only the closest so far needs to be followed into it.
import ./cascade { End, Outcome }
import ./gait { Gait }
import ./model { Model }
import ./pool { Pool, Stretch }
import ./terrain { Place }

// One of a thread's `ends`, followed back as far as the last `place` of a `stretch`. Its `gap` is
// the sum of the squared distances from the table, at the steps after that.
data Contender { end: Size, stretch: u32, place: Place, gap: i128 = 0 }

// Returns that route's place at each step, given the table's. Some route has to have survived.
pub fn find(outcomes: [Outcome], model: Model, likely: [Place]) -> List<Place> {
  require likely.size == model.survey.steps + 1

  var best: (Size, Contender)? = none
  for thread, outcome in outcomes {
    if outcome.ends.is_empty() { continue }
    winner = closest_in(outcome, model, likely)
    if best is some((_, rival)) and rival.gap <= winner.gap { continue }
    best = (thread, winner)
  }

  (thread, winner) = best else panic("some route has survived")
  read_back(outcomes[thread].pool, outcomes[thread].ends[winner.end], model)
}

// Returns the closest of one thread's routes, followed back to the start.
fn closest_in(outcome: Outcome, model: Model, likely: [Place]) -> Contender {
  var contenders = List.filled_by(outcome.ends.size, end => {
    Contender { end, stretch: outcome.ends[end].stretch, place: outcome.ends[end].place }
  })

  var step = Int(model.survey.steps)
  for depth in reverse 1..outcome.pool.lengths.size {
    length = outcome.pool.lengths[depth]
    for edit each in contenders {
      each.go_back(outcome.pool.stretches[each.stretch], length, step, model.gait, likely)
    }

    contenders.truncate(drop_beaten(edit contenders))
    step -= length
  }

  contenders.min_by(each => each.gap) else panic("the thread has a route")
}

// Undoes a stretch that has `length` moves, and ends at this step.
inline fn Contender.go_back(
  edit self,
  last: Stretch,
  length: u8,
  step: Int,
  gait: Gait,
  likely: [Place],
) {
  var trail = last.trail
  for back in 0..Int(length) {
    @gap += @place.squared_distance(likely[step - back])
    gait.step_back(edit @place, edit trail)
  }

  @stretch = last.parent
}

// Of neighbors that have the same past, keeps the first of the closest. Leaves those that it keeps
// at the front, and returns how many there are. A swarm keeps relatives side by side.
fn drop_beaten(edit contenders: [Contender]) -> Size {
  var count: Size = 0
  for at in 0..contenders.size {
    next = contenders[at]
    if count == 0 or contenders[count - 1].stretch != next.stretch {
      contenders[count] = next
      count += 1
    } else if next.gap < contenders[count - 1].gap {
      contenders[count - 1] = next
    }
  }

  count
}

// Returns a route's place at each step.
fn read_back(routes: Pool, end: End, model: Model) -> List<Place> {
  var places = [end.place].list(), place = end.place, stretch = end.stretch
  for depth in reverse 1..routes.lengths.size {
    var trail = routes.stretches[stretch].trail
    for _ in 0..routes.lengths[depth] {
      model.gait.step_back(edit place, edit trail)
      places.push(place)
    }

    stretch = routes.stretches[stretch].parent
  }

  places.reverse()
  places
}
