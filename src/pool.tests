type SmallLimit = Int where 1 <= it <= 12

// A change's number picks one of the surviving routes.
type Change = extend(u8) | branch(u8) | fork(u8) | release(List<u8>)

// A route, beside its own copy of all its positions.
type Tracked { route: Route, places: List<Place> }

fn places_of(pool: Pool, route: Route) -> List<Place> {
  var places = List<Place>(), position: Position? = route.last_position()
  while position is some(at) {
    places.push(pool.place(at))
    position = pool.previous(at)
  }

  places.reversed()
}

fn fork_one(edit pool: Pool, edit routes: List<Tracked>, at: Int) {
  routes.push(Tracked { route: pool.fork(routes[at].route), places: routes[at].places })
}

fn extend_one(edit pool: Pool, edit routes: List<Tracked>, at: Int, place: Place) {
  if pool.free_slots() == 0 { return }
  Tracked { route, places } = routes.swap_remove(at)
  routes.push(Tracked { route: pool.extend(route, place), places: places + [place] })
}

test "the pool holds exactly the positions that surviving routes use" (
  limit: SmallLimit,
  changes: List<Change>,
) {
  start = Place { x: 0, y: 1 }
  var (pool, first) = Pool.start_at(start, limit)
  var routes: List<Tracked> = [Tracked { route: first, places: [start] }], peak = 1
  for time, change in changes {
    if routes.is_empty() { break }
    place = Place { x: u16(time), y: 0 }  // Each position has a place of its own.
    match change {
      :extend(pick) => extend_one(edit pool, edit routes, Int(pick) % routes.size, place)
      :branch(pick) => {
        fork_one(edit pool, edit routes, Int(pick) % routes.size)
        extend_one(edit pool, edit routes, routes.size - 1, place)
      }
      :fork(pick) => fork_one(edit pool, edit routes, Int(pick) % routes.size)
      :release(picks) => {
        for pick in picks.first_items(min(routes.size, 3)) {
          pool.release(take routes.swap_remove(Int(pick) % routes.size).route)
        }

        pool.collect()
      }
    }

    in_use = Set.of(routes.flat_map(tracked => tracked.places)).size
    peak = max(peak, in_use)
    expect routes.all(tracked => places_of(pool, tracked.route) == tracked.places)
    expect pool.free_slots() == limit - in_use and pool.peak() == peak
  }
}

test "a shared ancestor is freed with the last route that uses it" {
  var (pool, first) = Pool.start_at(Place { x: 0, y: 0 }, 4)
  trunk = pool.extend(first, Place { x: 1, y: 0 })
  left = pool.extend(pool.fork(trunk), Place { x: 2, y: 0 })
  right = pool.extend(trunk, Place { x: 3, y: 0 })
  expect pool.free_slots() == 0
  pool.release(left)
  pool.collect()
  expect pool.free_slots() == 1 and places_of(pool, right).map(place => place.x) == [0, 1, 3]
  pool.release(right)
  pool.collect()
  expect pool.free_slots() == 4
}
