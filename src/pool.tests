type SmallLimit = Int where 1 <= it <= 24

// Each number picks the route that a survivor continues.
type Generation = List<u8> where it.size <= 4
type Change = extend(Generation) | keep_only(u8)

// A route, beside its own copy of all its positions.
type Tracked { anchor: u32, places: List<Place> }

fn places_of(pool: Pool, anchor: u32) -> List<Place> {
  var places = List<Place>(), slot: u32? = anchor
  while slot is some(at) {
    places.push(pool.place(at))
    slot = pool.previous(at)
  }

  places.reversed()
}

test "the pool holds exactly the positions that surviving routes use" (
  limit: SmallLimit,
  changes: List<Change>,
) {
  start = Place { x: 0, y: 9 }
  var pool = Pool(start, limit)
  var routes: List<Tracked> = [Tracked { anchor: root, places: [start] }], peak = 1, in_use = 1
  for time, change in changes {
    if routes.is_empty() { break }
    match change {
      :extend(picks) => {
        parents = picks.first_items(limit - in_use).map(pick => routes[Int(pick) % routes.size])
        survivors = List.filled_by(parents.size, at => u32(at))

        // Each position has a place of its own.
        places = survivors.map(at => Place { x: u16(time), y: u16(at) })
        var anchors = parents.map(parent => parent.anchor)
        pool.extend(survivors, places, edit anchors)
        peak = max(peak, in_use + survivors.size)
        routes = survivors.map(at => {
          Tracked { anchor: anchors[at], places: parents[at].places + [places[at]] }
        })
      }
      :keep_only(pick) => {
        routes = [routes[Int(pick) % routes.size]]
        pool.keep_only(routes[0].anchor)
      }
    }

    in_use = Set.of(routes.flat_map(tracked => tracked.places)).size
    expect routes.all(tracked => places_of(pool, tracked.anchor) == tracked.places)
    expect pool.free_slots() == limit - in_use and pool.peak() == peak
  }
}

test "a shared ancestor is freed with the last route that uses it" {
  var pool = Pool(Place { x: 0, y: 0 }, 4), trunk = [root]
  pool.extend([0], [Place { x: 1, y: 0 }], edit trunk)
  var branches = [trunk[0]; 2]
  pool.extend([0, 1], [Place { x: 2, y: 0 }, Place { x: 3, y: 0 }], edit branches)
  expect pool.free_slots() == 0
  pool.keep_only(branches[1])
  expect pool.free_slots() == 1 and places_of(pool, branches[1]).map(place => place.x) == [0, 1, 3]
  pool.extend([], [], edit branches)
  expect pool.free_slots() == 4
}
