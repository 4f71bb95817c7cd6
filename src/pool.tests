type SmallLimit = Int where 1 <= it <= 99

// Each number picks the route that a survivor continues.
type Generation = List<u8> where it.size <= 4
type Length = Int where 1 <= it <= 8
type Change = extend(Generation, Length) | keep_only(u8)

// A route, beside its own copy of all its trails.
type Tracked { anchor: u32, trails: List<u64> }

fn trails_of(pool: Pool, anchor: u32) -> List<u64> {
  var trails = List<u64>(), at = anchor
  for _ in pool.lengths {
    trails.push(pool.stretches[at].trail)
    at = pool.stretches[at].parent
  }

  trails.reversed()
}

test "the pool holds exactly the positions that surviving routes use" (
  limit: SmallLimit,
  changes: List<Change>,
) {
  var pool = Pool(limit)
  var routes: List<Tracked> = [Tracked { anchor: root, trails: [0] }], peak = 1, in_use = 1
  for time, change in changes {
    if routes.is_empty() { break }
    match change {
      :extend(picks, length) => {
        parents =
          picks.first_items((limit - in_use) / length).map(pick => routes[Int(pick) % routes.size])
        survivors = List.filled_by(parents.size, at => u32(at))

        // Each stretch has a trail of its own, whose last digit is one less than its length.
        trails = survivors.map(at => u64((time + 1) * 100 + Int(at) * 10 + length - 1))
        var anchors = parents.map(parent => parent.anchor)
        pool.extend(survivors, u8(length), edit anchors, at => trails[at])
        pool.end_the_rest(u8(length))
        peak = max(peak, in_use + survivors.size * length)
        routes = survivors.map(at => {
          Tracked { anchor: anchors[at], trails: parents[at].trails + [trails[at]] }
        })
      }
      :keep_only(pick) => {
        routes = [routes[Int(pick) % routes.size]]
        pool.keep_only(routes[0].anchor)
      }
    }

    in_use =
      Set.of(routes.flat_map(tracked => tracked.trails)).keys().sum(trail => Int(trail % 10) + 1)
    expect routes.all(tracked => trails_of(pool, tracked.anchor) == tracked.trails)
    expect pool.free_slots() == limit - in_use and pool.peak == peak
  }
}

test "a shared ancestor is freed with the last route that uses it" {
  var pool = Pool(10), trunk = [root]
  pool.extend([0], 3, edit trunk, _ => 1)
  pool.end_the_rest(3)
  var branches = [trunk[0]; 2]
  pool.extend([0, 1], 3, edit branches, at => u64(at) + 2)
  pool.end_the_rest(3)
  expect pool.free_slots() == 0
  pool.keep_only(branches[1])
  expect pool.free_slots() == 3 and trails_of(pool, branches[1]) == [0, 1, 3]
  pool.end_the_rest(3)
  expect pool.free_slots() == 10
}
