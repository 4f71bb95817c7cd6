// The fixed pool that holds the positions of live particles and of their ancestors.
//
// A position takes one slot, and is kept as the move that led to it. A route's slots are grouped in
// stretches, which each point to the one before, so the stretches form a tree and routes share
// whatever past they have in common. A stretch counts its users, and is freed when the last goes.
part proofs/pool

import ./picker

pub type SlotCount = Int where 1 <= it < 1 << 32

// The stretch that has just the start.
pub const root: u32 = 0

pub const prefetch_distance = 32

// `users` counts the routes that end here and the stretches that follow. It's 0 if this one is
// free. Only proofs keep its depth in the tree, and its number of slots.
pub data Stretch {
  trail: u64,
  parent: u32,
  users: u32,
  depth: ProofOnly<Size> = proof_only(0),
  length: ProofOnly<u8> = proof_only(1),
}

// Routes grow together, so `lengths` has the slots in a stretch at each depth of the tree. `ends`
// has the last stretch of each surviving route, and `next_ends` has those that are being added to
// them. A vacant stretch is reused before a new one is made.
pub type Pool {
  pub readonly limit: SlotCount,
  pub readonly peak: Size = 1,  // This is the most slots that were ever in use at once.
  pub readonly lengths: List<u8> = [1],
  pub readonly stretches: List<Stretch> = [Stretch { trail: 0, parent: root, users: 1 }],
  pub readonly ends: List<u32> = [root],
  pub readonly next_ends: List<u32> = [],
  used: Size = 1,
  vacant: List<u32> = [],
}
  claim @used <= @peak <= @limit and @stretches.size <= 1 << 32
  claim @used == slots_held(@stretches)
  claim are_counted(@stretches, @ends, @next_ends) and are_vacant(@stretches, @vacant)
  claim is_tree(@stretches, @lengths) and every length in @lengths { length > 0 }
  claim are_at(@stretches, @ends, @lengths.size - 1)
    and are_at(@stretches, @next_ends, @lengths.size)

spec fn slots_held(stretches: [Stretch]) -> Int {
  stretches.sum(each => if each.users > 0 { Int(each.length) } else { 0 })
}

spec fn times(listed: [u32], index: Int) -> Int { listed.count(each => each == index) }

spec fn followers(stretches: [Stretch], index: Int) -> Int {
  stretches.count(each => each.users > 0 and each.depth > 0 and each.parent == index)
}

// Whether each stretch's users are the stretches that follow it, and its places in these lists.
spec fn are_counted(stretches: [Stretch], ends: [u32], more: [u32]) -> Bool {
  every index, each in stretches {
    each.users == followers(stretches, index) + times(ends, index) + times(more, index)
  }
}

// Whether a list has each free stretch once, and no other.
spec fn are_vacant(stretches: [Stretch], listed: [u32]) -> Bool {
  (every index in listed { index < stretches.size })
    and every index, each in stretches { times(listed, index) == Int(each.users == 0) }
}

spec fn is_tree(stretches: [Stretch], lengths: [u8]) -> Bool {
  lengths.size > 0 and every each in stretches {
    each.users == 0
      or (each.depth <= lengths.size
        and (each.depth == lengths.size or each.length == lengths[each.depth])
        and (each.depth == 0
          or (each.parent < stretches.size and stretches[each.parent].depth == each.depth - 1)))
  }
}

spec fn are_at(stretches: [Stretch], listed: [u32], depth: Int) -> Bool {
  every index in listed { index < stretches.size and stretches[index].depth == depth }
}

// Whether the stretches that are being added all have this length.
pub spec fn Pool.grows_by(self, length: u8) -> Bool {
  every each in @stretches {
    each.users == 0 or each.depth < @lengths.size or each.length == length
  }
}

pub spec fn Pool.holds_at(self, index: u32, depth: Int) -> Bool {
  index < @stretches.size and @stretches[index].users > 0 and @stretches[index].depth == depth
}

// Whether no stretch is being added.
pub spec fn Pool.is_at_rest(self) -> Bool {
  @next_ends.is_empty()
    and every each in @stretches { each.users == 0 or each.depth < @lengths.size }
}

// What a stretch adds to a route.
pub spec data Run { trail: u64, length: u8 }

// Returns what's read by following the parents from an anchor, in order from the start.
pub spec fn route_to(stretches: [Stretch], anchor: u32) -> List<Run> {
  opaque
  if anchor < stretches.size { path(stretches, anchor, stretches[anchor].depth) } else { [] }
}

spec fn path(stretches: [Stretch], index: u32, depth: Int) -> List<Run> {
  decreases depth

  if depth <= 0 or index >= stretches.size { return [] }
  last = stretches[index]
  path(stretches, last.parent, depth - 1) + [Run { trail: last.trail, length: last.length }]
}

// Returns the stretch that's this many before another.
spec fn ancestor(stretches: [Stretch], index: u32, back: Int) -> u32 {
  decreases back

  if back <= 0 { return index }
  child = ancestor(stretches, index, back - 1)
  if child < stretches.size { stretches[child].parent } else { child }
}

// Whether the route that ends at an anchor goes through a stretch.
pub spec fn Pool.passes(self, anchor: u32, index: u32) -> Bool {
  anchor < @stretches.size and any back in 0..=Int(@stretches[anchor].depth) {
    ancestor(@stretches, anchor, back) == index
  }
}

// A stretch is freed once no surviving route uses it, and never before.
pub proof fn holds_just_what_routes_use(routes: Pool, index: u32) {
  require index < routes.stretches.size
  claim (routes.stretches[index].users > 0)
    == any end in routes.ends + routes.next_ends { routes.passes(end, index) }

  if routes.stretches[index].users > 0 { held_is_used(routes, index) }
  prove every end in routes.ends + routes.next_ends {
    every back in 0..=Int(routes.stretches[end].depth) {
      ancestor(routes.stretches, end, back) != index or routes.stretches[index].users > 0
    }
  } by {
    ancestor_is_held(routes, end, back)
  }
}

// Returns a pool with one route, which has only the start.
pub fn Pool.new(limit: SlotCount) -> Pool {
  claim result.limit == limit
    and result.is_at_rest()
    and result.lengths == [1]
    and result.ends == [root]

  claim route_to(result.stretches, root) == []

  Pool { limit }
}

pub fn Pool.free_slots(self) -> Int { @limit - @used }

// Particles carry their latest positions until the next `extend`, and those need slots too.
pub fn Pool.set_aside(edit self, slots: Size) {
  require slots <= @free_slots()
  proved require slots <= @free_slots()

  @peak = max(@peak, @used + slots)
}

// Adds a stretch of `length` moves to the route that ends at each survivor's anchor, and moves the
// anchor there. A survivor is an index into `anchors`, and `trail_of` gives its moves.
pub inline fn Pool.extend(
  edit self,
  survivors: [u32],
  length: u8,
  edit anchors: [u32],
  trail_of: fn(u32) -> u64,
) {
  proved require @grows_by(length), picker.is_rising(survivors)
  proved require survivors.size * length <= @free_slots()
  proved require every survivor in survivors {
    survivor < anchors.size and @ends.has(anchors[survivor])
  }

  claim @free_slots() == (old self).free_slots() - survivors.size * length and @grows_by(length)
  claim @next_ends == old @next_ends + survivors.map(survivor => anchors.get(survivor) else root)
  claim every survivor in survivors {
    route_to(@stretches, anchors[survivor])
      == route_to(old @stretches, (old anchors)[survivor])
        + [Run { trail: trail_of(survivor), length }]
  }

  claim every end in old @ends + old @next_ends {
    route_to(@stretches, end) == route_to(old @stretches, end)
  }

  @set_aside(survivors.size * length)
  make_vacant(edit @stretches, edit @vacant, survivors.size)
  fresh = @vacant.last_items(survivors.size)
  spec spare = @vacant[..@vacant.size - survivors.size]
  prove @vacant == spare + fresh
  for at, survivor in survivors {
    invariant is_growing(old self, @stretches, fresh[..at], spare + fresh[at..], length)
    invariant every later in at..survivors.size {
      anchors[survivors[later]] == (old anchors)[survivors[later]]
    }

    invariant every done in 0..at {
      anchors[survivors[done]] == fresh[done]
        and is_added(
          @stretches,
          fresh[done],
          (old anchors)[survivors[done]],
          trail_of(survivors[done]),
          length,
        )
    }

    if at + prefetch_distance < fresh.size {
      @stretches.prefetch(fresh[at + prefetch_distance])
      @stretches.prefetch(anchors[survivors[at + prefetch_distance]])
    }

    parent = replace(edit anchors[survivor], fresh[at])
    added = Stretch {
      trail: trail_of(survivor),
      parent,
      users: 1,
      depth: proof_only(@lengths.size),
      length: proof_only(length),
    }

    spec was = @stretches
    @stretches[parent].users += 1
    @stretches[fresh[at]] = added
    proof stretch_is_added(old self, was, @stretches, spare, fresh, at, added)
  }

  prove every done, survivor in survivors {
    route_to(@stretches, anchors[survivor])
      == route_to(old @stretches, (old anchors)[survivor])
        + [Run { trail: trail_of(survivor), length }]
  } by {
    prove (@next_ends + fresh)[@next_ends.size + done] == fresh[done]
    route_grows(old self, @stretches, fresh[done])
  }

  proof routes_stay(old self, @stretches)
  @used += survivors.size * length
  @next_ends.extend(fresh)
  @vacant.truncate(@vacant.size - survivors.size)
}

// Makes new stretches until this many are vacant.
fn make_vacant(edit stretches: List<Stretch>, edit vacant: List<u32>, count: Size) {
  proved require are_vacant(stretches, vacant)
  claim stretches.size <= max(old stretches.size, 1 << 32)
  claim vacant.size >= count
    and are_vacant(stretches, vacant)
    and has_grown(stretches, old stretches)

  while vacant.size < count {
    vacant.push(u32(stretches.size))
    stretches.push(Stretch { trail: 0, parent: root, users: 0 })
  }
}

// Ends every route that hasn't been extended, by this length, since the last call.
pub fn Pool.end_the_rest(edit self, length: u8) {
  proved require length > 0, @grows_by(length)
  claim @is_at_rest() and @ends == old @next_ends and @lengths == old @lengths + [length]
  claim every end in @ends { route_to(@stretches, end) == route_to(old @stretches, end) }

  @used -= release(edit @stretches, edit @vacant, edit @ends, @lengths, proof_only(@next_ends))
  swap(edit @ends, edit @next_ends)
  @lengths.push(length)
}

// Ends every route but the one with this anchor.
pub fn Pool.keep_only(edit self, anchor: u32) {
  proved require @is_at_rest(), @ends.has(anchor)
  claim @is_at_rest() and @ends == [anchor]
  claim route_to(@stretches, anchor) == route_to(old @stretches, anchor)
  claim @free_slots() >= @limit - @lengths.sum()

  @stretches[anchor].users += 1
  prove times(@ends, anchor) > 0

  @used -= release(edit @stretches, edit @vacant, edit @ends, @lengths, proof_only([anchor]))
  @ends.push(anchor)
  proof one_route_is_thin(self, @lengths.size)
}

// Ends the routes in `ends`, frees the positions that no `kept` route uses, and returns how many.
//
// It takes all the routes back by one stretch at a time. Following each to its end would be
// simpler, but then every read would have to wait for the one before, and most miss the cache.
fn release(
  edit stretches: [Stretch],
  edit vacant: List<u32>,
  edit ends: List<u32>,
  lengths: [u8],
  kept: ProofOnly<List<u32>>,
) -> Size {
  proved require are_counted(stretches, ends, kept), are_vacant(stretches, vacant)
  proved require is_tree(stretches, lengths), are_at(stretches, ends, lengths.size - 1)
  claim ends.is_empty() and are_counted(stretches, [], kept) and are_vacant(stretches, vacant)
  claim has_thinned(stretches, old stretches)
    and result == slots_held(old stretches) - slots_held(stretches)

  var slots: Size = 0
  for depth, length in reverse lengths {
    invariant has_thinned(stretches, old stretches) and are_vacant(stretches, vacant)
    invariant if depth > 0 {
      are_counted(stretches, ends, kept) and are_at(stretches, ends, depth - 1)
    } else {
      are_counted(stretches, [], kept)
    }

    spec before = stretches[..]
    prove every index in ends { stretches[index].users > 0 } by { prove times(ends, index) > 0 }
    freed = drop_users(edit stretches, edit ends)
    if freed == 0 { break }
    ends.truncate(freed)
    vacant.extend(ends)
    slots += freed * length
    spec gone = ends
    prove every index in gone {
      before[index].length == length and before[index].depth == depth
    }

    proof sum_bounds(gone, index => length_at(before, index), length, length)
    for edit index in ends { index = stretches[index].parent }
    prove every index in 0..stretches.size {
      links(before, gone, index) == if depth > 0 { times(ends, index) } else { 0 }
    } by {
      links_are_parents(before, gone, ends, depth, index)
    }
  }

  ends.clear()
  slots
}

// Takes a user from each stretch that's listed. Leaves those that have none left at the front of
// the list, and returns how many there are.
fn drop_users(edit stretches: [Stretch], edit listed: [u32]) -> Size {
  claim result <= listed.size
    and has_dropped(stretches, old stretches, old listed, listed[..result])

  var freed: Size = 0
  for at in 0..listed.size {
    if at + prefetch_distance < listed.size { stretches.prefetch(listed[at + prefetch_distance]) }
    spec (was, gone) = (stretches[..], listed[..freed])
    index = listed[at]
    stretches[index].users -= 1
    listed[freed] = index
    freed += Int(stretches[index].users == 0)
    proof user_is_dropped(old stretches, was, stretches, (old listed)[..at], gone, index)
  }

  freed
}
