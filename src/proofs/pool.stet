// The lemmas for pool.stet, and the terms that only its proofs use.
part of pool

spec fn is_alike(a: Stretch, b: Stretch) -> Bool {
  a.trail == b.trail
    and a.parent == b.parent
    and Int(a.depth) == Int(b.depth)
    and Int(a.length) == Int(b.length)
}

// Whether the stretches are as they were, but with free ones after them.
spec fn has_grown(stretches: [Stretch], before: [Stretch]) -> Bool {
  stretches.size >= before.size
    and slots_held(stretches) == slots_held(before)
    and (every index, each in stretches {
      if index < before.size { identical(each, before[index]) } else { each.users == 0 }
    })
    and every index in 0..stretches.size + 1 {
      followers(stretches, index) == followers(before, index)
    }
}

// Whether the stretches are as they were, but for losing users.
spec fn has_thinned(stretches: [Stretch], before: [Stretch]) -> Bool {
  stretches.size == before.size and every index, each in stretches {
    is_alike(each, before[index]) and each.users <= before[index].users
  }
}

spec fn length_at(stretches: [Stretch], index: u32) -> Int {
  if index < stretches.size { Int(stretches[index].length) } else { 0 }
}

// Returns how many of the listed stretches follow one.
spec fn links(stretches: [Stretch], listed: [u32], index: Int) -> Int {
  listed.count(
    each => each < stretches.size and stretches[each].depth > 0 and stretches[each].parent == index
  )
}

// Whether each listed stretch has lost a user, and `gone` has those that were left with none.
spec fn has_dropped(stretches: [Stretch], before: [Stretch], listed: [u32], gone: [u32]) -> Bool {
  has_thinned(stretches, before)
    and (every index in gone { index < stretches.size and listed.has(index) })
    and slots_held(stretches) + gone.sum(index => length_at(before, index)) == slots_held(before)
    and every index, each in stretches {
      each.users + times(listed, index) == before[index].users
        and times(gone, index) == Int(each.users == 0 and before[index].users > 0)
        and followers(stretches, index) + links(before, gone, index) == followers(before, index)
    }
}

proof fn user_is_dropped(
  first: [Stretch],
  before: [Stretch],
  after: [Stretch],
  listed: [u32],
  gone: [u32],
  index: u32,
) {
  require has_dropped(before, first, listed, gone), index < before.size, before[index].users > 0
  require identical(after, before.with_item_at(index, Stretch {
    ..before[index],
    users: before[index].users - 1,
  }))

  claim has_dropped(
    after,
    first,
    listed + [index],
    if after[index].users == 0 { gone + [index] } else { gone },
  )
}

proof fn links_are_parents(
  stretches: [Stretch],
  gone: [u32],
  parents: [u32],
  depth: Int,
  index: Int,
) {
  require are_at(stretches, gone, depth), parents.size == gone.size
  require every at, each in gone { parents[at] == stretches[each].parent }
  decreases gone.size
  claim links(stretches, gone, index) == if depth > 0 { times(parents, index) } else { 0 }

  if gone.size > 0 {
    links_are_parents(stretches, gone[..gone.size - 1], parents[..gone.size - 1], depth, index)
  }
}

// Whether each stretch that was held still has the same contents.
spec fn keeps_held(stretches: [Stretch], before: [Stretch]) -> Bool {
  stretches.size >= before.size
    and every index, each in before { each.users == 0 or is_alike(stretches[index], each) }
}

// Whether a stretch is held, and has these contents.
spec fn is_added(stretches: [Stretch], index: u32, parent: u32, trail: u64, length: u8) -> Bool {
  stretches.get(index) is some(added)
    and added.users > 0
    and added.parent == parent
    and added.trail == trail
    and added.length == length
}

proof fn path_stays(routes: Pool, stretches: [Stretch], index: u32) {
  require keeps_held(stretches, routes.stretches),
    index < routes.stretches.size,
    routes.stretches[index].users > 0

  spec depth = Int(routes.stretches[index].depth)

  decreases depth

  claim path(stretches, index, depth) == path(routes.stretches, index, depth)

  if depth > 0 {
    path_stays(routes, stretches, routes.stretches[index].parent)
  }
}

proof fn routes_stay(routes: Pool, stretches: [Stretch]) {
  require keeps_held(stretches, routes.stretches)
  claim every end in routes.ends + routes.next_ends {
    route_to(stretches, end) == route_to(routes.stretches, end)
  } by {
    path_stays(routes, stretches, end)
  }
}

proof fn route_grows(routes: Pool, stretches: [Stretch], index: u32) {
  require keeps_held(stretches, routes.stretches), index < stretches.size

  spec added = stretches[index]

  require routes.ends.has(added.parent), added.depth == routes.lengths.size

  claim route_to(stretches, index)
    == route_to(routes.stretches, added.parent) + [Run { trail: added.trail, length: added.length }]

  path_stays(routes, stretches, added.parent)
}

proof fn ancestor_is_held(routes: Pool, end: u32, back: Int) {
  require end < routes.stretches.size,
    routes.stretches[end].users > 0,
    0 <= back <= routes.stretches[end].depth

  spec index = ancestor(routes.stretches, end, back)

  decreases back

  claim index < routes.stretches.size and routes.stretches[index].users > 0
  claim routes.stretches[index].depth == routes.stretches[end].depth - back

  if back > 0 { ancestor_is_held(routes, end, back - 1) }
}

// Following a held stretch's followers leads to the end of a route.
proof fn held_is_used(routes: Pool, index: u32) {
  require index < routes.stretches.size <= 1 << 32, routes.stretches[index].users > 0
  decreases routes.lengths.size - routes.stretches[index].depth
  claim any end in routes.ends + routes.next_ends { is_on_route(routes.stretches, end, index) }

  if routes.stretches.find_where(each => each.users > 0 and each.depth > 0 and each.parent == index)
      is some(child) {
    held_is_used(routes, u32(child))
  } else {
    prove routes.ends.has(index) or routes.next_ends.has(index)
  }
}

spec fn is_on_route(stretches: [Stretch], end: u32, index: u32) -> Bool {
  end < stretches.size
    and index < stretches.size
    and stretches[end].depth >= stretches[index].depth
    and ancestor(stretches, end, stretches[end].depth - stretches[index].depth) == index
}

spec fn slots_above(stretches: [Stretch], depth: Int) -> Int {
  stretches.sum(each => if each.users > 0 and each.depth < depth { Int(each.length) } else { 0 })
}

// A pool with one route has at most one stretch at each depth.
proof fn one_route_is_thin(routes: Pool, depth: Int) {
  require routes.ends.size == 1, routes.is_at_rest(), 0 <= depth <= routes.lengths.size
  decreases depth
  claim slots_above(routes.stretches, depth) <= routes.lengths[..depth].sum()

  if depth > 0 {
    one_route_is_thin(routes, depth - 1)
    only = ancestor(routes.stretches, routes.ends[0], routes.lengths.size - depth)
    prove every index, each in routes.stretches {
      each.users == 0 or each.depth != depth - 1 or index == only
    } by {
      if each.users > 0 { held_is_used(routes, u32(index)) }
    }

    one_more_depth(routes.stretches, depth - 1, only, routes.lengths[depth - 1])
  }
}

proof fn one_more_depth(stretches: [Stretch], depth: Int, only: Int, length: u8) {
  require every index, each in stretches {
    each.users == 0 or each.depth != depth or (index == only and each.length == length)
  }

  decreases stretches.size
  claim slots_above(stretches, depth + 1)
    <= slots_above(stretches, depth) + if 0 <= only < stretches.size { Int(length) } else { 0 }

  if stretches.size > 0 {
    one_more_depth(stretches[..stretches.size - 1], depth, only, length)
  }
}

proof fn counts_stay_right(
  before: [Stretch],
  after: [Stretch],
  lengths: [u8],
  ends: [u32],
  next: [u32],
  vacant: [u32],
  rest: [u32],
  index: u32,
  added: Stretch,
) {
  require is_tree(before, lengths), are_counted(before, ends, next), are_vacant(before, vacant)
  require are_at(before, ends, lengths.size - 1), are_at(before, next, lengths.size)
  require vacant.has(index), ends.has(added.parent), added.users == 1, added.depth == lengths.size
  require every each in rest { vacant.has(each) }
  require every each in 0..before.size {
    times(vacant, each) == times(rest, each) + Int(each == index)
  }

  require before[added.parent].users < u32.max_value()
  require identical(
    after,
    before
      .with_item_at(added.parent, Stretch {
        ..before[added.parent],
        users: before[added.parent].users + 1,
      })
      .with_item_at(index, added),
  )
  claim before[index].users == 0 and before[added.parent].users > 0
  claim is_tree(after, lengths)
    and are_counted(after, ends, next + [index])
    and are_vacant(after, rest)
  claim are_at(after, ends, lengths.size - 1) and are_at(after, next + [index], lengths.size)
  claim slots_held(after) == slots_held(before) + added.length

  prove times(vacant, index) > 0 and times(ends, added.parent) > 0
  prove followers(before, index) == 0 and times(ends, index) == 0 and times(next, index) == 0
}

// Whether the pool's claims would hold with these stretches, of which some have been added.
spec fn is_growing(
  routes: Pool,
  stretches: [Stretch],
  added: [u32],
  vacant: [u32],
  length: u8,
) -> Bool {
  opaque
  stretches.size <= 1 << 32
    and is_tree(stretches, routes.lengths)
    and slots_held(stretches) == routes.used + added.size * length
    and are_counted(stretches, routes.ends, routes.next_ends + added)
    and are_vacant(stretches, vacant)
    and are_at(stretches, routes.ends, routes.lengths.size - 1)
    and are_at(stretches, routes.next_ends + added, routes.lengths.size)
    and (every each in stretches {
      each.users == 0 or each.depth < routes.lengths.size or each.length == length
    })
    and keeps_held(stretches, routes.stretches)
    and every index, each in routes.stretches { each.users == 0 or stretches[index].users > 0 }
}

proof fn stretch_is_added(
  routes: Pool,
  before: [Stretch],
  after: [Stretch],
  spare: [u32],
  fresh: [u32],
  at: Int,
  added: Stretch,
) {
  require 0 <= at < fresh.size,
    is_growing(routes, before, fresh[..at], spare + fresh[at..], added.length)
  require routes.ends.has(added.parent), added.users == 1, added.depth == routes.lengths.size
  require added.parent < before.size,
    fresh[at] < before.size,
    before[added.parent].users < u32.max_value()
  require identical(
    after,
    before
      .with_item_at(added.parent, Stretch {
        ..before[added.parent],
        users: before[added.parent].users + 1,
      })
      .with_item_at(fresh[at], added),
  )
  claim before[fresh[at]].users == 0
  claim is_growing(routes, after, fresh[..at + 1], spare + fresh[at + 1..], added.length)

  (index, next, vacant, rest) =
    (fresh[at], routes.next_ends + fresh[..at], spare + fresh[at..], spare + fresh[at + 1..])

  counts_stay_right(before, after, routes.lengths, routes.ends, next, vacant, rest, index, added)
}

pub proof fn route_has_parent(routes: Pool, index: u32, depth: Int) {
  require 0 < depth < routes.lengths.size, routes.holds_at(index, depth)

  spec last = routes.stretches[index]
  claim routes.holds_at(last.parent, depth - 1)
  claim route_to(routes.stretches, index)
    == route_to(routes.stretches, last.parent)
      + [Run { trail: last.trail, length: routes.lengths[depth] }]
}

pub proof fn end_is_held(routes: Pool, index: u32) {
  require routes.ends.has(index)
  claim routes.lengths.size > 0 and routes.holds_at(index, routes.lengths.size - 1)
}

pub proof fn root_has_no_route(routes: Pool, index: u32) {
  require routes.holds_at(index, 0)
  claim route_to(routes.stretches, index) == []
}
