// The lemmas for pool.stet, and the terms that only its proofs use.
part of pool

spec fn is_alike(a: Stretch, b: Stretch) -> Bool {
  a.trail == b.trail
    and a.parent == b.parent
    and Int(a.depth) == Int(b.depth)
    and Int(a.length) == Int(b.length)
}

// Whether the stretches are as they were, but with free ones after them.
spec fn has_grown(stretches: [Stretch], before: [Stretch]) -> Bool {
  stretches.size >= before.size
    and slots_held(stretches) == slots_held(before)
    and (every index, each in stretches {
      if index < before.size { identical(each, before[index]) } else { each.users == 0 }
    })
    and every index in 0..stretches.size + 1 {
      followers(stretches, index) == followers(before, index)
    }
}

// Whether the stretches are as they were, but for losing users.
spec fn has_thinned(stretches: [Stretch], before: [Stretch]) -> Bool {
  stretches.size == before.size and every index, each in stretches {
    is_alike(each, before[index]) and each.users <= before[index].users
  }
}

spec fn length_at(stretches: [Stretch], index: u32) -> Int {
  if index < stretches.size { Int(stretches[index].length) } else { 0 }
}

// Returns how many of the listed stretches follow one.
spec fn links(stretches: [Stretch], listed: [u32], index: Int) -> Int {
  listed.count(
    each => each < stretches.size and stretches[each].depth > 0 and stretches[each].parent == index
  )
}

// Whether each listed stretch has lost a user, and `gone` has those that were left with none.
spec fn has_dropped(stretches: [Stretch], before: [Stretch], listed: [u32], gone: [u32]) -> Bool {
  has_thinned(stretches, before)
    and (every index in gone { index < stretches.size and listed.has(index) })
    and slots_held(stretches) + gone.sum(index => length_at(before, index)) == slots_held(before)
    and every index, each in stretches {
      each.users + times(listed, index) == before[index].users
        and times(gone, index) == Int(each.users == 0 and before[index].users > 0)
        and followers(stretches, index) + links(before, gone, index) == followers(before, index)
    }
}

proof fn user_is_dropped(
  first: [Stretch],
  before: [Stretch],
  after: [Stretch],
  listed: [u32],
  gone: [u32],
  index: u32,
) {
  require has_dropped(before, first, listed, gone), index < before.size, before[index].users > 0
  require identical(after, before.with_item_at(index, Stretch {
    ..before[index],
    users: before[index].users - 1,
  }))

  claim has_dropped(
    after,
    first,
    listed + [index],
    if after[index].users == 0 { gone + [index] } else { gone },
  )
}

proof fn links_are_parents(
  stretches: [Stretch],
  gone: [u32],
  parents: [u32],
  depth: Int,
  index: Int,
) {
  require are_at(stretches, gone, depth), parents.size == gone.size
  require every at, each in gone { parents[at] == stretches[each].parent }
  decreases gone.size
  claim links(stretches, gone, index) == if depth > 0 { times(parents, index) } else { 0 }

  if gone.size > 0 {
    links_are_parents(stretches, gone[..gone.size - 1], parents[..gone.size - 1], depth, index)
  }
}

proof fn stretch_is_added(
  before: [Stretch],
  after: [Stretch],
  lengths: [u8],
  ends: [u32],
  next: [u32],
  vacant: [u32],
  rest: [u32],
  index: u32,
  added: Stretch,
) {
  require is_tree(before, lengths), are_counted(before, ends, next), are_vacant(before, vacant)
  require are_at(before, ends, lengths.size - 1), are_at(before, next, lengths.size)
  require vacant.has(index), ends.has(added.parent), added.users == 1, added.depth == lengths.size
  require every each in rest { vacant.has(each) }
  require every each in 0..before.size {
    times(vacant, each) == times(rest, each) + Int(each == index)
  }

  require before[added.parent].users < u32.max_value()
  require identical(
    after,
    before
      .with_item_at(added.parent, Stretch {
        ..before[added.parent],
        users: before[added.parent].users + 1,
      })
      .with_item_at(index, added),
  )
  claim before[index].users == 0 and before[added.parent].users > 0
  claim is_tree(after, lengths)
    and are_counted(after, ends, next + [index])
    and are_vacant(after, rest)
  claim are_at(after, ends, lengths.size - 1) and are_at(after, next + [index], lengths.size)
  claim slots_held(after) == slots_held(before) + added.length

  prove times(vacant, index) > 0 and times(ends, added.parent) > 0
  prove before[index].users == 0 and before[added.parent].users > 0
  prove followers(before, index) == 0 and times(ends, index) == 0 and times(next, index) == 0
  prove every each in before {
    not (each.users > 0 and each.depth > 0 and each.parent == index)
  }

  prove not ends.has(index) and not next.has(index)
  prove every each in 0..before.size {
    followers(after, each) == followers(before, each) + Int(each == added.parent)
  }
}
