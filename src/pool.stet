// The fixed pool that holds the positions of live particles and of their ancestors.
//
// A position takes one slot, and is kept as the move that led to it. A route's slots are grouped in
// stretches, which each point to the one before, so the stretches form a tree and routes share
// whatever past they have in common. A stretch counts its users, and is freed when the last goes.

pub type SlotCount = Int where 1 <= it < 1 << 32

// The stretch that has just the start.
pub const root: u32 = 0

pub const prefetch_distance = 32

// `users` counts the routes that end here and the stretches that follow. It's 0 if this one is
// free.
pub data Stretch { trail: u64, parent: u32, users: u32 }

// Routes grow together, so `lengths` has the slots in a stretch at each depth of the tree. `ends`
// has the last stretch of each surviving route. A vacant stretch is reused before a new one is
// made.
pub type Pool {
  pub readonly limit: SlotCount,
  pub readonly peak: Size = 1,  // This is the most slots that were ever in use at once.
  pub readonly lengths: List<u8> = [1],
  pub readonly stretches: List<Stretch> = [Stretch { trail: 0, parent: root, users: 1 }],
  used: Size = 1,
  vacant: List<u32> = [],
  ends: List<u32> = [root],
  next_ends: List<u32> = [],
}
  claim @used <= @peak <= @limit

// Returns a pool with one route, which has only the start.
pub fn Pool.new(limit: SlotCount) -> Pool { Pool { limit } }

pub fn Pool.free_slots(self) -> Int { @limit - @used }

// Particles carry their latest positions until the next `extend`, and those need slots too.
pub fn Pool.set_aside(edit self, slots: Size) {
  require slots <= @free_slots()

  @peak = max(@peak, @used + slots)
}

// Adds a stretch of `length` moves to the route that ends at each survivor's anchor, and moves the
// anchor there. A survivor is an index into `anchors`, and `trail_of` gives its moves.
pub inline fn Pool.extend(
  edit self,
  survivors: [u32],
  length: u8,
  edit anchors: [u32],
  trail_of: fn(u32) -> u64,
) {
  first = @take_stretches(survivors.size, length)
  ends = @next_ends[first..first + survivors.size]
  for at, survivor in survivors {
    if at + prefetch_distance < ends.size {
      @stretches.prefetch(ends[at + prefetch_distance])
      @stretches.prefetch(anchors[survivors[at + prefetch_distance]])
    }

    parent = replace(edit anchors[survivor], ends[at])
    @stretches[parent].users += 1
    @stretches[ends[at]] = Stretch { trail: trail_of(survivor), parent, users: 1 }
  }
}

// Moves vacant stretches to `next_ends`, and returns where they start.
fn Pool.take_stretches(edit self, count: Size, length: u8) -> Size {
  @set_aside(count * length)
  @used += count * length
  while @vacant.size < count {
    @vacant.push(u32(@stretches.size))
    @stretches.push(Stretch { trail: 0, parent: root, users: 0 })
  }

  @next_ends.extend(@vacant.last_items(count))
  @vacant.truncate(@vacant.size - count)
  @next_ends.size - count
}

// Ends every route that hasn't been extended, by this length, since the last call.
pub fn Pool.end_the_rest(edit self, length: u8) {
  @release_ends()
  @lengths.push(length)
}

// Ends every route but the one with this anchor.
pub fn Pool.keep_only(edit self, anchor: u32) {
  @stretches[anchor].users += 1
  @next_ends.push(anchor)
  @release_ends()
}

// Replaces the ends with the next ones, and frees the positions that no surviving route uses.
//
// It takes all the routes back by one stretch at a time. Following each to its end would be
// simpler, but then every read would have to wait for the one before, and most miss the cache.
fn Pool.release_ends(edit self) {
  for length in reverse @lengths {
    freed = drop_users(edit @stretches, edit @ends)
    if freed == 0 { break }
    @ends.truncate(freed)
    @vacant.extend(@ends)
    @used -= freed * length
    for edit index in @ends { index = @stretches[index].parent }
  }

  @ends.clear()
  swap(edit @ends, edit @next_ends)
}

// Takes a user from each stretch that's listed. Leaves those that have none left at the front of
// the list, and returns how many there are.
fn drop_users(edit stretches: [Stretch], edit listed: [u32]) -> Size {
  var freed: Size = 0
  for at in 0..listed.size {
    if at + prefetch_distance < listed.size { stretches.prefetch(listed[at + prefetch_distance]) }
    index = listed[at]
    stretches[index].users -= 1
    listed[freed] = index
    freed += Int(stretches[index].users == 0)
  }

  freed
}
