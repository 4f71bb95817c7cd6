// The fixed pool that holds the positions of live particles and of their ancestors.
//
// A position takes one slot, and is kept as the move that led to it. A route's slots are grouped in
// stretches, which each point to the one before, so the stretches form a tree and routes share
// whatever past they have in common. A stretch counts its users, and is freed when the last goes.

pub type SlotCount = Int where 1 <= it < 1 << 32

// The stretch that has just the start.
pub const root: u32 = 0

const prefetch_distance = 32

// `users` counts the routes that end here and the stretches that follow. It's 0 if this one is
// free.
pub data Stretch { trail: u64, parent: u32, users: u32 }

// Routes grow together, so `lengths` has the slots in a stretch at each depth of the tree. `ends`
// has the last stretch of each surviving route. A vacant stretch is reused before a new one is
// made.
pub type Pool {
  pub readonly limit: SlotCount,
  pub readonly peak: Size = 1,  // This is the most slots that were ever in use at once.
  pub readonly lengths: List<u8> = [1],
  pub readonly stretches: List<Stretch> = [Stretch { trail: 0, parent: root, users: 1 }],
  used: Size = 1,
  vacant: List<u32> = [],
  ends: List<u32> = [root],
}
  tested claim @used <= @peak <= @limit

// Returns a pool with one route, which has only the start.
pub fn Pool.new(limit: SlotCount) -> Pool { Pool { limit } }

pub fn Pool.free_slots(self) -> Int { @limit - @used }

// Particles carry their latest positions until the next `extend`, and those need slots too.
pub fn Pool.set_aside(edit self, slots: Size) {
  require slots <= @free_slots()

  @peak = max(@peak, @used + slots)
}

// Adds each survivor's trail, of `length` moves, to the route that ends at its anchor, and moves
// the anchor there. Every other route ends. A survivor is an index into the two lists.
pub fn Pool.extend(edit self, survivors: [u32], length: u8, trails: [u64], edit anchors: [u32]) {
  @set_aside(survivors.size * length)
  @used += survivors.size * length
  while @vacant.size < survivors.size {
    @vacant.push(u32(@stretches.size))
    @stretches.push(Stretch { trail: 0, parent: root, users: 0 })
  }

  ends = @vacant.split_off(@vacant.size - survivors.size)
  link(edit @stretches, ends, survivors, trails, edit anchors)
  @release(replace(edit @ends, ends))
  @lengths.push(length)
}

fn link(
  edit stretches: [Stretch],
  ends: [u32],
  survivors: [u32],
  trails: [u64],
  edit anchors: [u32],
) {
  require ends.size == survivors.size, trails.size == anchors.size

  for at, survivor in survivors {
    if at + prefetch_distance < ends.size { stretches.prefetch(ends[at + prefetch_distance]) }
    parent = replace(edit anchors[survivor], ends[at])
    stretches[parent].users += 1
    stretches[ends[at]] = Stretch { trail: trails[survivor], parent, users: 1 }
  }
}

// Ends every route but the one with this anchor.
pub fn Pool.keep_only(edit self, anchor: u32) {
  @stretches[anchor].users += 1
  @release(replace(edit @ends, [anchor]))
}

// Takes a user from each of these ends, and frees the positions that no surviving route uses.
//
// It takes all the routes back by one stretch at a time. Following each to its end would be
// simpler, but then every read would have to wait for the one before, and most miss the cache.
fn Pool.release(edit self, take released: List<u32>) {
  for length in reverse @lengths {
    freed = drop_users(edit @stretches, edit released)
    if freed == 0 { return }
    released.truncate(freed)
    @vacant.extend(released)
    @used -= freed * length
    for edit index in released { index = @stretches[index].parent }
  }
}

// Takes a user from each stretch that's listed. Leaves those that have none left at the front of
// the list, and returns how many there are.
fn drop_users(edit stretches: [Stretch], edit listed: [u32]) -> Size {
  var freed: Size = 0
  for at in 0..listed.size {
    if at + prefetch_distance < listed.size { stretches.prefetch(listed[at + prefetch_distance]) }
    index = listed[at]
    stretches[index].users -= 1
    listed[freed] = index
    freed += Int(stretches[index].users == 0)
  }

  freed
}
