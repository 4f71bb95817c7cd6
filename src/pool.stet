// The fixed pool that holds the positions of live particles and of their ancestors.
//
// Each slot points to the one before it on its route, so the slots form a tree, and routes share
// whatever past they have in common. A slot counts its users, and is freed when the last one goes.
import ./terrain { Place }

pub type SlotCount = Int where 1 <= it < 1 << 32

// The slot that has the start, and is its own parent.
pub const root: u32 = 0

const prefetch_distance = 32

// `users` counts the routes that end here and the slots that follow this one. It's 0 if it's free.
type Slot { place: Place, parent: u32, users: u32 }

// The room for `limit` slots is set aside at the start, and `slots` only has those that have ever
// been used. A vacant one is always reused first. `ends` has the last slot of each surviving route.
pub type Pool {
  pub readonly limit: SlotCount,
  slots: List<Slot>,
  vacant: List<u32> = [],
  ends: List<u32> = [root],
}
  tested claim @slots.size <= @limit

// Returns a pool with one route, which has only the start.
pub fn Pool.new(start: Place, limit: SlotCount) -> Pool {
  var slots = List<Slot>()
  slots.reserve(limit)
  slots.push(Slot { place: start, parent: root, users: 1 })
  Pool { limit, slots }
}

pub fn Pool.free_slots(self) -> Int { @limit - @slots.size + @vacant.size }

// Returns the most slots that were ever in use at once.
pub fn Pool.peak(self) -> Int { @slots.size }

// Adds each survivor's place to the route that ends at its anchor, and moves the anchor there.
// Every other route ends. A survivor is an index into the two lists.
pub fn Pool.extend(edit self, survivors: [u32], places: [Place], edit anchors: [u32]) {
  require survivors.size <= @free_slots()

  while @vacant.size < survivors.size {
    @vacant.push(u32(@slots.size))
    @slots.push(Slot { place: places[0], parent: root, users: 0 })
  }

  ends = @vacant.split_off(@vacant.size - survivors.size)
  for at, survivor in survivors {
    parent = replace(edit anchors[survivor], ends[at])
    @slots[parent].users += 1
    @slots[ends[at]] = Slot { place: places[survivor], parent, users: 1 }
  }

  @release(replace(edit @ends, ends))
}

// Ends every route but the one with this anchor.
pub fn Pool.keep_only(edit self, anchor: u32) {
  @slots[anchor].users += 1
  @release(replace(edit @ends, [anchor]))
}

// Takes a user from each of these slots, and frees the positions that no surviving route uses.
//
// It takes all the routes back by one position at a time. Following each to its end would be
// simpler, but then every read would have to wait for the one before, and most miss the cache.
fn Pool.release(edit self, take released: List<u32>) {
  while not released.is_empty() {
    var parents = 0
    for at in 0..released.size {
      if released.get(at + prefetch_distance) is some(later) { @slots.prefetch(later) }
      index = released[at]
      edit slot = @slots[index]
      slot.users -= 1
      if slot.users > 0 { continue }
      @vacant.push(index)
      if index == root { continue }
      released[parents] = slot.parent
      parents += 1
    }

    released.truncate(parents)
  }
}

pub fn Pool.place(self, slot: u32) -> Place { @slots[slot].place }

// Returns none for the start.
pub fn Pool.previous(self, slot: u32) -> u32? {
  if slot == root { none } else { @slots[slot].parent }
}
