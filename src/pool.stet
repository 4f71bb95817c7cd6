// The fixed pool that holds the positions of live particles and of their ancestors.
//
// Each slot points to the one before it on its route, so the slots form a tree, and routes share
// whatever past they have in common. A slot counts its users, and is freed when the last one goes.
import ./terrain { Place }

pub type SlotCount = Int where 1 <= it <= no_parent

const no_parent: u32 = 0xffff_ffff
const prefetch_distance = 32

// `users` counts the Routes that end here and the slots that follow this one. It's 0 if it's free.
type Slot { place: Place, parent: u32, users: u32 }

// The room for `limit` slots is set aside at the start, and `slots` only has those that have ever
// been used. A vacant one is always reused first. `released` has the slots that still count a user
// that has gone.
pub type Pool {
  pub readonly limit: SlotCount,
  slots: List<Slot>,
  vacant: List<u32>,
  released: List<u32> = [],
}
  claim @slots.size <= @limit

// Keeps a route's positions in the pool. It can't be copied, so it can't be released twice, or used
// once it has been.
pub unique type Route { end: u32 }

// Returns a pool, and its one route so far, which has only the start.
pub fn Pool.start_at(start: Place, limit: SlotCount) -> (Pool, Route) {
  var slots = List<Slot>(), vacant = List<u32>()
  slots.reserve(limit)
  vacant.reserve(limit)
  slots.push(Slot { place: start, parent: no_parent, users: 1 })
  (Pool { limit, slots, vacant }, Route { end: 0 })
}

pub fn Pool.free_slots(self) -> Int { @limit - @slots.size + @vacant.size }

// Returns the most slots that were ever in use at once.
pub fn Pool.peak(self) -> Int { @slots.size }

// Returns a second hold on the same positions. That takes no slot.
pub fn Pool.fork(edit self, route: Route) -> Route {
  @slots[route.end].users += 1
  Route { end: route.end }
}

// Adds a position to a route, which takes one slot.
pub inline fn Pool.extend(edit self, take route: Route, place: Place) -> Route {
  require @free_slots() > 0
  claim @free_slots() == (old self).free_slots() - 1

  // The new slot replaces the route as a user of its parent, so the parent needn't be touched.
  slot = Slot { place, parent: route.end, users: 1 }
  if @vacant.pop() is some(end) {
    @slots[end] = slot
    return Route { end }
  }

  @slots.push(slot)
  Route { end: u32(@slots.size - 1) }
}

// Ends a route. Its positions stay in the pool until the next `collect`.
pub fn Pool.release(edit self, take route: Route) { @released.push(route.end) }

// Frees the positions that no surviving route uses.
//
// It takes all the released routes back by one position at a time. Following each to its end would
// be simpler, but then every read would have to wait for the one before, and most miss the cache.
pub fn Pool.collect(edit self) {
  while not @released.is_empty() {
    var parents = 0
    for at in 0..@released.size {
      if @released.get(at + prefetch_distance) is some(later) { @slots.prefetch(later) }
      index = @released[at]
      edit slot = @slots[index]
      slot.users -= 1
      if slot.users > 0 { continue }
      @vacant.push(index)
      if slot.parent == no_parent { continue }
      @released[parents] = slot.parent
      parents += 1
    }

    @released.truncate(parents)
  }
}

// Refers to a position without holding it, so it's only for reading a pool that no longer changes.
pub type Position { pub readonly slot: u32 }

pub fn Route.last_position(self) -> Position { Position { slot: @end } }

pub fn Pool.place(self, position: Position) -> Place { @slots[position.slot].place }

// Returns none for the start.
pub fn Pool.previous(self, position: Position) -> Position? {
  parent = @slots[position.slot].parent
  if parent == no_parent { none } else { Position { slot: parent } }
}
