// How the animal moves.
part proofs/gait

import random { Rng }
import ./clearance { Clearance }
import ./deck { Deck }
import ./sight { Views }
import ./survey { Speed }
import ./terrain { Offset, Place, Terrain }

// Only a cell where this many guesses in a row are blocked is worth looking up among the views.
const quick_guesses = 4

// Short moves are dealt from a deck, and longer ones are drawn one at a time.
pub type Gait = dealt(Deck) | drawn(Speed, Clearance)

pub spec fn Gait.speed(self) -> Int {
  match self {
    :dealt(cards) => cards.speed
    :drawn(speed, _) => speed
  }
}

// Whether it was made for this map.
pub spec fn Gait.suits(self, ground: Terrain) -> Bool {
  match self {
    :dealt(cards) => cards.suits(ground)
    :drawn(_, open) => open.suits(ground)
  }
}

// Whether the animal can go from one place to another in a step.
pub spec fn Gait.permits(self, ground: Terrain, from: Place, to: Place) -> Bool {
  (dx, dy) = (to.x - from.x, to.y - from.y)
  deck.is_within(@speed(), dx, dy) and ground.allows(from, dx, dy)
}

pub fn Gait.new(speed: Speed, ground: Terrain) -> Gait {
  claim result.suits(ground) and result.speed() == speed

  if take Deck.of(speed, ground) is some(cards) {
    :dealt(cards)
  } else {
    :drawn(speed, Clearance(ground))
  }
}

// A *trail* is a u32 that has a route's last few moves, with the latest in its low bits.
pub fn Gait.moves_per_trail(self) -> Int { 32 / @bits_per_move() }

// The pool keeps two trails as one. The later has to be full, unless the earlier isn't needed.
pub inline fn joined(earlier: u32, trail: u32) -> u64 { (u64(earlier) << 32) | u64(trail) }

pub fn Gait.bits_per_move(self) -> Int {
  match self {
    :dealt(_) => 8
    :drawn(_, _) => 32
  }
}

pub spec fn Gait.last_move(self, trail: u64) -> Offset {
  match self {
    :dealt(cards) => cards.offset(u8(trail % 256))
    :drawn(_, _) => Offset { x: u16(trail % 65_536), y: u16(trail / 65_536 % 65_536) }
  }
}

// Whether a particle has made a move that's permitted, and has added just that to its trail.
pub spec fn Gait.is_step(
  self,
  ground: Terrain,
  from: Place,
  before: u32,
  to: Place,
  trail: u32,
) -> Bool {
  opaque
  @permits(ground, from, to)
    and to.minus(@last_move(trail)) == from
    and (self is :drawn(_, _) or (trail >> 8) == (before & 0xff_ffff))
}

// Undoes the move that led to this place. `trail` can have an earlier one in its high half.
pub inline fn Gait.step_back(self, edit place: Place, edit trail: u64) {
  claim place == (old place).minus(@last_move(old trail))
    and trail == (old trail) >> @bits_per_move()

  match self {
    :dealt(cards) => {
      place = place.minus(cards.offset(u8.wrap(trail)))
      trail >>= 8
    }
    :drawn(_, _) => {
      place = place.minus(Offset { x: u16.wrap(trail), y: u16.wrap(trail >> 16) })
      trail >>= 32
    }
  }
}

// Guesses the place that the animal goes to from each origin, and adds that move to its trail. A
// guess that crosses impassable ground or leaves the map goes no further, and others are made until
// one is clear, as staying put always is. `blocked` is scratch space.
pub fn Gait.wander(
  self,
  ground: Terrain,
  origins: [Place],
  edit places: [Place],
  edit trails: [u32],
  edit blocked: [u32],
  edit views: Views,
  edit rng: Rng,
) {
  require places.size == origins.size, trails.size == origins.size
  require blocked.size == origins.size, origins.size <= deck.max_hand
  proved require @suits(ground)
  claim every at, from in origins {
    if ground.is_ground(from.x, from.y) {
      @is_step(ground, from, (old trails)[at], places[at], trails[at])
    }
  }

  match self {
    :dealt(cards) => {
      var count = cards.deal(ground, origins, edit places, edit trails, edit blocked, edit rng)
      while count > 0 {
        // Just the particles that are listed are still blocked.
        invariant count <= blocked.size
          and cards.is_hand(ground, origins, places, trails, blocked[..count])
        invariant every at, trail in trails { (trail >> 8) == ((old trails)[at] & 0xff_ffff) }

        count = cards.deal_again(
          ground,
          origins,
          edit places,
          edit trails,
          edit blocked[..count],
          edit rng,
        )
      }

      prove every at, from in origins {
        has_stepped(self, ground, from, (old trails)[at], places[at], trails[at])
      } by {
        deal_is_step(cards, ground, from, (old trails)[at], places[at], trails[at])
      }
    }
    :drawn(speed, open) => for at, from in origins {
      to = guess_move(from, speed, ground, open, edit views, edit rng)
      places[at] = to
      trails[at] = (u32(to.y -% from.y) << 16) | u32(to.x -% from.x)
    }
  }
}

// Every clear move is as likely as the next, since the reach and the view each have it just once.
inline fn guess_move(
  from: Place,
  speed: Speed,
  ground: Terrain,
  open: Clearance,
  edit views: Views,
  edit rng: Rng,
) -> Place {
  proved require open.suits(ground)
  claim if ground.contains(from) { Gait.drawn(speed, open).permits(ground, from, result) }

  // A large view is slow to list, but then one of these guesses is all but sure to be clear.
  reach = ground.area_around(from, F64(speed))
  for tries in 0..reach.width + reach.height {
    if tries == quick_guesses and views.has(from) { break }
    to = reach.random_place(edit rng)
    if can_move(from, to, speed, ground, open) { return to }
  }

  loop {
    to = views.guess(from, speed, ground, edit rng)
    if can_move(from, to, speed, ground, open) { return to }
  }
}

inline fn can_move(from: Place, to: Place, speed: Speed, ground: Terrain, open: Clearance) -> Bool {
  ground.contains(to)
    and from.squared_distance(to) <= speed * speed
    and open.is_clear(ground, from, to)
}
