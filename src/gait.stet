// How the animal moves.
part proofs/gait

import random { Rng }
import ./clearance { Clearance }
import ./deck { Deck }
import ./survey { Speed }
import ./terrain { Offset, Place, Terrain }

// With one try, routes near rock would die so often that the estimates would shun cliffs and
// canyons. With no limit, a move in a tight spot could take very long.
const tries_per_move = 32

// Short moves are dealt from a deck, and longer ones are drawn one at a time.
pub type Gait = dealt(Deck) | drawn(Speed, Clearance)

pub spec fn Gait.speed(self) -> Int {
  match self {
    :dealt(cards) => cards.speed
    :drawn(speed, _) => speed
  }
}

// Whether it was made for this map.
pub spec fn Gait.suits(self, ground: Terrain) -> Bool {
  match self {
    :dealt(cards) => cards.suits(ground)
    :drawn(_, open) => open.suits(ground)
  }
}

// Whether the animal can go from one place to another in a step.
pub spec fn Gait.permits(self, ground: Terrain, from: Place, to: Place) -> Bool {
  (dx, dy) = (to.x - from.x, to.y - from.y)
  deck.is_within(@speed(), dx, dy) and ground.allows(from, dx, dy)
}

// Whether no move from a place is blocked.
pub spec fn Gait.is_unhindered(self, ground: Terrain, from: Place) -> Bool {
  every dx in -@speed()..=@speed() {
    every dy in -@speed()..=@speed() {
      if deck.is_within(@speed(), dx, dy) { ground.allows(from, dx, dy) }
    }
  }
}

pub fn Gait.new(speed: Speed, ground: Terrain) -> Gait {
  claim result.suits(ground) and result.speed() == speed

  if take Deck.of(speed, ground) is some(cards) {
    :dealt(cards)
  } else {
    :drawn(speed, Clearance(ground))
  }
}

// A *trail* is a u32 that has a route's last few moves, with the latest in its low bits.
pub fn Gait.moves_per_trail(self) -> Int { 32 / @bits_per_move() }

// The pool keeps two trails as one. The later has to be full, unless the earlier isn't needed.
pub inline fn joined(earlier: u32, trail: u32) -> u64 { (u64(earlier) << 32) | u64(trail) }

pub fn Gait.bits_per_move(self) -> Int {
  match self {
    :dealt(_) => 8
    :drawn(_, _) => 32
  }
}

pub spec fn Gait.last_move(self, trail: u64) -> Offset {
  match self {
    :dealt(cards) => cards.offset(u8(trail % 256))
    :drawn(_, _) => Offset { x: u16(trail % 65_536), y: u16(trail / 65_536 % 65_536) }
  }
}

// Whether a particle has made a move that's permitted, and has added just that to its trail.
pub spec fn Gait.is_step(
  self,
  ground: Terrain,
  from: Place,
  before: u32,
  to: Place,
  trail: u32,
) -> Bool {
  opaque
  @permits(ground, from, to)
    and to.minus(@last_move(trail)) == from
    and (self is :drawn(_, _) or (trail >> 8) == (before & 0xff_ffff))
}

// Undoes the move that led to this place. `trail` can have an earlier one in its high half.
pub inline fn Gait.step_back(self, edit place: Place, edit trail: u64) {
  claim place == (old place).minus(@last_move(old trail))
    and trail == (old trail) >> @bits_per_move()

  match self {
    :dealt(cards) => {
      place = place.minus(cards.offset(u8.wrap(trail)))
      trail >>= 8
    }
    :drawn(_, _) => {
      place = place.minus(Offset { x: u16.wrap(trail), y: u16.wrap(trail >> 16) })
      trail >>= 32
    }
  }
}

// Guesses the place that the animal goes to from each origin, and adds that move to its trail. A
// guess that crosses impassable ground or leaves the map goes no further, and another is made in
// its place.
//
// A particle whose guesses are all blocked stays where it was, and has to die. This lists those at
// the front of `stuck`, and returns how many there are.
pub fn Gait.wander(
  self,
  ground: Terrain,
  origins: [Place],
  edit places: [Place],
  edit trails: [u32],
  edit stuck: [u32],
  edit rng: Rng,
) -> Size {
  require places.size == origins.size, trails.size == origins.size
  require stuck.size == origins.size, origins.size <= deck.max_hand
  proved require @suits(ground)
  claim if origins.all(from => ground.is_ground(from.x, from.y)) { result == 0 }
  claim result <= stuck.size
    and every at in stuck[..result] { at < origins.size and places[at] == origins[at] }
  claim every at, from in origins {
    if ground.is_ground(from.x, from.y) {
      if any each in stuck[..result] { each == at } {
        not @is_unhindered(ground, from)
      } else {
        @is_step(ground, from, (old trails)[at], places[at], trails[at])
      }
    }
  }

  var count: Size = 0
  match self {
    :dealt(cards) => {
      count = cards.deal(ground, origins, edit places, edit trails, edit stuck, edit rng)
      for _ in 1..tries_per_move {
        invariant count <= stuck.size
          and cards.is_hand(ground, origins, places, trails, stuck[..count])
        invariant every at, trail in trails { (trail >> 8) == ((old trails)[at] & 0xff_ffff) }

        if count == 0 { break }
        count =
          cards.deal_again(ground, origins, edit places, edit trails, edit stuck[..count], edit rng)
      }

      prove every at, from in origins {
        is_settled(
          self,
          ground,
          from,
          (old trails)[at],
          places[at],
          trails[at],
          any each in stuck[..count] { each == at },
        )
      } by {
        deal_settles(
          cards,
          ground,
          from,
          (old trails)[at],
          places[at],
          trails[at],
          any each in stuck[..count] { each == at },
        )
      }
    }
    :drawn(speed, open) => for at, from in origins {
      invariant count <= at and every each in stuck[..count] { each < at }
      invariant every done in 0..at {
        is_settled(
          self,
          ground,
          origins[done],
          (old trails)[done],
          places[done],
          trails[done],
          any each in stuck[..count] { each == done },
        )
      }

      if guess_move(from, speed, ground, open, edit rng) is some(to) {
        places[at] = to
        trails[at] = (u32(to.y -% from.y) << 16) | u32(to.x -% from.x)
      } else {
        stuck[count] = u32(at)
        count += 1
      }
    }
  }

  for at in stuck[..count] { places[at] = origins[at] }

  count
}

// Returns none if every guess is blocked.
inline fn guess_move(
  from: Place,
  speed: Speed,
  ground: Terrain,
  open: Clearance,
  edit rng: Rng,
) -> Place? {
  proved require open.suits(ground)
  claim if ground.contains(from) {
    if result is some(to) {
      Gait.drawn(speed, open).permits(ground, from, to)
    } else {
      not Gait.drawn(speed, open).is_unhindered(ground, from)
    }
  }

  for tries in 0..tries_per_move {
    invariant tries == 0
      or not ground.contains(from)
      or not Gait.drawn(speed, open).is_unhindered(ground, from)

    (dx, dy) = random_move(speed, edit rng)
    proof terrain.ends_are_ground(ground, from, dx, dy)
    to = ground.place_at(Int(from.x) + dx, Int(from.y) + dy) else continue
    if open.is_clear(ground, from, to) { return to }
  }

  none
}

// Every move that's no longer than `speed` is equally likely, including staying put.
inline fn random_move(speed: Speed, edit rng: Rng) -> (Int, Int) {
  claim deck.is_within(speed, result.0, result.1)
    and result.0.abs() <= speed
    and result.1.abs() <= speed

  side = 2 * speed + 1
  loop {
    // Each half of the bits is a fraction of the way across the square around the circle.
    bits = rng.next()
    dx = ((Int(bits >> 32) * side) >> 32) - speed
    dy = ((Int(bits & 0xffff_ffff) * side) >> 32) - speed
    if dx * dx + dy * dy <= speed * speed { return (dx, dy) }
  }
}
