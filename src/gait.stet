// How the animal moves.
import random { Rng }
import ./clearance { Clearance }
import ./deck { Deck }
import ./survey { Speed }
import ./terrain { Offset, Place, Terrain }

// With one try, routes near rock would die so often that the estimates would shun cliffs and
// canyons. With no limit, a move in a tight spot could take very long.
const tries_per_move = 32

// Short moves are dealt from a deck, and longer ones are drawn one at a time.
pub type Gait = dealt(Deck) | drawn(Speed, Clearance)

pub fn Gait.new(speed: Speed, ground: Terrain) -> Gait {
  if take Deck.of(speed, ground) is some(cards) {
    :dealt(cards)
  } else {
    :drawn(speed, Clearance(ground))
  }
}

// A *trail* is a u32 that has a route's last few moves, with the latest in its low bits.
pub fn Gait.moves_per_trail(self) -> Int { 32 / @bits_per_move() }

pub fn Gait.bits_per_move(self) -> Int {
  match self {
    :dealt(_) => 8
    :drawn(_, _) => 32
  }
}

// Undoes the move that led to this place. `trail` can have an earlier one in its high half.
pub inline fn Gait.step_back(self, edit place: Place, edit trail: u64) {
  match self {
    :dealt(cards) => {
      place = place.minus(cards.offset(u8.wrap(trail)))
      trail >>= 8
    }
    :drawn(_, _) => {
      place = place.minus(Offset { x: u16.wrap(trail), y: u16.wrap(trail >> 16) })
      trail >>= 32
    }
  }
}

// Guesses the place that the animal goes to from each origin, and adds that move to its trail. A
// guess that crosses impassable ground or leaves the map goes no further, and another is made in
// its place.
//
// A particle whose guesses are all blocked stays where it was, and has to die. This lists those at
// the front of `stuck`, and returns how many there are.
pub fn Gait.wander(
  self,
  ground: Terrain,
  origins: [Place],
  edit places: [Place],
  edit trails: [u32],
  edit stuck: [u32],
  edit rng: Rng,
) -> Size {
  require places.size == origins.size, trails.size == origins.size
  require stuck.size == origins.size, origins.size <= deck.max_hand
  tested claim every at, from in origins { places[at] == from or ground.is_clear(from, places[at]) }

  var count: Size = 0
  match self {
    :dealt(cards) => {
      count = cards.deal(ground.rock, origins, edit places, edit trails, edit stuck, edit rng)
      for _ in 1..tries_per_move {
        if count == 0 { break }
        count = cards.deal_again(
          ground.rock,
          origins,
          edit places,
          edit trails,
          edit stuck[..count],
          edit rng,
        )
      }
    }
    :drawn(speed, open) => for at, from in origins {
      if guess_move(from, speed, ground, open, edit rng) is some(to) {
        places[at] = to
        trails[at] = (u32(to.y -% from.y) << 16) | u32(to.x -% from.x)
      } else {
        stuck[count] = u32(at)
        count += 1
      }
    }
  }

  for at in stuck[..count] { places[at] = origins[at] }
  count
}

// Returns none if every guess is blocked.
inline fn guess_move(
  from: Place,
  speed: Speed,
  ground: Terrain,
  open: Clearance,
  edit rng: Rng,
) -> Place? {
  claim if result is some(to) { open.is_clear(ground, from, to) }

  for _ in 0..tries_per_move {
    (dx, dy) = random_move(speed, edit rng)
    to = ground.place_at(Int(from.x) + dx, Int(from.y) + dy) else continue
    if open.is_clear(ground, from, to) { return to }
  }

  none
}

// Every move that's no longer than `speed` is equally likely, including staying put.
inline fn random_move(speed: Speed, edit rng: Rng) -> (Int, Int) {
  side = 2 * speed + 1
  loop {
    // Each half of the bits is a fraction of the way across the square around the circle.
    bits = rng.next()
    dx = ((Int(bits >> 32) * side) >> 32) - speed
    dy = ((Int(bits & 0xffff_ffff) * side) >> 32) - speed
    if dx * dx + dy * dy <= speed * speed { return (dx, dy) }
  }
}
