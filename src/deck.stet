// Guesses short moves for many particles at once.
//
// Every move is in a shuffled deck the same number of times. A batch is dealt a run of cards from a
// random cut, so each particle is as likely to get one move as another.
//
// The cells that a short move crosses fit in a square of 8 by 8, so they're a u64's bits, and one
// `&` with the rock in that square says whether the move is blocked.
part proofs/deck

import masks
import random { Rng }
import cpu/simd512
import ./batch
import ./picker
import ./terrain { Offset, Place, Terrain, signed }
import ./vectors { lanes }

pub const max_speed = terrain.border

// The most particles that can be dealt to at once.
pub const max_hand = batch.capacity

// These limits let a u32 number every cell of the map and its border.
const max_stride = 65_500
type Stride = u16 where it <= max_stride
type Corner = u32 where it < 1 << 20

// Each card has one item in `codes`, `offsets`, `corners` and `crossings`. After `size` cards, the
// first ones come again, so that a run can go past the end.
// A card's corner is where its square starts in the terrain's `rock`, for a move from 0, 0.
pub type Deck {
  pub readonly speed: Size,
  by_code: [Offset; 256],
  size: Size,
  codes: List<u8>,
  offsets: List<Offset>,
  corners: List<Corner>,
  crossings: List<u64>,
  stride: Stride,
}
  claim @speed <= max_speed
  claim @offsets.size == @codes.size, @corners.size == @codes.size, @crossings.size == @codes.size
  claim every at, code in @codes {
    @offsets[at] == @by_code[code]
      and is_card(@offsets[at], @corners[at], @crossings[at], @speed, @stride)
  }

pub spec fn Deck.suits(self, ground: Terrain) -> Bool { @stride == ground.stride() }

pub spec fn is_within(distance: Int, dx: Int, dy: Int) -> Bool {
  dx * dx + dy * dy <= distance * distance
}

// Whether a particle was dealt the move whose code ends its trail, and is blocked exactly if the
// ground doesn't allow that move.
pub spec fn Deck.is_dealt(
  self,
  ground: Terrain,
  from: Place,
  to: Place,
  trail: u32,
  is_blocked: Bool,
) -> Bool {
  opaque
  offset = @offset(u8.wrap(trail))
  (dx, dy) = (signed(offset.x), signed(offset.y))
  to == from.plus(offset)
    and is_within(@speed, dx, dy)
    and if ground.is_ground(from.x, from.y) {
      is_blocked == not ground.allows(from, dx, dy)
    } else {
      true
    }
}

// Whether each particle was dealt a move, and `blocked` lists those that lead nowhere.
pub spec fn Deck.is_hand(
  self,
  ground: Terrain,
  origins: [Place],
  places: [Place],
  trails: [u32],
  blocked: [u32],
) -> Bool {
  places.size == origins.size
    and trails.size == origins.size
    and picker.is_rising(blocked)
    and (every at in blocked { at < origins.size })
    and every at, from in origins {
      @is_dealt(ground, from, places[at], trails[at], any each in blocked { each == at })
    }
}

data Card { code: u8, offset: Offset, corner: Corner, crossing: u64 }

// Returns none if the moves aren't short, or if the map is too wide.
pub fn Deck.of(speed: Size, ground: Terrain) -> Deck? {
  claim if result is some(cards) { cards.suits(ground) and cards.speed == speed }

  stride = ground.stride()
  if speed > max_speed or stride > max_stride { return none }

  moves = offsets_within(speed)
  suit = List.filled_by(moves.size, code => card(u8(code), moves[code].0, moves[code].1, stride))
  var by_code = [Offset(0, 0); 256]
  prove every code, each in suit {
    each.code == code and is_card(each.offset, each.corner, each.crossing, speed, stride)
  }

  for done, each in suit {
    invariant every code in 0..done { code < 256 and by_code[code] == suit[code].offset }

    by_code[each.code] = each.offset
  }

  var cards = suit.repeat(max_hand.ceil_div(suit.size)), rng = random.new(1)
  rng.shuffle(edit cards)
  size = cards.size
  cards.append(copy cards[..max_hand])
  prove every each in cards { is_in_deck(each, by_code, speed, stride) }
  Deck {
    speed,
    by_code,
    size,
    codes: cards.map(each => each.code),
    offsets: cards.map(each => each.offset),
    corners: cards.map(each => each.corner),
    crossings: cards.map(each => each.crossing),
    stride: u16(stride),
  }
}

fn offsets_within(distance: Size) -> List<(Int, Int)> {
  claim every offset in result { is_within(distance, offset.0, offset.1) }

  var offsets = List<(Int, Int)>()
  for dy in -distance..=distance {
    for dx in -distance..=distance {
      if dx * dx + dy * dy <= distance * distance { offsets.push((dx, dy)) }
    }
  }

  offsets
}

fn card(code: u8, dx: Int, dy: Int, stride: Int) -> Card {
  claim result.code == code
  claim every speed in 0..=max_speed {
    if is_within(speed, dx, dy) {
      is_card(result.offset, result.corner, result.crossing, speed, stride)
    }
  }

  // A move of 8 to the right or down leaves its first cell out of the square, but that one's open.
  (left, top) = (max(min(dx, 0), dx - 7), max(min(dy, 0), dy - 7))
  var crossing: u64 = 0
  for x in left..=min(max(dx, 0), left + 7) {
    invariant has_crossed(crossing, dx, dy, 8 * (x - left))

    for y in top..=min(max(dy, 0), top + 7) {
      invariant has_crossed(crossing, dx, dy, 8 * (x - left) + y - top)

      is_touched = 2 * (dx * y - dy * x).abs() <= dx.abs() + dy.abs()
      prove is_touched == terrain.touches(dx, dy, x, y)
      crossing |= u64(is_touched) << (8 * (x - left) + y - top)
    }
  }

  Card {
    code,
    offset: Offset(dx, dy),
    corner: u32((top + terrain.border) * stride + left + terrain.border),
    crossing,
  }
}

pub inline fn Deck.offset(self, code: u8) -> Offset { @by_code[code] }

// Deals a move from each origin to its place, and adds its code to the trail. Lists those that are
// blocked, and so lead nowhere real, at the front of `blocked`, and returns how many there are.
pub simd fn Deck.deal(
  self,
  ground: Terrain,
  origins: [Place],
  edit places: [Place],
  edit trails: [u32],
  edit blocked: [u32],
  edit rng: Rng,
) -> Size {
  require places.size == origins.size, trails.size == origins.size
  require blocked.size == origins.size, origins.size <= max_hand
  proved require @suits(ground)
  claim result <= blocked.size and @is_hand(ground, origins, places, trails, blocked[..result])
  claim every at, trail in trails { (trail >> 8) == ((old trails)[at] & 0xff_ffff) }

  simd512.enable()
  cut = rng.below(@size)
  codes = @codes[cut..cut + origins.size]
  offsets = @offsets[cut..cut + origins.size]
  corners = @corners[cut..cut + origins.size]
  crossings = @crossings[cut..cut + origins.size]
  for at, origin in origins {
    places[at] = origin.plus(offsets[at])
    blocked[at] = origin.cell(@stride) + corners[at]
  }

  for at, edit trail in trails { trail = (trail <<% 8) | u32(codes[at]) }
  spec cells = blocked[..]
  count = find_blocked(edit blocked, crossings, ground.rock)
  prove every at, from in origins {
    @is_dealt(
      ground,
      from,
      places[at],
      trails[at],
      hits_rock(ground.rock, cells[at], crossings[at]),
    )
  } by {
    card_is_judged(self, ground, from, cut + at, trails[at])
  }

  count
}

// `cells` has the first byte of each move's square. This lists the blocked moves in its place.
simd fn find_blocked(edit cells: [u32], crossings: [u64], rock: [u8]) -> Size {
  require crossings.size == cells.size, cells.size <= max_hand
  claim result <= cells.size and every start in old cells { start + 8 <= rock.size }
  claim picker.is_listing(
    cells[..result],
    0,
    cells.size,
    at => is_hit(rock, old cells, crossings, at),
  )

  simd512.enable()
  var is_blocked = [u16(0); max_hand / lanes], count: Size = 0
  for row in 0..cells.size / lanes {
    invariant every at in 0..row * lanes { cells[at] + 8 <= rock.size }
    invariant every done in 0..row {
      every lane in 0..lanes {
        has_bit(is_blocked[done], lane) == is_hit(rock, cells, crossings, done * lanes + lane)
      }
    }

    var squares = [u64(0); lanes]
    for lane in 0..lanes { squares[lane] = rock.load_le64(cells[row * lanes + lane]) }
    is_blocked[row] =
      masks.bitmask_x16(lane => (squares[lane] & crossings[row * lanes + lane]) != 0)
  }

  for row, mask in is_blocked[..cells.size / lanes] {
    invariant picker.is_listing(
      cells[..count],
      0,
      row * lanes,
      at => is_hit(rock, old cells, crossings, at),
    )

    spec (before, start) = (cells[..count], count)
    count += picker.list_bits(mask, u32(row * lanes), edit cells[count..count + lanes])

    prove picker.is_listing(
      cells[start..count],
      row * lanes,
      row * lanes + lanes,
      at => is_hit(rock, old cells, crossings, at),
    )
  }

  for at in cells.size / lanes * lanes..cells.size {
    invariant count <= at and every later in at..cells.size { cells[later] == (old cells)[later] }

    touches_rock = (rock.load_le64(cells[at]) & crossings[at]) != 0
    cells[count] = u32(at)
    count += Int(touches_rock)
  }

  count
}

// Replaces the moves of just the particles that are listed, and leaves those that are still
// blocked.
pub fn Deck.deal_again(
  self,
  ground: Terrain,
  origins: [Place],
  edit places: [Place],
  edit trails: [u32],
  edit blocked: [u32],
  edit rng: Rng,
) -> Size {
  require places.size == origins.size, trails.size == origins.size
  require blocked.size <= max_hand
  proved require @suits(ground), @is_hand(ground, origins, places, trails, blocked)
  claim result <= blocked.size and @is_hand(ground, origins, places, trails, blocked[..result])
  claim every at, trail in trails { (trail >> 8) == ((old trails)[at] >> 8) }

  cut = rng.below(@size)
  codes = @codes[cut..cut + blocked.size]
  offsets = @offsets[cut..cut + blocked.size]
  corners = @corners[cut..cut + blocked.size]
  crossings = @crossings[cut..cut + blocked.size]
  var count: Size = 0
  for turn in 0..blocked.size {
    invariant @is_hand(ground, origins, places, trails, blocked[..count] + blocked[turn..])
    invariant every at, trail in trails { (trail >> 8) == ((old trails)[at] >> 8) }

    at = blocked[turn]
    origin = origins[at]
    places[at] = origin.plus(offsets[turn])
    trails[at] = (trails[at] & ~0xff) | u32(codes[turn])
    blocked[count] = at
    count += Int(
      (ground.rock.load_le64(origin.cell(@stride) + corners[turn]) & crossings[turn]) != 0
    )
    proof card_is_judged(self, ground, origin, cut + turn, trails[at])
  }

  count
}
