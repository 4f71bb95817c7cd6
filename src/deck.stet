// Guesses short moves for many particles at once.
//
// Every move is in a shuffled deck the same number of times. A batch is dealt a run of cards from a
// random cut, so each particle is as likely to get one move as another.
//
// The cells that a short move crosses fit in a square of 8 by 8, so they're a u64's bits, and one
// `&` with the rock in that square says whether the move is blocked.
import masks
import random { Rng }
import cpu/simd512
import ./batch
import ./picker
import ./terrain { Offset, Place, Terrain }

pub const max_speed = terrain.border

// The most particles that can be dealt to at once.
pub const max_hand = batch.capacity

// These limits let a u32 number every cell of the map and its border.
const max_stride = 65_500
type Stride = u16 where it <= max_stride
type Corner = u32 where it < 1 << 20

// Each card has one item in `codes`, `offsets`, `corners` and `crossings`. After `size` cards, the
// first ones come again, so that a run can go past the end.
// A card's corner is where its square starts in the terrain's `rock`, for a move from 0, 0.
pub type Deck {
  by_code: [Offset; 256],
  size: Size,
  codes: List<u8>,
  offsets: List<Offset>,
  corners: List<Corner>,
  crossings: List<u64>,
  stride: Stride,
}

data Card { code: u8, offset: Offset, corner: Corner, crossing: u64 }

// Returns none if the moves aren't short, or if the map is too wide.
pub fn Deck.of(speed: Size, ground: Terrain) -> Deck? {
  stride = ground.stride()
  if speed > max_speed or stride > max_stride { return none }

  moves = offsets_within(speed)
  suit = List.filled_by(moves.size, code => card(u8(code), moves[code].0, moves[code].1, stride))
  var by_code = [Offset(0, 0); 256]
  for each in suit { by_code[each.code] = each.offset }

  var cards = suit.repeat(max_hand.ceil_div(suit.size)), rng = random.new(1)
  rng.shuffle(edit cards)
  size = cards.size
  cards.append(copy cards[..max_hand])
  Deck {
    by_code,
    size,
    codes: cards.map(each => each.code),
    offsets: cards.map(each => each.offset),
    corners: cards.map(each => each.corner),
    crossings: cards.map(each => each.crossing),
    stride: u16(stride),
  }
}

fn offsets_within(distance: Size) -> List<(Int, Int)> {
  var offsets = List<(Int, Int)>()
  for dy in -distance..=distance {
    for dx in -distance..=distance {
      if dx * dx + dy * dy <= distance * distance { offsets.push((dx, dy)) }
    }
  }

  offsets
}

fn card(code: u8, dx: Int, dy: Int, stride: Int) -> Card {
  // A move of 8 to the right or down leaves its first cell out of the square, but that one's open.
  (left, top) = (max(min(dx, 0), dx - 7), max(min(dy, 0), dy - 7))
  var crossing: u64 = 0
  for x in left..=min(max(dx, 0), left + 7) {
    for y in top..=min(max(dy, 0), top + 7) {
      is_touched = 2 * (dx * y - dy * x).abs() <= dx.abs() + dy.abs()
      crossing |= u64(is_touched) << (8 * (x - left) + y - top)
    }
  }

  Card {
    code,
    offset: Offset(dx, dy),
    corner: u32((top + terrain.border) * stride + left + terrain.border),
    crossing,
  }
}

pub inline fn Deck.offset(self, code: u8) -> Offset { @by_code[code] }

// Deals a move from each origin to its place, and adds its code to the trail. Lists those that are
// blocked, and so lead nowhere real, at the front of `blocked`, and returns how many there are.
pub simd fn Deck.deal(
  self,
  rock: [u8],
  origins: [Place],
  edit places: [Place],
  edit trails: [u32],
  edit blocked: [u32],
  edit rng: Rng,
) -> Size {
  require places.size == origins.size, trails.size == origins.size
  require blocked.size == origins.size, origins.size <= max_hand

  simd512.enable()
  cut = rng.below(@size)
  codes = @codes[cut..cut + origins.size]
  offsets = @offsets[cut..cut + origins.size]
  corners = @corners[cut..cut + origins.size]
  crossings = @crossings[cut..cut + origins.size]
  for at, origin in origins {
    places[at] = origin.plus(offsets[at])
    blocked[at] = origin.cell(@stride) + corners[at]
  }

  for at, edit trail in trails { trail = (trail <<% 8) | u32(codes[at]) }
  find_blocked(edit blocked, crossings, rock)
}

// `cells` has the first byte of each move's square. This lists the blocked moves in its place.
simd fn find_blocked(edit cells: [u32], crossings: [u64], rock: [u8]) -> Size {
  require crossings.size == cells.size, cells.size <= max_hand

  simd512.enable()
  var is_blocked = [u16(0); max_hand / 16], count: Size = 0
  for row in 0..cells.size / 16 {
    var squares = [u64(0); 16]
    for lane in 0..16 { squares[lane] = rock.load_le64(cells[row * 16 + lane]) }
    is_blocked[row] = masks.bitmask_x16(lane => (squares[lane] & crossings[row * 16 + lane]) != 0)
  }

  for row, mask in is_blocked[..cells.size / 16] {
    count += picker.list_bits(mask, u32(row * 16), edit cells[count..count + 16])
  }

  for at in cells.size / 16 * 16..cells.size {
    touches_rock = (rock.load_le64(cells[at]) & crossings[at]) != 0
    cells[count] = u32(at)
    count += Int(touches_rock)
  }

  count
}

// Replaces the moves of just the particles that are listed, and leaves those that are still
// blocked.
pub fn Deck.deal_again(
  self,
  rock: [u8],
  origins: [Place],
  edit places: [Place],
  edit trails: [u32],
  edit blocked: [u32],
  edit rng: Rng,
) -> Size {
  require places.size == origins.size, trails.size == origins.size
  require blocked.size <= max_hand

  cut = rng.below(@size)
  codes = @codes[cut..cut + blocked.size]
  offsets = @offsets[cut..cut + blocked.size]
  corners = @corners[cut..cut + blocked.size]
  crossings = @crossings[cut..cut + blocked.size]
  var count: Size = 0
  for turn in 0..blocked.size {
    at = blocked[turn]
    origin = origins[at]
    places[at] = origin.plus(offsets[turn])
    trails[at] = (trails[at] & ~0xff) | u32(codes[turn])
    blocked[count] = at
    count += Int((rock.load_le64(origin.cell(@stride) + corners[turn]) & crossings[turn]) != 0)
  }

  count
}
