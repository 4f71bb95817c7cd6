// The lemmas for deck.stet, and the terms that only its proofs use.
part of deck

spec fn hits_rock(rock: [u8], start: Int, crossing: u64) -> Bool {
  0 <= start and start + 8 <= rock.size and (rock.load_le64(start) & crossing) != 0
}

spec fn is_hit(rock: [u8], cells: [u32], crossings: [u64], at: Int) -> Bool {
  0 <= at < min(cells.size, crossings.size) and hits_rock(rock, cells[at], crossings[at])
}

// Returns the first column or row of the square that a move crosses.
spec fn square_start(distance: Int) -> Int { max(min(distance, 0), distance - 7) }

spec fn crosses(dx: Int, dy: Int, bit: Int) -> Bool {
  terrain.touches(dx, dy, square_start(dx) + bit / 8, square_start(dy) + bit % 8)
}

// Whether a mask has the cells that a move touches, of those before `end`, and no others.
spec fn has_crossed(crossing: u64, dx: Int, dy: Int, end: Int) -> Bool {
  every bit in 0..64 {
    has_bit(crossing, bit) == (bit < end and crosses(dx, dy, bit))
  }
}

spec fn is_card(offset: Offset, corner: Int, crossing: u64, speed: Int, stride: Int) -> Bool {
  opaque
  (dx, dy) = (signed(offset.x), signed(offset.y))
  is_within(speed, dx, dy)
    and has_crossed(crossing, dx, dy, 64)
    and corner == (square_start(dy) + terrain.border) * stride + square_start(dx) + terrain.border
}

spec fn is_in_deck(each: Card, by_code: [Offset; 256], speed: Int, stride: Int) -> Bool {
  by_code[each.code] == each.offset
    and is_card(each.offset, each.corner, each.crossing, speed, stride)
}

proof fn parts_are_short(speed: Int, dx: Int, dy: Int) {
  require 0 <= speed <= max_speed, is_within(speed, dx, dy)
  claim dx.abs() <= max_speed and dy.abs() <= max_speed
  claim if dx.abs() == max_speed { dy == 0 }
  claim if dy.abs() == max_speed { dx == 0 }
}

proof fn card_is_judged(cards: Deck, ground: Terrain, from: Place, at: Int, trail: u32) {
  require cards.suits(ground), 0 <= at < cards.codes.size, u8.wrap(trail) == cards.codes[at]

  spec start = from.y * cards.stride + from.x + cards.corners[at]

  require start + 8 <= ground.rock.size

  claim cards.is_dealt(
    ground,
    from,
    from.plus(cards.offsets[at]),
    trail,
    hits_rock(ground.rock, start, cards.crossings[at]),
  )

  (offset, crossing) = (cards.offsets[at], cards.crossings[at])
  (dx, dy) = (signed(offset.x), signed(offset.y))
  unfold is_card(offset, cards.corners[at], crossing, cards.speed, cards.stride)
  parts_are_short(cards.speed, dx, dy)
  if ground.is_ground(from.x, from.y) {
    (left, top) = (square_start(dx), square_start(dy))
    square = ground.rock.load_le64(start)
    prove every bit in 0..64 {
      if has_bit(crossing, bit) {
        has_bit(square, bit)
          == not ground.is_ground(from.x + left + bit / 8, from.y + top + bit % 8)
      }
    } by {
      terrain.square_has_rock(ground, from.x + left, from.y + top, bit)
    }

    if (square & crossing) == 0 {
      prove every x in min(dx, 0)..=max(dx, 0) {
        every y in min(dy, 0)..=max(dy, 0) {
          if terrain.touches(dx, dy, x, y) { ground.is_ground(from.x + x, from.y + y) }
        }
      } by {
        if x != 0 or y != 0 { prove has_bit(crossing, 8 * (x - left) + y - top) }
      }
    }
  }
}
