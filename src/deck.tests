import ./plain

type SmallSide = Int where 1 <= it <= 24
type ShortSpeed = Int where 0 <= it <= max_speed
type Rocks = List<u16> where it.size <= 12

// Deals from every open cell until most moves have come up, and judges each by the plain rule.
fn check_deals(width: SmallSide, height: SmallSide, rocks: [Place], speed: ShortSpeed, deals: Int) {
  cells = plain.cells(width, height)
  ground = plain.with_rocks(width, height, rocks)
  cards = Deck.of(speed, ground) else panic("the moves are short")
  origins = cells.filter(cell => not rocks.has(cell)).first_items(max_hand).list()
  everyone = List.filled_by(origins.size, at => u32(at))
  var places = copy origins, trails = origins.map(_ => u32(0)), rng = random.new(1)
  for deal in 0..deals {
    var blocked = copy everyone
    count = if deal % 2 == 0 {
      cards.deal(ground, origins, edit places, edit trails, edit blocked, edit rng)
    } else {
      cards.deal_again(ground, origins, edit places, edit trails, edit blocked, edit rng)
    }

    expect blocked[..count] == everyone.filter(at => {
      to = places[at]
      to.x >= width or to.y >= height or rocks.any(rock => plain.touches(origins[at], to, rock))
    })
  }
}

test "a dealt move is blocked exactly when it touches rock or leaves the map" (
  width: SmallSide,
  height: SmallSide,
  picks: Rocks,
  speed: ShortSpeed,
) {
  cells = plain.cells(width, height)
  check_deals(width, height, picks.map(pick => cells[Int(pick) % cells.size]), speed, 6)
}

test "every dealt move past a lone rock is judged rightly" {
  check_deals(19, 19, [Place { x: 9, y: 9 }], max_speed, 3000)
}

test "a deck has each move equally often, from wherever it's cut" {
  speed = each(0..=max_speed)
  cards = Deck.of(speed, plain.with_rocks(1, 1, [])) else panic("the moves are short")
  var counts = Map<Offset, Int>()
  for offset in cards.offsets[each(0, max_hand)..][..cards.size] { counts.increment(offset) }
  expect counts.size == [1, 5, 13, 29, 49, 81, 113, 149, 197][speed]
  expect counts.all((_, count) => count * counts.size == cards.size)
}
