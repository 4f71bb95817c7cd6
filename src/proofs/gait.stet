// The lemmas for gait.stet, and the terms that only its proofs use.
part of gait

// What `wander` claims of one particle.
spec fn is_settled(
  gait: Gait,
  ground: Terrain,
  from: Place,
  before: u32,
  to: Place,
  trail: u32,
  is_stuck: Bool,
) -> Bool {
  opaque
  not ground.is_ground(from.x, from.y)
    or if is_stuck {
      not gait.is_unhindered(ground, from)
    } else {
      gait.is_step(ground, from, before, to, trail)
    }
}

proof fn deal_settles(
  cards: Deck,
  ground: Terrain,
  from: Place,
  before: u32,
  to: Place,
  trail: u32,
  is_stuck: Bool,
) {
  require cards.is_dealt(ground, from, to, trail, is_stuck), (trail >> 8) == (before & 0xff_ffff)
  claim is_settled(:dealt(cards), ground, from, before, to, trail, is_stuck)

  offset = cards.offset(u8.wrap(trail))
  (dx, dy) = (terrain.signed(offset.x), terrain.signed(offset.y))
  terrain.ends_are_ground(ground, from, dx, dy)
  parts_are_within(cards.speed, dx, dy)
}

proof fn parts_are_within(speed: Int, dx: Int, dy: Int) {
  require speed >= 0, deck.is_within(speed, dx, dy)
  claim dx.abs() <= speed and dy.abs() <= speed
}
