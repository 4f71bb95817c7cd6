// The lemmas for gait.stet, and the terms that only its proofs use.
part of gait

// What `wander` claims of one particle.
spec fn has_stepped(
  gait: Gait,
  ground: Terrain,
  from: Place,
  before: u32,
  to: Place,
  trail: u32,
) -> Bool {
  opaque
  not ground.is_ground(from.x, from.y) or gait.is_step(ground, from, before, to, trail)
}

proof fn deal_is_step(
  cards: Deck,
  ground: Terrain,
  from: Place,
  before: u32,
  to: Place,
  trail: u32,
) {
  require cards.is_dealt(ground, from, to, trail, false), (trail >> 8) == (before & 0xff_ffff)
  claim has_stepped(:dealt(cards), ground, from, before, to, trail)

  offset = cards.offset(u8.wrap(trail))
  (dx, dy) = (terrain.signed(offset.x), terrain.signed(offset.y))
  terrain.ends_are_ground(ground, from, dx, dy)
}
