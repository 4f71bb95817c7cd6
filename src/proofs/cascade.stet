// The lemmas for cascade.stet, and the terms that only its proofs use.
part of cascade

spec fn End.is_of(self, particles: Swarm) -> Bool {
  opaque
  any walker: Walker {
    swarm.carries(particles.batches, walker)
      and @stretch == walker.anchor
      and @place == walker.place
  }
}

spec fn has_end(ends: [End], arrived: Batch, count: Int) -> Bool {
  every at in 0..count {
    if arrived.is_alive(at) {
      any end in ends { end.stretch == arrived.anchors[at] }
    }
  }
}
