// The lemmas for swarm.stet, and the terms that only its proofs use.
part of swarm

spec fn is_small(batches: [Box<Batch>], seat: Seat, bundle: Int) -> Bool {
  0 < guesses_at(batches, seat) < bundle
}

// Whether the particles are as they were, but for their weights and the guesses of the living.
spec fn has_same_routes(batches: [Box<Batch>], before: [Box<Batch>]) -> Bool {
  batches.size == before.size and every index, each in batches {
    each.size == before[index].size and every at in 0..each.size {
      each.walker(at) == before[index].walker(at)
        and (before[index].is_alive(at) or not each.is_alive(at))
    }
  }
}

spec fn turn_of(index: Int, start: Int, size: Int) -> Int {
  if index >= start { index - start } else { index + size - start }
}

proof fn single_guesses(batches: [Box<Batch>]) {
  claim move_count(batches, 1) == guess_count(batches)
}
