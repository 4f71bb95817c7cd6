// The lemmas for brood.stet, and the terms that only its proofs use.
part of brood

proof fn products_compare(count: u32, bundle: u32, guesses: u32) {
  require count <= max_exact + 1
  claim if F64(count) * F64(bundle) < F64(guesses) + 0.99 { count * bundle <= guesses }
  claim if F64(count) * F64(bundle) > F64(guesses) + 0.01 { count * bundle > guesses }
}

// Returns where a parent's bundles start.
spec fn start_of(counts: [u32], parent: Int) -> Int {
  opaque

  claim result >= 0

  counts[..parent.clamp(0, counts.size)].sum()
}

spec fn is_source(counts: [u32], at: Int, parent: Int) -> Bool {
  start_of(counts, parent) <= at < start_of(counts, parent + 1)
}

spec fn count_at(counts: [u32], parent: Int) -> Int { counts.get(parent) else 0 }

// Whether a list has each parent as many times as its count, in order, up to the `done` first.
spec fn are_sources(sources: [u16], size: Int, counts: [u32], done: Int) -> Bool {
  0 <= done <= counts.size
    and size == start_of(counts, done)
    and size <= sources.size
    and every at in 0..size { sources[at] < done and is_source(counts, at, sources[at]) }
}

spec fn is_key(key: u32, counts: [u32], first: Int) -> Bool {
  key
    == min(count_at(counts, first), many)
      + 8 * min(count_at(counts, first + 1), many)
      + 64 * min(count_at(counts, first + 2), many)
      + 512 * min(count_at(counts, first + 3), many)
}

spec fn Brood.is_listed(self, parents: Batch, counts: [u32]) -> Bool {
  counts.size == parents.size
    and @bundle >= 1
    and @size + lookahead <= @sources.size
    and are_sources(@sources, @size, counts, counts.size)
    and (every at in @size..@size + lookahead { @sources[at] == parents.size })
    and every at in 0..parents.size {
      is_divided(
        parents.multiplicities[at],
        @bundle,
        counts[at],
        if @bundle == 1 { 1 } else { @lasts[at] },
      )
    }
}

proof fn next_start(counts: [u32], parent: Int) {
  require parent >= 0
  claim start_of(counts, parent + 1) == start_of(counts, parent) + count_at(counts, parent)
}

proof fn starts_rise(counts: [u32], a: Int, b: Int) {
  require 0 <= a <= b
  decreases b - a
  claim start_of(counts, a) <= start_of(counts, b)

  if a < b { starts_rise(counts, a, b - 1) }
}

proof fn litter_is_right(counts: [u32], first: Int, key: u32) {
  require 0 <= first < counts.size,
    is_key(key, counts, first),
    key < litters.size,
    litters[key][lanes - 1] != too_many
  claim litters[key][lanes - 1] < lanes
  claim start_of(counts, min(first + 4, counts.size))
    == start_of(counts, first) + litters[key][lanes - 1]
  claim every lane in 0..litters[key][lanes - 1] {
    litters[key][lane] < 4
      and first + litters[key][lane] < counts.size
      and is_source(counts, start_of(counts, first) + lane, first + litters[key][lane])
  }

  prove is_litter(litters[key], key)
  prove key % 8 == count_at(counts, first) and key / 8 % 8 == count_at(counts, first + 1)
  prove key / 64 % 8 == count_at(counts, first + 2) and key / 512 % 8 == count_at(counts, first + 3)

  next_start(counts, first)
  next_start(counts, first + 1)
  next_start(counts, first + 2)
  next_start(counts, first + 3)
}

proof fn sources_rise(brood: Brood, parents: Batch, counts: [u32]) {
  require brood.is_listed(parents, counts)
  claim every j in 0..brood.size + lookahead {
    every i in 0..j { brood.sources[i] <= brood.sources[j] }
  }

  claim every at in 0..brood.size { parents.is_alive(brood.sources[at]) }
}

proof fn has_source(brood: Brood, parents: Batch, counts: [u32], parent: Int, at: Int) {
  require brood.is_listed(parents, counts), 0 <= parent < counts.size, is_source(counts, at, parent)
  claim at < brood.size and brood.sources[at] == parent
  claim (brood.sources[at + 1] == parent) == is_source(counts, at + 1, parent)

  starts_rise(counts, parent + 1, counts.size)
}

// Each of a parent's bundles but the last is a whole one.
proof fn bundles_are_whole(brood: Brood, parents: Batch, counts: [u32], parent: Int, done: Int) {
  require brood.is_listed(parents, counts), 0 <= parent < counts.size, 0 <= done < counts[parent]
  decreases done
  claim brood.guesses_before(start_of(counts, parent) + done)
    == brood.guesses_before(start_of(counts, parent)) + done * brood.bundle

  if done > 0 {
    bundles_are_whole(brood, parents, counts, parent, done - 1)
    has_source(brood, parents, counts, parent, start_of(counts, parent) + done - 1)
  }
}

proof fn guesses_are_shared(brood: Brood, parents: Batch, counts: [u32], done: Int) {
  require brood.is_listed(parents, counts), 0 <= done <= counts.size
  decreases done
  claim brood.guesses_before(start_of(counts, done)) == parents.multiplicities[..done].sum()
  claim start_of(counts, done)
    == parents.multiplicities[..done].sum(guesses => bundle_count(guesses, brood.bundle))

  if done > 0 {
    parent = done - 1
    guesses_are_shared(brood, parents, counts, parent)
    next_start(counts, parent)
    if counts[parent] > 0 {
      bundles_are_whole(brood, parents, counts, parent, counts[parent] - 1)
      has_source(brood, parents, counts, parent, start_of(counts, done) - 1)
    }
  }
}

proof fn guesses_add_up(brood: Brood, multiplicities: [u32], start: Int, first: Int, count: Int) {
  require start >= 0, first >= 0, count >= 0, start + count <= multiplicities.size
  require every at in start..start + count {
    multiplicities[at] == brood.guesses_in(first + at - start)
  }

  decreases count
  claim multiplicities[..start + count].sum()
    == multiplicities[..start].sum()
      + brood.guesses_before(first + count)
      - brood.guesses_before(first)

  if count > 0 {
    guesses_add_up(brood, multiplicities, start, first, count - 1)
  }
}
